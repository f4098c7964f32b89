// Reads a rising function from a table of its values, which are called knots. It's exact at each
// knot, and rounding never makes it fall.
import ./numbers { nearest_in, on_line }

// Follows the straight lines between the knots (xs[i], ys[i]), and extends the first and the last
// of them. With fewer than two knots, the slope is 1.
pub fn interpolate(xs: [F64], ys: [F64], x: F64) -> F64 {
  require xs.size == ys.size
  proved require are_knots(xs), are_knots(ys)

  claim every i, knot in xs {
    if x == knot { result == ys[i] }
  }

  if xs.is_empty() { return x }
  next = knots_up_to(xs, x)
  base = max(next - 1, 0)
  if x == xs[base] { return ys[base] }
  if xs.size == 1 { return ys[0] + (x - xs[0]) }

  low = min(base, xs.size - 2)
  y = on_line(xs[base], ys[base], xs[low + 1] - xs[low], ys[low + 1] - ys[low], x)

  // Rounding could otherwise carry y past the next knot, and measures would run backward there.
  if next < xs.size { min(y, ys[next]) } else { y }
}

// Returns the y of the knot or the end that x is at. Otherwise it's the estimate, which rounding
// mustn't carry past those on either side.
pub fn pin(xs: [F64], ys: [F64], x_ends: Ends, y_ends: Ends, x: F64, estimate: F64) -> F64 {
  require xs.size == ys.size
  proved require are_knots(xs), are_knots(ys)

  claim every i, knot in xs {
    if x == knot { result == ys[i] }
  }

  next = knots_up_to(xs, x)
  if next > 0 and x == xs[next - 1] { return ys[next - 1] }
  if x <= x_ends.first { return y_ends.first }
  if x >= x_ends.last { return y_ends.last }
  nearest_in(ys.get(next - 1) else y_ends.first, ys.get(next) else y_ends.last, estimate)
}

// The range that some knots are in.
pub type Ends { pub readonly first: F64, pub readonly last: F64 }
  claim @first < @last

pub fn Ends.new(first: F64, last: F64) -> Ends {
  proved require first < last

  Ends { first, last }
}

pub spec fn are_within(ends: Ends, xs: [F64]) -> Bool {
  every x in xs { ends.first <= x <= ends.last }
}

pub fn knots_up_to(xs: [F64], x: F64) -> Int {
  claim 0 <= result <= xs.size

  xs.partition_point(knot => knot <= x)
}

// The difference of two such numbers is finite. The limit on coordinates keeps every distance far
// below this.
pub fn is_in_range(x: F64) -> Bool { x.abs() <= 1e300 }

pub spec fn are_knots(xs: [F64]) -> Bool {
  (every x in xs { is_in_range(x) }) and every j in 0..xs.size {
    every i in 0..j { xs[i] < xs[j] }
  }
}

// The rest of this file proves that the order is kept, and is never compiled.

pub proof fn interpolating_keeps_order(xs: [F64], ys: [F64], a: F64, b: F64) {
  require xs.size == ys.size, xs.size <= 1 << 48, are_knots(xs), are_knots(ys), a <= b

  claim interpolate(xs, ys, a) <= interpolate(xs, ys, b)

  if xs.size == 1 {
    adding_keeps_order(a - xs[0], b - xs[0], ys[0])
  } else if xs.size >= 2 {
    stays_between_knots(xs, ys, a)
    stays_between_knots(xs, ys, b)
    piece_rises(xs, ys, max(knots_up_to(xs, a) - 1, 0), a, b)
  }
}

// Each pair is an x and its estimate.
pub proof fn pinning_keeps_order(
  xs: [F64],
  ys: [F64],
  x_ends: Ends,
  y_ends: Ends,
  a: (F64, F64),
  b: (F64, F64),
) {
  require xs.size == ys.size, xs.size <= 1 << 48, are_knots(xs), are_knots(ys)
  require are_within(x_ends, xs), are_within(y_ends, ys), a.0 <= b.0
  require if a.0.is_finite() and b.0.is_finite() and a.1 > -F64.infinity() { a.1 <= b.1 }

  claim pin(xs, ys, x_ends, y_ends, a.0, a.1) <= pin(xs, ys, x_ends, y_ends, b.0, b.1)
}

proof fn stays_between_knots(xs: [F64], ys: [F64], x: F64) {
  require xs.size == ys.size, 2 <= xs.size <= 1 << 48, are_knots(xs), are_knots(ys), x == x

  claim every i, knot in xs {
    if knot <= x { ys[i] <= interpolate(xs, ys, x) }
  }

  claim every i, knot in xs {
    if x <= knot { interpolate(xs, ys, x) <= ys[i] }
  }

  piece_rises(xs, ys, max(knots_up_to(xs, x) - 1, 0), x, x)
}

spec fn on_piece(xs: [F64], ys: [F64], base: Int, x: F64) -> F64 {
  require xs.size == ys.size, xs.size >= 2, 0 <= base < xs.size

  low = min(base, xs.size - 2)
  on_line(xs[base], ys[base], xs[low + 1] - xs[low], ys[low + 1] - ys[low], x)
}

proof fn piece_rises(xs: [F64], ys: [F64], base: Int, a: F64, b: F64) {
  require xs.size == ys.size,
    xs.size >= 2,
    are_knots(xs),
    are_knots(ys),
    0 <= base < xs.size,
    a <= b

  claim on_piece(xs, ys, base, a) <= on_piece(xs, ys, base, b)
  claim if a >= xs[base] {
    on_piece(xs, ys, base, a) >= ys[base]
  } else {
    on_piece(xs, ys, base, a) <= ys[base]
  }

  low = min(base, xs.size - 2)
  step_is_finite(xs[low], xs[low + 1])
  line_rises(xs[base], ys[base], xs[low + 1] - xs[low], ys[low + 1] - ys[low], a, b)
}

proof fn line_rises(x0: F64, y0: F64, run: F64, rise: F64, a: F64, b: F64) {
  require x0.is_finite(), y0.is_finite(), run.is_finite(), rise.is_finite()
  require run > 0.0, rise > 0.0, a <= b

  claim on_line(x0, y0, run, rise, a) <= on_line(x0, y0, run, rise, b)
  claim if a >= x0 {
    on_line(x0, y0, run, rise, a) >= y0
  } else {
    on_line(x0, y0, run, rise, a) <= y0
  }
}

proof fn step_is_finite(a: F64, b: F64) {
  require is_in_range(a), is_in_range(b), a < b

  claim (b - a).is_finite() and b - a > 0.0

  subtracting_more_leaves_less(1e300, -1e300, a)
}

proof fn subtracting_more_leaves_less(c: F64, a: F64, b: F64) {
  require a <= b, c.is_finite()

  claim c - b <= c - a
}

proof fn adding_keeps_order(a: F64, b: F64, c: F64) {
  require a <= b, c.is_finite()

  claim c + a <= c + b
}
