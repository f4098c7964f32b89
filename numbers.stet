// Plain arithmetic, which knows nothing of paths.

// Distances get squared and summed, and this leaves room to do so without overflow.
const largest_number = 1e100

// Returns false for NaN and the infinities too.
pub fn is_usable(number: F64) -> Bool { number.abs() <= largest_number }

// Returns the number in `from..=to` that's nearest to the given one.
pub fn nearest_in(from: F64, to: F64, number: F64) -> F64 {
  if number >= to { to } else if number > from { number } else { from }
}

// Returns the y at x, on the straight line through (x0, y0) that goes up by `rise` in each `run`.
// Multiplying first keeps round numbers exact.
pub fn on_line(x0: F64, y0: F64, run: F64, rise: F64, x: F64) -> F64 { y0 + (x - x0) * rise / run }

// This also rules out NaN, which isn't even equal to itself.
pub spec fn never_falls(xs: [F64]) -> Bool {
  every j in 0..xs.size {
    every i in 0..=j { xs[i] <= xs[j] }
  }
}

pub spec fn always_rises(xs: [F64]) -> Bool {
  every j in 0..xs.size {
    every i in 0..j { xs[i] < xs[j] }
  }
}
