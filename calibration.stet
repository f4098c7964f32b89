// Converts between distances along a line and its official measures.
import ./errors { RouteError }
import ./plane { is_usable }

// The marks' distances and measures, in path order.
pub type Calibration {
  pub readonly distances: List<F64>,
  pub readonly measures: List<F64>,
  reach: F64,
}

// A place that's this near a mark can't be told from it, after rounding.
fn mark_reach(noise: F64) -> F64 { 4.0 * noise }

// Whether two marks are in order, and so far apart that no place is within reach of both.
pub fn is_ahead(later: F64, earlier: F64, noise: F64) -> Bool {
  later > earlier + 2.0 * mark_reach(noise)
}

pub fn Calibration.new(distances: [F64], measures: [F64], noise: F64) -> Calibration
    fails RouteError {
  require distances.size == measures.size

  for index, measure in measures {
    if not is_usable(measure) { fail :bad_mark(index) }
    if index == 0 { continue }
    if measure <= measures[index - 1]
        or not is_ahead(distances[index], distances[index - 1], noise) {
      fail :mark_out_of_order(index)
    }
  }

  Calibration { distances, measures, reach: mark_reach(noise) }
}

pub fn Calibration.measure_at(self, distance: F64) -> F64 {
  interpolate(@distances, @measures, distance)
}

pub fn Calibration.distance_at(self, measure: F64) -> F64 {
  interpolate(@measures, @distances, measure)
}

// Returns a mark's own distance in place of one that differs from it only by rounding, so that
// locating a mark's point gives exactly its measure.
pub fn Calibration.snap(self, distance: F64) -> F64 {
  next = @distances.partition_point(mark => mark + @reach < distance)
  if @distances.get(next) is some(mark) and mark - @reach <= distance { mark } else { distance }
}

// Follows the straight lines between the knots (xs[i], ys[i]), and extends the first and the last
// of them. With fewer than two knots, the slope is 1.
fn interpolate(xs: [F64], ys: [F64], x: F64) -> F64 {
  if xs.is_empty() { return x }
  next = xs.partition_point(knot => knot <= x)
  base = max(next - 1, 0)
  if x == xs[base] { return ys[base] }
  if xs.size == 1 { return ys[0] + (x - xs[0]) }

  low = min(base, xs.size - 2)
  y = ys[base] + (x - xs[base]) * (ys[low + 1] - ys[low]) / (xs[low + 1] - xs[low])

  // Rounding could otherwise carry y past the next knot, and measures would run backward there.
  if next < xs.size { min(y, ys[next]) } else { y }
}
