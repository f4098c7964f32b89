// How much rounding is allowed for. snapping.stet says where a place is moved because of it.
//
// An `error` is in the units of the number that it's about, such as a measure or a cost. A `noise`
// is always a distance. They all come from a line's own, `Polyline.noise`, which is the rounding
// error of its largest coordinate or of its length. From least to greatest, they are:
//
//   clearance_noise  1/8 of it          how far a section's end is kept from a mark
//   sum_noise        1/4 of it          how far a vertex's distance may be from the true sum
//   Polyline.noise                      how far apart two places can be and still be the same
//   mark_noise       4 times            how near a mark a located place gets its measure
//   widest_noise     20,000 or more     a bound on how far a measure's rounding can move its place
//
// A point that's far away adds more. Then `Polyline.noise_at` takes the place of the line's noise,
// and `pass_noise` says how far a noise can move a pass along a segment, which is at least as far.
import ./numbers { nearest_in }
import ./plane { Point, Segment }

// Returns a bound on what a few steps of arithmetic can lose on numbers of this size.
pub fn rounding_error(size: F64) -> F64 { 16.0 * F64.epsilon() * size }

// Returns a bound on how far rounding can put a measure that's been stated or worked out.
pub fn measure_error(measure: F64) -> F64 { 4.0 * F64.epsilon() * measure.abs() }

// Far below this, the squares of distances would underflow.
pub const least_noise = 1e-100

pub fn point_noise(point: Point) -> F64 { rounding_error(point.size()) }

// An error in a segment's ends tilts it, which moves a pass by more if its gap is large.
pub fn pass_noise(segment: Segment, gap: F64, noise: F64) -> F64 {
  noise * (1.0 + gap / (segment.end - segment.start))
}

// An eighth of the noise is at least two of the smallest steps that any distance on the line can
// take, so it isn't rounded away. It's also far too little to take an end off its vertex.
pub fn clearance_noise(noise: F64) -> F64 { noise / 8.0 }

// A quarter of the noise is as much as eight additions can lose, so a short line's distances are
// just the plain sums that a caller may have worked out for its marks. And two distances that are
// that far out in opposite ways use only half of the noise, which leaves the rest for later steps.
pub fn sum_noise(sum: F64, noise: F64) -> F64 { max(noise, rounding_error(sum)) / 4.0 }

// A place that's this near a mark can't be told from it, after rounding.
pub fn mark_noise(noise: F64) -> F64 { 4.0 * noise }

// Whether two marks are in order, and so far apart that no place could be taken for both.
pub fn is_ahead(later: F64, earlier: F64, noise: F64) -> Bool {
  later > earlier + 2.0 * mark_noise(noise)
}

// If the outermost marks are a hair apart, rounding could explain any measure at all beyond them.
// But more than this many times the usual rounding is always taken to be real.
const most_magnification = 1e4

// Returns how many times the usual rounding applies to a place's measure, given the marks'
// distances. Beyond the marks, an error in the nearest two grows with the distance from them.
pub fn magnification(marks: [F64], distance: F64) -> F64 {
  if marks.size < 2 { return 1.0 }
  last = marks.size - 1
  before = (marks[0] - distance) / (marks[1] - marks[0])
  after = (distance - marks[last]) / (marks[last] - marks[last - 1])
  nearest_in(1.0, most_magnification, 1.0 + max(before, after) / 2.0)
}

// With marks at these distances and measures, no measure is within rounding of a place that's
// farther than this from its own. That's far more than it usually comes to, so it only serves to
// skip the exact test for a place that's nowhere near a vertex.
pub fn widest_noise(distances: [F64], measures: [F64], noise: F64) -> F64 {
  require distances.size == measures.size

  var coarsest = if measures.size == 1 { measure_error(measures[0]) } else { 0.0 }
  for index in 1..measures.size {
    (run, rise) = (distances[index] - distances[index - 1], measures[index] - measures[index - 1])
    size = max(measures[index - 1].abs(), measures[index].abs())
    coarsest = max(coarsest, measure_error(size) / rise * run)
  }

  2.0 * most_magnification * (noise + coarsest)
}

// What NOTES.md says that rounding can come to, for coordinates and lengths up to this size.
pub spec fn stated_noise(size: F64) -> F64 { max(4e-15 * size, 1e-100) }

pub proof fn noise_is_bounded(number: F64) {
  require 0.0 <= number <= 1e300

  claim rounding_error(number) >= 0.0
  claim every size: F64 {
    if number <= size { rounding_error(number) <= stated_noise(size) }
  }
}
