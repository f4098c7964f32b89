// Converts between distances along a line and its official measures.
import ./errors { RouteError }
import ./interpolation {
  Ends, are_knots, are_within, interpolate, interpolating_keeps_order, is_in_range, knots_up_to,
  pin, pinning_keeps_order,
}
import ./numbers { is_usable, nearest_in }
import ./stretch { Stretch, stretch_is_in_range }

// The marks' distances and measures, in path order.
pub type Calibration {
  pub readonly distances: List<F64>,
  pub readonly measures: List<F64>,
  // The line's own rounding, as a distance.
  noise: F64,
  // No measure is within rounding of a place that's farther than this from its own. That's far more
  // than it usually comes to, and only saves working it out.
  pub readonly most_blur: F64,
  section: Section?,
} where distances.size == measures.size
  claim are_knots(@distances) and are_knots(@measures)
  claim @noise >= 0.0
  claim if @section is some(section) { section.has_room_for(@distances, @measures) }

// A section's own marks and ends are exact. Between them it asks the route that it came from, so
// that a vertex has the very same measure on both.
type Section { distances: Ends, measures: Ends, source: Source }

// The marks are between the ends, and one that's at an end has that end's measure.
spec fn Section.has_room_for(self, distances: [F64], measures: [F64]) -> Bool {
  distances.size == measures.size
    and are_within(@distances, distances)
    and are_within(@measures, measures)
    and every i, distance in distances { @agrees_with(distance, measures[i]) }
}

fn Section.agrees_with(self, distance: F64, measure: F64) -> Bool {
  (distance > @distances.first or measure == @measures.first)
    and (distance < @distances.last or measure == @measures.last)
}

// The marks that set the original route's measures, and how far along it a section starts.
type Source { distances: List<F64>, measures: List<F64>, origin: F64 }
  where distances.size == measures.size
  claim are_knots(@distances) and are_knots(@measures) and @origin >= 0.0

// A place that's this near a mark can't be told from it, after rounding.
fn mark_reach(noise: F64) -> F64 { 4.0 * noise }

// Whether two marks are in order, and so far apart that no place is within reach of both.
pub fn is_ahead(later: F64, earlier: F64, noise: F64) -> Bool {
  later > earlier + 2.0 * mark_reach(noise)
}

pub fn Calibration.new(distances: [F64], measures: [F64], noise: F64) -> Calibration
    fails RouteError {
  require distances.size == measures.size
  proved require distances.all(is_in_range), noise >= 0.0

  claim succeeds
    == (measures.all(is_usable) and every i in 1..measures.size {
      measures[i - 1] < measures[i] and is_ahead(distances[i], distances[i - 1], noise)
    })

  claim if succeeds {
    identical(result.distances, distances) and identical(result.measures, measures)
  }

  claim if succeeds { result.section is none }

  for index, measure in measures {
    invariant are_knots(distances[..index]) and are_knots(measures[..index])

    if not is_usable(measure) { fail :bad_mark(index) }
    if index == 0 { continue }
    if measure <= measures[index - 1]
        or not is_ahead(distances[index], distances[index - 1], noise) {
      fail :mark_out_of_order(index)
    }
  }

  Calibration {
    distances,
    measures,
    noise,
    most_blur: most_blur(distances, measures, noise),
    section: none,
  }
}

// Measures can be finer than distances, so a section's end can have a mark's very place but not its
// measure. This widens the stretch by a part of rounding if so, to give each a distance of its own.
pub fn Calibration.clear_of_marks(
  self,
  stretch: Stretch,
  from: F64,
  to: F64,
  length: F64,
) -> Stretch {
  proved require 0.0 <= stretch.start < stretch.end <= length

  claim 0.0 <= result.start < result.end <= length

  // A mark that has one end's measure still has to be clear of the other end.
  after_start = @distances.get(knots_up_to(@measures, from)) else F64.infinity()
  before_end =
    @distances.get(@measures.partition_point(measure => measure < to) - 1) else -F64.infinity()

  // The new ends have to be distances that the original route can hold too.
  origin = @section?.source.origin else 0.0
  hair = @noise / 8.0
  Stretch {
    start: nearest_in(0.0, stretch.start, (origin + after_start - hair) - origin),
    end: nearest_in(stretch.end, length, (origin + before_end + hair) - origin),
  }
}

// Returns the calibration of a stretch that runs from one measure to another.
pub fn Calibration.of_section(self, stretch: Stretch, from: F64, to: F64) -> Calibration {
  proved require from < to, 0.0 <= stretch.start < stretch.end <= 1e300

  claim result.measure_at(0.0) == from and result.measure_at(stretch.length()) == to
  claim identical(result.measures, @measures[@marks_within(from, to).0..@marks_within(from, to).1])
  claim every i, distance in result.distances {
    0.0 <= distance <= stretch.length() and from <= result.measures[i] <= to
  }

  proof stretch_is_in_range(stretch)
  (first, until) = @marks_within(from, to)
  distances = @distances[first..until].map(distance => stretch.distance_of(distance))
  measures = @measures[first..until]
  source = if @section is some(Section { source: outer, .. }) {
    source_for(outer.distances, outer.measures, outer.origin + stretch.origin(), from, to)
  } else {
    source_for(@distances, @measures, stretch.origin(), from, to)
  }

  section = Section { distances: Ends(0.0, stretch.length()), measures: Ends(from, to), source }

  // Subtracting a stretch's origin never rounds, but the prover can't follow that.
  for index, distance in distances {
    invariant are_knots(distances[..index])
    invariant every i in 0..index { section.agrees_with(distances[i], measures[i]) }

    if (index > 0 and distance <= distances[index - 1])
        or not section.agrees_with(distance, measures[index]) {
      panic("a section gave one place two measures")
    }
  }

  Calibration { distances, measures, noise: @noise, most_blur: @most_blur, section }
}

// Keeps just the marks that bear on the measures in `from..=to`. Beyond a route's first or last
// mark, it takes two to set the rate.
fn source_for(distances: [F64], measures: [F64], origin: F64, from: F64, to: F64) -> Source {
  require distances.size == measures.size
  proved require are_knots(distances), are_knots(measures), origin >= 0.0

  until = min(knots_up_to(measures, to) + 2, measures.size)
  first = max(knots_up_to(measures[..until], from) - 2, 0)
  Source { distances: distances[first..until], measures: measures[first..until], origin }
}

// Returns the indexes, as `first..until`, of the marks whose measures are in `from..=to`.
pub fn Calibration.marks_within(self, from: F64, to: F64) -> (Int, Int) {
  proved require from <= to

  claim 0 <= result.0 <= result.1 <= @measures.size
  claim every i, measure in @measures { (result.0 <= i < result.1) == (from <= measure <= to) }

  until = knots_up_to(@measures, to)
  (@measures[..until].partition_point(measure => measure < from), until)
}

pub fn Calibration.measure_at(self, distance: F64) -> F64 {
  claim every i, mark in @distances {
    if distance == mark { result == @measures[i] }
  }

  // A whole route's measures are its distances if it has no marks, and one mark only shifts them.
  claim if @section is none and @measures.is_empty() { identical(result, distance) }
  claim if @section is none and @measures.size == 1 and distance >= 0.0 {
    result == @measures[0] + (distance - @distances[0])
  }

  section = @section else return interpolate(@distances, @measures, distance)
  estimate = section.source.measure_at(distance)
  pin(@distances, @measures, section.distances, section.measures, distance, estimate)
}

pub fn Calibration.distance_at(self, measure: F64) -> F64 {
  section = @section else return interpolate(@measures, @distances, measure)
  estimate = section.source.distance_at(measure)
  pin(@measures, @distances, section.measures, section.distances, measure, estimate)
}

// Returns the distance of a measure that's between those of two neighboring vertices. Rounding
// mustn't take it past either of them, or leave it a hair short of one.
pub fn Calibration.distance_between(self, behind: F64, ahead: F64, measure: F64) -> F64 {
  claim if behind <= ahead { behind <= result <= ahead }

  distance = nearest_in(behind, ahead, @distance_at(measure))
  if distance <= behind + (ahead - behind) / 2.0 {
    if distance <= behind + @most_blur and measure <= @greatest_near(behind) {
      return nearest_in(behind, distance, @stop_at_marks(measure, behind))
    }
  } else if distance >= ahead - @most_blur and measure >= @least_near(ahead) {
    return nearest_in(distance, ahead, @stop_at_marks(measure, ahead))
  }

  distance
}

// A mark's measure is exactly at the mark, and no other measure is carried past it.
fn Calibration.stop_at_marks(self, measure: F64, distance: F64) -> F64 {
  next = knots_up_to(@measures, measure)
  if next > 0 and measure == @measures[next - 1] { return @distances[next - 1] }
  behind = @distances.get(next - 1) else -F64.infinity()
  nearest_in(behind, @distances.get(next) else F64.infinity(), distance)
}

fn Source.measure_at(self, distance: F64) -> F64 {
  interpolate(@distances, @measures, @origin + distance)
}

fn Source.distance_at(self, measure: F64) -> F64 {
  interpolate(@measures, @distances, measure) - @origin
}

// Returns the index of the mark that states this measure, if one does.
pub fn Calibration.mark_with(self, measure: F64) -> Int? {
  claim every i, stated in @measures { (stated == measure) == (result == some(i)) }
  claim if result is some(index) { 0 <= index < @measures.size }

  index = knots_up_to(@measures, measure) - 1
  if index >= 0 and @measures[index] == measure { index } else { none }
}

// Returns a mark's own distance in place of one that differs from it only by rounding, so that
// locating a mark's point gives exactly its measure.
pub fn Calibration.snap(self, distance: F64) -> F64 {
  claim if @distances.has(distance) { result == distance }

  next = knots_up_to(@distances, distance)
  reach = mark_reach(@noise)
  if @distances.get(next - 1) is some(behind) and distance <= behind + reach { return behind }
  if @distances.get(next) is some(ahead) and distance >= ahead - reach { return ahead }
  distance
}

// These two return the least and the greatest measure that's within rounding of a place.
pub fn Calibration.least_near(self, distance: F64) -> F64 { @blur(distance, -1.0) }

pub fn Calibration.greatest_near(self, distance: F64) -> F64 { @blur(distance, 1.0) }

// Both the place and its measure round, and either may be much the coarser.
fn Calibration.blur(self, distance: F64, direction: F64) -> F64 {
  scale = direction
    * if @section is some(Section { source, .. }) {
      magnification(source.distances, source.origin + distance)
    } else {
      magnification(@distances, distance)
    }

  measure = @measure_at(distance + scale * @noise)
  measure + scale * measure_noise(measure)
}

// Returns a bound on how far rounding can put a measure that's been stated or worked out.
fn measure_noise(measure: F64) -> F64 { 4.0 * F64.epsilon() * measure.abs() }

fn most_blur(distances: [F64], measures: [F64], noise: F64) -> F64 {
  require distances.size == measures.size

  var coarsest = if measures.size == 1 { measure_noise(measures[0]) } else { 0.0 }
  for index in 1..measures.size {
    (run, rise) = (distances[index] - distances[index - 1], measures[index] - measures[index - 1])
    size = max(measures[index - 1].abs(), measures[index].abs())
    coarsest = max(coarsest, measure_noise(size) / rise * run)
  }

  2.0 * most_magnification * (noise + coarsest)
}

// If the outermost marks are a hair apart, rounding could explain any measure at all beyond them.
// But more than this many times the usual rounding is always taken to be real.
const most_magnification = 1e4

// Beyond the marks, an error in the nearest two grows with the distance from them.
fn magnification(marks: [F64], distance: F64) -> F64 {
  if marks.size < 2 { return 1.0 }
  last = marks.size - 1
  before = (marks[0] - distance) / (marks[1] - marks[0])
  after = (distance - marks[last]) / (marks[last] - marks[last - 1])
  nearest_in(1.0, most_magnification, 1.0 + max(before, after) / 2.0)
}

// However they round, a place that's farther along never has a smaller measure.
pub proof fn measures_never_fall(calibration: Calibration, a: F64, b: F64) {
  require a <= b

  claim calibration.measure_at(a) <= calibration.measure_at(b)

  (xs, ys) = (calibration.distances, calibration.measures)
  if calibration.section is some(Section { distances, measures, source }) {
    source_keeps_order(source, a, b)
    pinning_keeps_order(
      xs,
      ys,
      distances,
      measures,
      (a, source.measure_at(a)),
      (b, source.measure_at(b)),
    )
  } else {
    interpolating_keeps_order(xs, ys, a, b)
  }
}

pub proof fn distances_never_fall(calibration: Calibration, a: F64, b: F64) {
  require a <= b

  claim calibration.distance_at(a) <= calibration.distance_at(b)

  (xs, ys) = (calibration.measures, calibration.distances)
  if calibration.section is some(Section { distances, measures, source }) {
    source_keeps_order(source, a, b)
    pinning_keeps_order(
      xs,
      ys,
      measures,
      distances,
      (a, source.distance_at(a)),
      (b, source.distance_at(b)),
    )
  } else {
    interpolating_keeps_order(xs, ys, a, b)
  }
}

proof fn source_keeps_order(source: Source, a: F64, b: F64) {
  require a <= b

  claim if a.is_finite() and b.is_finite() { source.measure_at(a) <= source.measure_at(b) }
  claim not (source.distance_at(a) > -F64.infinity())
    or source.distance_at(a) <= source.distance_at(b)

  if a.is_finite() and b.is_finite() {
    interpolating_keeps_order(
      source.distances,
      source.measures,
      source.origin + a,
      source.origin + b,
    )
  }

  interpolating_keeps_order(source.measures, source.distances, a, b)
}

pub proof fn snapping_keeps_order(calibration: Calibration, a: F64, b: F64) {
  require a <= b

  claim calibration.snap(a) <= calibration.snap(b)
}
