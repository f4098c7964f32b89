// Converts between distances along a line and its official measures.
import ./errors { RouteError }
import ./interpolation { are_knots, is_in_range, knots_up_to }
import ./numbers { is_usable, nearest_in }
import ./rounding {
  clearance_noise, is_ahead, magnification, mark_noise, measure_error, widest_noise,
}
import ./scale { Scale, scale_keeps_order }
import ./stretch { Stretch, stretch_is_in_range }
import ./window { Window, window_keeps_order }

pub type Calibration {
  pub readonly marks: Scale,
  // Only a section has one.
  window: Window?,
  // rounding.stet explains these two. A section keeps those of its route.
  noise: F64,
  pub readonly widest_noise: F64,
}
  claim @noise >= 0.0
  claim if @window is some(window) { window.has_room_for(@marks) }

pub fn Calibration.new(distances: [F64], measures: [F64], noise: F64) -> Calibration
    fails RouteError {
  require distances.size == measures.size
  proved require distances.all(is_in_range), noise >= 0.0

  claim succeeds
    == (measures.all(is_usable) and every i in 1..measures.size {
      measures[i - 1] < measures[i] and is_ahead(distances[i], distances[i - 1], noise)
    })

  claim if succeeds {
    identical(result.marks.distances, distances) and identical(result.marks.measures, measures)
  }

  claim if succeeds { result.window is none }

  for index, measure in measures {
    invariant are_knots(distances[..index]) and are_knots(measures[..index])

    if not is_usable(measure) { fail :bad_mark(index) }
    if index == 0 { continue }
    if measure <= measures[index - 1]
        or not is_ahead(distances[index], distances[index - 1], noise) {
      fail :mark_out_of_order(index)
    }
  }

  Calibration {
    marks: Scale(distances, measures),
    window: none,
    noise,
    widest_noise: widest_noise(distances, measures, noise),
  }
}

// Measures can be finer than distances, so a section's end can have a mark's very place but not its
// measure. This widens the stretch by a part of rounding if so, to give each a distance of its own.
pub fn Calibration.clear_of_marks(
  self,
  stretch: Stretch,
  from: F64,
  to: F64,
  length: F64,
) -> Stretch {
  proved require 0.0 <= stretch.start < stretch.end <= length

  claim 0.0 <= result.start < result.end <= length

  // A mark that has one end's measure still has to be clear of the other end.
  after_start = @marks.distances.get(knots_up_to(@marks.measures, from)) else F64.infinity()
  before_end = @marks.distances.get(@marks.measures.partition_point(measure => measure < to) - 1)
    else -F64.infinity()

  // The new ends have to be distances that the original route can hold too.
  origin = @origin()
  clearance = clearance_noise(@noise)
  Stretch {
    start: nearest_in(0.0, stretch.start, (origin + after_start - clearance) - origin),
    end: nearest_in(stretch.end, length, (origin + before_end + clearance) - origin),
  }
}

// Returns the calibration of a stretch that runs from one measure to another.
pub fn Calibration.of_section(self, stretch: Stretch, from: F64, to: F64) -> Calibration {
  proved require from < to, 0.0 <= stretch.start < stretch.end <= 1e300

  spec within = @marks.indexes_within(from, to)
  claim result.measure_at(0.0) == from and result.measure_at(stretch.length()) == to
  claim identical(result.marks.measures, @marks.measures[within.0..within.1])
  claim every i, distance in result.marks.distances {
    0.0 <= distance <= stretch.length() and from <= result.marks.measures[i] <= to
  }

  proof stretch_is_in_range(stretch)
  window = Window(@original(), @origin() + stretch.origin(), stretch.length(), from, to)
  marks = window.marks_from(@marks, stretch)
  Calibration { marks, window, noise: @noise, widest_noise: @widest_noise }
}

// These two return the original route's scale, and how far along it this one starts. A route that
// isn't a section is its own original.
fn Calibration.original(self) -> read Scale { @window?.original else @marks }

fn Calibration.origin(self) -> F64 { @window?.origin else 0.0 }

pub fn Calibration.measure_at(self, distance: F64) -> F64 {
  claim every i, mark in @marks.distances {
    if distance == mark { result == @marks.measures[i] }
  }

  // A whole route's measures are its distances if it has no marks, and one mark only shifts them.
  claim if @window is none and @marks.measures.is_empty() { identical(result, distance) }
  claim if @window is none and @marks.measures.size == 1 and distance >= 0.0 {
    result == @marks.measures[0] + (distance - @marks.distances[0])
  }

  @window?.measure_at(@marks, distance) else @marks.measure_at(distance)
}

pub fn Calibration.distance_at(self, measure: F64) -> F64 {
  @window?.distance_at(@marks, measure) else @marks.distance_at(measure)
}

// Returns the distance of a measure that's between those of two neighboring vertices. Rounding
// mustn't take it past either of them, or leave it a hair short of one.
pub fn Calibration.distance_between(self, behind: F64, ahead: F64, measure: F64) -> F64 {
  claim if behind <= ahead { behind <= result <= ahead }

  distance = nearest_in(behind, ahead, @distance_at(measure))
  if distance <= behind + (ahead - behind) / 2.0 {
    if distance <= behind + @widest_noise and measure <= @greatest_near(behind) {
      return nearest_in(behind, distance, @stop_at_marks(measure, behind))
    }
  } else if distance >= ahead - @widest_noise and measure >= @least_near(ahead) {
    return nearest_in(distance, ahead, @stop_at_marks(measure, ahead))
  }

  distance
}

// A mark's measure is exactly at the mark, and no other measure is carried past it.
fn Calibration.stop_at_marks(self, measure: F64, distance: F64) -> F64 {
  next = knots_up_to(@marks.measures, measure)
  if next > 0 and measure == @marks.measures[next - 1] { return @marks.distances[next - 1] }
  behind = @marks.distances.get(next - 1) else -F64.infinity()
  nearest_in(behind, @marks.distances.get(next) else F64.infinity(), distance)
}

// Returns a mark's own distance in place of one that differs from it only by rounding, so that
// locating a mark's point gives exactly its measure.
pub fn Calibration.snap(self, distance: F64) -> F64 {
  claim if @marks.distances.has(distance) { result == distance }

  next = knots_up_to(@marks.distances, distance)
  near = mark_noise(@noise)
  if @marks.distances.get(next - 1) is some(behind) and distance <= behind + near { return behind }
  if @marks.distances.get(next) is some(ahead) and distance >= ahead - near { return ahead }
  distance
}

// These two return the least and the greatest measure that's within rounding of a place.
pub fn Calibration.least_near(self, distance: F64) -> F64 { @farthest_near(distance, -1.0) }

pub fn Calibration.greatest_near(self, distance: F64) -> F64 { @farthest_near(distance, 1.0) }

// Both the place and its measure round, and either may be much the coarser.
fn Calibration.farthest_near(self, distance: F64, direction: F64) -> F64 {
  factor = direction * magnification(@original().distances, @origin() + distance)
  measure = @measure_at(distance + factor * @noise)
  measure + factor * measure_error(measure)
}

// However they round, a place that's farther along never has a smaller measure, and a greater
// measure is never nearer the start.
pub proof fn calibration_keeps_order(calibration: Calibration, a: F64, b: F64) {
  require a <= b

  claim calibration.measure_at(a) <= calibration.measure_at(b)
  claim calibration.distance_at(a) <= calibration.distance_at(b)

  scale_keeps_order(calibration.marks, a, b)
  if calibration.window is some(window) { window_keeps_order(window, calibration.marks, a, b) }
}

pub proof fn snapping_keeps_order(calibration: Calibration, a: F64, b: F64) {
  require a <= b

  claim calibration.snap(a) <= calibration.snap(b)
}
