// Converts between distances along a line and its official measures.
import ./errors { RouteError }
import ./interpolation { are_knots, is_in_range }
import ./numbers { is_usable }
import ./rounding { is_ahead, magnification, measure_error, widest_noise }
import ./scale { Scale, scale_keeps_order }
import ./stretch { Stretch }
import ./window { Window, window_keeps_order }

pub type Calibration {
  pub readonly marks: Scale,
  // Only a section has one.
  window: Window?,
  // rounding.stet explains these two. A section keeps those of its route.
  pub readonly noise: F64,
  pub readonly widest_noise: F64,
}
  claim @noise >= 0.0
  claim if @window is some(window) { window.has_room_for(@marks) }

pub fn Calibration.new(distances: [F64], measures: [F64], noise: F64) -> Calibration
    fails RouteError {
  require distances.size == measures.size
  proved require distances.all(is_in_range), noise >= 0.0

  claim succeeds
    == (measures.all(is_usable) and every i in 1..measures.size {
      measures[i - 1] < measures[i] and is_ahead(distances[i], distances[i - 1], noise)
    })

  claim if succeeds {
    identical(result.marks.distances, distances) and identical(result.marks.measures, measures)
  }

  claim if succeeds { result.window is none }

  for index, measure in measures {
    invariant are_knots(distances[..index]) and are_knots(measures[..index])

    if not is_usable(measure) { fail :bad_mark(index) }
    if index == 0 { continue }
    if measure <= measures[index - 1]
        or not is_ahead(distances[index], distances[index - 1], noise) {
      fail :mark_out_of_order(index)
    }
  }

  Calibration {
    marks: Scale(distances, measures),
    window: none,
    noise,
    widest_noise: widest_noise(distances, measures, noise),
  }
}

// Returns the calibration of a stretch that runs from one measure to another.
pub fn Calibration.of_section(self, stretch: Stretch, from: F64, to: F64) -> Calibration {
  proved require from < to, 0.0 <= stretch.start < stretch.end <= 1e300

  spec within = @marks.indexes_within(from, to)
  claim result.measure_at(0.0) == from and result.measure_at(stretch.length()) == to
  claim identical(result.marks.measures, @marks.measures[within.0..within.1])
  claim every i, distance in result.marks.distances {
    0.0 <= distance <= stretch.length() and from <= result.marks.measures[i] <= to
  }

  window = Window(@original(), @origin() + stretch.origin(), stretch.length(), from, to)
  marks = window.marks_from(@marks, stretch)
  Calibration { marks, window, noise: @noise, widest_noise: @widest_noise }
}

// These two return the original route's scale, and how far along it this one starts. A route that
// isn't a section is its own original.
fn Calibration.original(self) -> read Scale { @window?.original else @marks }

pub fn Calibration.origin(self) -> F64 { @window?.origin else 0.0 }

pub fn Calibration.measure_at(self, distance: F64) -> F64 {
  claim every i, mark in @marks.distances {
    if distance == mark { result == @marks.measures[i] }
  }

  // A whole route's measures are its distances if it has no marks, and one mark only shifts them.
  claim if @window is none and @marks.measures.is_empty() { identical(result, distance) }
  claim if @window is none and @marks.measures.size == 1 and distance >= 0.0 {
    result == @marks.measures[0] + (distance - @marks.distances[0])
  }

  @window?.measure_at(@marks, distance) else @marks.measure_at(distance)
}

pub fn Calibration.distance_at(self, measure: F64) -> F64 {
  @window?.distance_at(@marks, measure) else @marks.distance_at(measure)
}

// These two return the least and the greatest measure that's within rounding of a place.
pub fn Calibration.least_near(self, distance: F64) -> F64 { @farthest_near(distance, -1.0) }

pub fn Calibration.greatest_near(self, distance: F64) -> F64 { @farthest_near(distance, 1.0) }

// Both the place and its measure round, and either may be much the coarser.
fn Calibration.farthest_near(self, distance: F64, direction: F64) -> F64 {
  factor = direction * magnification(@original().distances, @origin() + distance)
  measure = @measure_at(distance + factor * @noise)
  measure + factor * measure_error(measure)
}

// However they round, a place that's farther along never has a smaller measure, and a greater
// measure is never nearer the start.
pub proof fn calibration_keeps_order(calibration: Calibration, a: F64, b: F64) {
  require a <= b

  claim calibration.measure_at(a) <= calibration.measure_at(b)
  claim calibration.distance_at(a) <= calibration.distance_at(b)

  scale_keeps_order(calibration.marks, a, b)
  if calibration.window is some(window) { window_keeps_order(window, calibration.marks, a, b) }
}
