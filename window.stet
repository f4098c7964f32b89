// How a section gets its measures. Its own marks and ends are exact. Between them it looks through
// a window at the scale of the original route, which is the one that was made from vertices. So a
// vertex has the very same measure on both, however often the route has been cut.
import ./interpolation { Ends, are_within, pin, pinning_keeps_order }
import ./scale { Scale, scale_keeps_order }
import ./stretch { Stretch, stretch_is_in_range }

pub type Window {
  // The original route's marks, or as many as bear on the section.
  pub readonly original: Scale,
  // How far along the original route the section starts.
  pub readonly origin: F64,
  // The section's own first and last distance, and its first and last measure.
  pub readonly distances: Ends,
  pub readonly measures: Ends,
}
  claim @origin >= 0.0

pub fn Window.new(original: Scale, origin: F64, length: F64, from: F64, to: F64) -> Window {
  proved require origin >= 0.0, length > 0.0, from < to

  Window {
    original: original.around(from, to),
    origin,
    distances: Ends(0.0, length),
    measures: Ends(from, to),
  }
}

// Returns the section's own marks, given those of the route that it's a stretch of.
pub fn Window.marks_from(self, outer: Scale, stretch: Stretch) -> Scale {
  proved require 0.0 <= stretch.start < stretch.end <= 1e300
  proved require @distances.first == 0.0, @distances.last == stretch.length()

  spec within = outer.indexes_within(@measures.first, @measures.last)
  claim identical(result.measures, outer.measures[within.0..within.1])
  claim @has_room_for(result)

  proof stretch_is_in_range(stretch)
  (first, until) = outer.indexes_within(@measures.first, @measures.last)
  distances = outer.distances[first..until].map(distance => stretch.distance_of(distance))
  measures = outer.measures[first..until]

  // Subtracting a stretch's origin never rounds, but the prover can't follow that.
  for index, distance in distances {
    if (index > 0 and distance <= distances[index - 1])
        or not @agrees_with(distance, measures[index]) {
      panic("a section gave one place two measures")
    }
  }

  Scale(distances, measures)
}

// The marks are between the ends, and one that's at an end has that end's measure.
pub spec fn Window.has_room_for(self, marks: Scale) -> Bool {
  are_within(@distances, marks.distances)
    and are_within(@measures, marks.measures)
    and every i, distance in marks.distances { @agrees_with(distance, marks.measures[i]) }
}

fn Window.agrees_with(self, distance: F64, measure: F64) -> Bool {
  (distance > @distances.first or measure == @measures.first)
    and (distance < @distances.last or measure == @measures.last)
}

// In these two, `marks` has the section's own.
pub fn Window.measure_at(self, marks: Scale, distance: F64) -> F64 {
  pin(marks.distances, marks.measures, @distances, @measures, distance, @original_measure(distance))
}

pub fn Window.distance_at(self, marks: Scale, measure: F64) -> F64 {
  pin(marks.measures, marks.distances, @measures, @distances, measure, @original_distance(measure))
}

fn Window.original_measure(self, distance: F64) -> F64 { @original.measure_at(@origin + distance) }

fn Window.original_distance(self, measure: F64) -> F64 { @original.distance_at(measure) - @origin }

pub proof fn window_keeps_order(window: Window, marks: Scale, a: F64, b: F64) {
  require window.has_room_for(marks), a <= b

  claim window.measure_at(marks, a) <= window.measure_at(marks, b)
  claim window.distance_at(marks, a) <= window.distance_at(marks, b)

  original_keeps_order(window, a, b)
  pinning_keeps_order(
    marks.distances,
    marks.measures,
    window.distances,
    window.measures,
    (a, window.original_measure(a)),
    (b, window.original_measure(b)),
  )
  pinning_keeps_order(
    marks.measures,
    marks.distances,
    window.measures,
    window.distances,
    (a, window.original_distance(a)),
    (b, window.original_distance(b)),
  )
}

proof fn original_keeps_order(window: Window, a: F64, b: F64) {
  require a <= b

  claim if a.is_finite() and b.is_finite() {
    window.original_measure(a) <= window.original_measure(b)
  }

  claim not (window.original_distance(a) > -F64.infinity())
    or window.original_distance(a) <= window.original_distance(b)

  if a.is_finite() and b.is_finite() {
    scale_keeps_order(window.original, window.origin + a, window.origin + b)
  }

  scale_keeps_order(window.original, a, b)
}
