// Moves a place that rounding has left beside a vertex or a mark. rounding.stet says how far.
//
// A place that a search has found for a point goes through these steps, in this order:
// 1. `snap_to_turn_or_vertex`. A trip uses `snap_to_vertex` instead if a turn would be too fast.
// 2. `restore_order`, over all the places that were found. A `:point` mark's place stops here.
// 3. `snap_to_mark`, as its placement is made. It's last because a mark outranks a vertex.
//
// A place that's given by a measure goes through these:
// 1. `snap_measure_to_vertex`, which `stop_at_marks` holds back, so a mark wins here too.
// 2. `snap_to_vertex`, only for a section's ends, since its shape has to include the corner.
// 3. `clear_of_marks`, again only for a section's ends.
import ./calibration { Calibration }
import ./interpolation { knots_up_to }
import ./numbers { nearest_in, never_falls }
import ./plane { Point, left_turn }
import ./polyline { Polyline }
import ./rounding { clearance_noise, mark_noise, pass_noise }
import ./scale { Scale }
import ./stretch { Stretch }

// Takes the distance that was found for a point to a turn that the point is abreast of, or else to
// a vertex that it's within rounding of.
pub fn snap_to_turn_or_vertex(line: Polyline, point: Point, distance: F64) -> F64 {
  claim if line.covers(distance) { line.covers(result) }

  index = line.segment_at(distance)
  turn_abreast_of(line, point, index, distance) else snap_on_segment(line, index, distance)
}

// Returns a vertex's own distance in place of one that differs from it only by rounding, so that
// locating a vertex gives exactly that vertex.
pub fn snap_to_vertex(line: Polyline, distance: F64) -> F64 {
  claim if line.covers(distance) { line.covers(result) }

  snap_on_segment(line, line.segment_at(distance), distance)
}

// The same, where the distance's segment is already known.
fn snap_on_segment(line: Polyline, index: Int, distance: F64) -> F64 {
  require 0 <= index < line.segments.size

  claim if line.covers(distance) { line.covers(result) }

  segment = line.segments[index]
  if distance <= segment.start { return segment.start }
  if distance >= segment.end - line.noise { return segment.end }
  if distance <= segment.start + line.noise { segment.start } else { distance }
}

// Rounding tilts a short segment, and so can leave a point that's abreast of its end well short of
// it. If the line turns straight back there, that's the wrong side, so this returns the turn's
// distance.
fn turn_abreast_of(line: Polyline, point: Point, index: Int, distance: F64) -> F64? {
  require 0 <= index < line.segments.size

  claim if result is some(turn) { line.covers(turn) }

  (entering, leaving) = (line.segments[index], try line.segments.get(index + 1))
  if entering.heading.x * leaving.heading.x + entering.heading.y * leaving.heading.y >= 0.0 {
    return none
  }

  (noise, gap) = (line.noise_at(point), entering.offset_of(point).abs())
  slack = noise + pass_noise(entering, gap, line.noise)
  leaving_slack = noise + pass_noise(leaving, gap, line.noise)
  if entering.end - distance <= slack
      and -slack <= leaving.abreast(point) - leaving.start <= leaving_slack
      and left_turn(entering, leaving, 2.0 * noise) == 0.0 {
    return entering.end
  }

  none
}

// Of the points that share a place, only some may have gone to a turn. This takes back any that are
// now ahead of a later one.
pub fn restore_order(line: Polyline, take distances: List<F64>) -> List<F64> {
  proved require distances.all(distance => line.covers(distance))

  claim result.size == (old distances).size and never_falls(result)
  claim every distance in result { line.covers(distance) }

  var next = line.length()
  for index in reverse 0..distances.size {
    invariant distances.size == (old distances).size and line.covers(next)
    invariant never_falls(distances[index..])  // This is the claim, for the places so far.
    invariant every i in index..distances.size { next <= distances[i] }

    next = min(next, distances[index])
    distances[index] = next
  }

  distances
}

// Returns a mark's own distance in place of one that differs from it only by rounding, so that
// locating a mark's point gives exactly its measure.
pub fn snap_to_mark(calibration: Calibration, distance: F64) -> F64 {
  claim if calibration.marks.distances.has(distance) { result == distance }

  marks = calibration.marks.distances
  next = knots_up_to(marks, distance)
  noise = mark_noise(calibration.noise)
  if marks.get(next - 1) is some(behind) and distance <= behind + noise { return behind }
  if marks.get(next) is some(ahead) and distance >= ahead - noise { return ahead }
  distance
}

pub proof fn snapping_keeps_order(calibration: Calibration, a: F64, b: F64) {
  require a <= b

  claim snap_to_mark(calibration, a) <= snap_to_mark(calibration, b)
}

// Returns the distance of a measure that's between those of two neighboring vertices. Rounding
// mustn't take it past either of them, or leave it a hair short of one.
pub fn snap_measure_to_vertex(
  calibration: Calibration,
  measure: F64,
  behind: F64,
  ahead: F64,
) -> F64 {
  claim if behind <= ahead { behind <= result <= ahead }

  distance = nearest_in(behind, ahead, calibration.distance_at(measure))
  widest = calibration.widest_noise
  if distance <= behind + (ahead - behind) / 2.0 {
    if distance <= behind + widest and measure <= calibration.greatest_near(behind) {
      return nearest_in(behind, distance, stop_at_marks(calibration.marks, measure, behind))
    }
  } else if distance >= ahead - widest and measure >= calibration.least_near(ahead) {
    return nearest_in(distance, ahead, stop_at_marks(calibration.marks, measure, ahead))
  }

  distance
}

// A mark's measure is exactly at the mark, and no other measure is carried past it.
fn stop_at_marks(marks: Scale, measure: F64, distance: F64) -> F64 {
  next = knots_up_to(marks.measures, measure)
  if next > 0 and measure == marks.measures[next - 1] { return marks.distances[next - 1] }
  behind = marks.distances.get(next - 1) else -F64.infinity()
  nearest_in(behind, marks.distances.get(next) else F64.infinity(), distance)
}

// Measures can be finer than distances, so a section's end can have a mark's very place but not its
// measure. This widens the stretch by a part of rounding if so, to give each a distance of its own.
pub fn clear_of_marks(
  calibration: Calibration,
  stretch: Stretch,
  from: F64,
  to: F64,
  length: F64,
) -> Stretch {
  proved require 0.0 <= stretch.start < stretch.end <= length

  claim 0.0 <= result.start < result.end <= length

  // A mark that has one end's measure still has to be clear of the other end.
  marks = calibration.marks
  after_start = marks.distances.get(knots_up_to(marks.measures, from)) else F64.infinity()
  before_end = marks.distances.get(marks.measures.partition_point(measure => measure < to) - 1)
    else -F64.infinity()

  // The new ends have to be distances that the original route can hold too.
  (origin, clearance) = (calibration.origin(), clearance_noise(calibration.noise))
  Stretch {
    start: nearest_in(0.0, stretch.start, (origin + after_start - clearance) - origin),
    end: nearest_in(stretch.end, length, (origin + before_end + clearance) - origin),
  }
}
