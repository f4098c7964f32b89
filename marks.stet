// Calibration marks, and finding where on a line they are.
import ./calibration { is_ahead }
import ./errors { RouteError }
import ./passes { nearest_passes }
import ./plane { Point, is_usable_point }
import ./polyline { Polyline }

// Where a mark is.
pub type Place =
  // At the vertex with this index.
  | vertex(Int)
  // This far from the start, in the coordinates' own units.
  | distance(F64)
  // At the place nearest to this point, which may be beside the path, as a milepost is.
  | point(Point)

// Fixes the official measure of one place.
pub data Mark { place: Place, measure: F64 }

pub fn Mark.new(place: Place, measure: F64) -> Mark { Mark { place, measure } }

// Returns how far along the line each mark is. A point that the line passes more than once is
// accepted if only one of those passes keeps the marks in order.
pub fn mark_distances(line: Polyline, marks: [Mark]) -> List<F64> fails RouteError {
  claim if succeeds {
    result.size == marks.size and every i, mark in marks { is_at(line, mark.place, result[i]) }
  }

  var choices = List<List<F64>>()
  for index, mark in marks {
    invariant every i in 0..index {
      every pass in choices[i] { is_at(line, marks[i].place, pass) }
    }

    choices.push(possible_distances(line, mark.place) else fail :bad_mark(index))
  }

  // Put each mark as early as it can go.
  var distances = List<F64>(), previous = -F64.infinity()
  for index, passes in choices {
    invariant every i in 0..index { is_at(line, marks[i].place, distances[i]) }

    previous = passes.first_where(pass => is_ahead(pass, previous, line.noise))
      else fail :mark_out_of_order(index)
    distances.push(previous)
  }

  // If there's another way to place them, then its last difference is a mark that can move alone.
  for index, passes in choices {
    next = distances.get(index + 1) else F64.infinity()
    if passes.any(pass => pass > distances[index] and is_ahead(next, pass, line.noise)) {
      fail :ambiguous_mark(index)
    }
  }

  distances
}

// Returns the distances in path order, or none if the place isn't usable.
fn possible_distances(line: Polyline, place: Place) -> List<F64>? {
  match place {
    :vertex(index) => [try line.distances.get(index)]
    :distance(distance) => if line.covers(distance) { [distance] } else { none }
    :point(point) => if is_usable_point(point) { nearest_passes(line, point, 0.0) } else { none }
  }
}

// A point is at one of the passes that were found for it. That those are its nearest is only
// tested.
pub spec fn is_at(line: Polyline, place: Place, distance: F64) -> Bool {
  line.covers(distance) and match place {
    :vertex(index) => 0 <= index < line.distances.size and line.distances[index] == distance
    :distance(stated) => stated == distance
    :point(point) => is_usable_point(point) and nearest_passes(line, point, 0.0).has(distance)
  }
}
