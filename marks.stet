// Calibration marks, and finding where on a line they are.
import ./errors { RouteError }
import ./passes { nearest_passes }
import ./plane { Point, is_usable_point }
import ./polyline { Polyline }
import ./rounding { is_ahead }

// Where a mark is.
pub type Place =
  // At the vertex with this index.
  | vertex(Int)
  // This far from the start, in the coordinates' own units.
  | distance(F64)
  // At the place nearest to this point, which may be beside the path, as a milepost is.
  | point(Point)

// Fixes the official measure of one place.
pub data Mark { place: Place, measure: F64 }

pub fn Mark.new(place: Place, measure: F64) -> Mark { Mark { place, measure } }

// Returns how far along the line each mark is. A point that the line passes more than once is
// accepted if only one of those passes keeps the marks in order.
pub fn mark_distances(line: Polyline, marks: [Mark]) -> List<F64> fails RouteError {
  claim if succeeds {
    result.size == marks.size and every i, mark in marks { is_at(line, mark.place, result[i]) }
  }

  claim if succeeds {
    every i, mark in marks {
      if only_distance(line, mark.place) is some(only) { identical(result[i], only) }
    }
  }

  // Marks are only refused if one is off the line, out of order or on several passes.
  claim if are_ahead(line, marks) { succeeds }

  var choices = List<List<F64>>()
  for index, mark in marks {
    invariant every i in 0..index {
      every pass in choices[i] { is_at(line, marks[i].place, pass) }
    }

    invariant every i in 0..index {
      if only_distance(line, marks[i].place) is some(only) {
        choices[i].size == 1 and identical(choices[i][0], only)
      }
    }

    choices.push(possible_distances(line, mark.place) else fail :bad_mark(index))
  }

  // Put each mark as early as it can go.
  var distances = List<F64>()
  for index, passes in choices {
    invariant every i in 0..index { is_at(line, marks[i].place, distances[i]) }
    invariant every i in 0..index {
      if only_distance(line, marks[i].place) is some(only) { identical(distances[i], only) }
    }

    earliest =
      passes.first_where(pass => index == 0 or is_ahead(pass, distances[index - 1], line.noise))
    distances.push(earliest else fail :mark_out_of_order(index))
  }

  // If there's another way to place them, then its last difference is a mark that can move alone.
  for index, passes in choices {
    next = distances.get(index + 1) else F64.infinity()
    if passes.any(pass => pass > distances[index] and is_ahead(next, pass, line.noise)) {
      fail :ambiguous_mark(index)
    }
  }

  distances
}

// Returns the index of the line's vertex that a place names, if it names one.
pub fn named_vertex(line: Polyline, place: Place) -> Int? {
  claim if result is some(index) { 0 <= index < line.vertices.size }

  if place is :vertex(index) and 0 <= index < line.vertices.size { index } else { none }
}

// Restates a mark for a section's line, where it's at this distance. `passed` is how much lower a
// vertex's index is there. A point isn't located again, since its pass has been settled.
pub fn on_section(mark: Mark, line: Polyline, passed: Size, distance: F64) -> Mark {
  if mark.place is :vertex(index)
      and index >= passed
      and line.distances.get(index - passed) == some(distance) {
    return Mark(:vertex(index - passed), mark.measure)
  }

  Mark(:distance(distance), mark.measure)
}

// Returns the distances in path order, or none if the place isn't usable.
fn possible_distances(line: Polyline, place: Place) -> List<F64>? {
  match place {
    :vertex(_) => [line.distances[try named_vertex(line, place)]]
    :distance(distance) => if line.covers(distance) { [distance] } else { none }
    :point(point) => if is_usable_point(point) { nearest_passes(line, point, 0.0) } else { none }
  }
}

// A point is at one of the passes that were found for it. That those are its nearest is only
// tested.
pub spec fn is_at(line: Polyline, place: Place, distance: F64) -> Bool {
  line.covers(distance) and match place {
    :vertex(index) => 0 <= index < line.distances.size and line.distances[index] == distance
    :distance(stated) => stated == distance
    :point(point) => is_usable_point(point) and nearest_passes(line, point, 0.0).has(distance)
  }
}

// Where a place is, or none if it's off the line or could be on several passes.
pub spec fn only_distance(line: Polyline, place: Place) -> F64? {
  match place {
    :vertex(index) => line.distances.get(index)
    :distance(distance) => if 0.0 <= distance <= line.length() { distance } else { none }
    :point(point) => {
      if not is_usable_point(point) { return none }
      passes = nearest_passes(line, point, 0.0)
      if passes.size == 1 { passes[0] } else { none }
    }
  }
}

// Each mark has one place, which is more than rounding beyond that of the mark before it.
pub spec fn are_ahead(line: Polyline, marks: [Mark]) -> Bool {
  every i, mark in marks {
    only_distance(line, mark.place) is some(later)
      and (i == 0
        or (only_distance(line, marks[i - 1].place) is some(earlier)
          and later > earlier + 2.0 * (4.0 * line.noise)))
  }
}
