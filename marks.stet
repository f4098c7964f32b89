// Calibration marks, and finding where on a line they are.
import ./errors { RouteError }
import ./polyline { Polyline }

// Where a mark is.
pub type Place =
  // At the vertex with this index.
  | vertex(Int)
  // This far from the start, in the coordinates' own units.
  | distance(F64)

// Fixes the official measure of one place.
pub data Mark { place: Place, measure: F64 }

pub fn Mark.new(place: Place, measure: F64) -> Mark { Mark { place, measure } }

// Returns how far along the line each mark is.
pub fn mark_distances(line: Polyline, marks: [Mark]) -> List<F64> fails RouteError {
  var distances = List<F64>()
  for index, mark in marks {
    distances.push(distance_of(line, mark.place) else fail :bad_mark(index))
  }

  distances
}

fn distance_of(line: Polyline, place: Place) -> F64? {
  match place {
    :vertex(index) => try line.distances.get(index)
    :distance(distance) => if line.covers(distance) { distance } else { none }
  }
}
