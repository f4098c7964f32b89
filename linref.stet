// Positions along a path: converts between coordinates and measures along a polyline.
//
// Coordinates are flat. An offset is positive to the left of the direction of travel, when x points
// right and y points up.

pub module

import ./errors
import ./plane { is_usable }
import ./polyline { Polyline }

pub type Point = plane.Point
pub type RouteError = errors.RouteError
pub type QueryError = errors.QueryError

// A polyline with a measure at each of its places. It never changes once it's made.
pub type Route { line: Polyline }

// Makes a route through the vertices, which may repeat.
pub fn Route.new(vertices: [Point]) -> Route fails RouteError { Route { line: Polyline(vertices) } }

// Returns the length in the coordinates' own units.
pub fn Route.length(self) -> F64 { @line.length() }

// Returns the point at a measure, moved sideways by the offset. At a corner, sideways is at right
// angles to the segment that leaves it.
pub fn Route.point_at(self, measure: F64, offset: F64 = 0.0) -> Point fails QueryError {
  if not (0.0 <= measure <= @length()) { fail :off_path(measure) }
  if not is_usable(offset) { fail :bad_offset }
  segment = @line.segments[@line.segment_at(measure)]
  segment.shift(segment.point_at(measure), offset)
}
