// The ways to read an answer that the tests share.
import linref { Fix, Placement, Point, Route }

// Returns each pass's measure and offset.
pub fn passes(vertices: [Point], x: F64, y: F64, tolerance: F64 = 0.0) -> List<(F64, F64)> {
  Route(vertices).locate(Point(x, y), tolerance).map(pass => (pass.measure, pass.offset))
}

// Returns where each call puts a point.
pub fn placements(route: Route, point: Point) -> List<Placement> {
  trip = route.locate_trip([Fix(point, 0.0), Fix(point, 9.0)], 20.0, 1e5)
  route.locate(point) + route.locate_series([point, point]) + trip.placements.filter_map(at => at)
}
