// A corner's measure is worked out as a user would, so it differs from the route's own by rounding.
import linref { Fix, Mark, Point, Route }
import ./samples { points }

// Goes around a lap several times, and ends where it began.
fn laps_of(lap: [Point], count: Int) -> List<Point> {
  List.filled_by(count * lap.size + 1, index => lap[index % lap.size])
}

// Splits each side of a shape into equal steps.
fn in_steps(corners: [Point], steps: Int) -> List<Point> {
  List.filled_by(corners.size * steps, index => {
    (from, to) = (corners[index / steps], corners[(index / steps + 1) % corners.size])
    step = F64(index % steps)
    Point(
      from.x + (to.x - from.x) * step / F64(steps),
      from.y + (to.y - from.y) * step / F64(steps),
    )
  })
}

fn measured(vertices: [Point], first: F64, last: F64) -> Route {
  Route(vertices, [Mark(:vertex(0), first), Mark(:vertex(vertices.size - 1), last)])
}

fn is_at(point: Point, x: F64, y: F64) -> Bool { point.distance_to(Point(x, y)) < 1e-9 }

fn passes(route: Route, point: Point) -> List<F64> {
  route.locate(point).map(at => at.measure.round_to(9))
}

fn expect_followed(route: Route, series: [Point], times: [F64], expected: [F64]) {
  expect route.locate_series(series).map(at => at.measure.round_to(9)) == expected
  fixes = List.filled_by(series.size, index => Fix(series[index], times[index]))
  placements = route.locate_trip(fixes, 20.0, 50.0).placements
  expect placements.filter_map(at => at?.measure).map(measure => measure.round_to(9)) == expected
}

test "with kilometer posts, an offset at a turn goes by the leg that leaves it" {
  route = measured(points([(0, 0), (100, 0), (0, 0)]), 16.1, 16.3)
  expect is_at(route.point_at(16.2, 5.0), 100.0, -5.0)
  expect is_at(route.section(16.2, 16.3).point_at(16.2, 5.0), 100.0, -5.0)
  expect is_at(route.section(16.1, 16.2).point_at(16.2, 5.0), 100.0, 5.0)
  expect is_at(route.point_at(16.199999, 5.0), 99.999, 5.0)
  expect is_at(route.point_at(16.200001, 5.0), 99.999, -5.0)
}

test "with kilometer posts, a section that starts at a corner keeps its first pass" {
  track = laps_of(points([(0, 0), (100, 0), (100, 100), (0, 100)]), 3)
  section = measured(track, 1000.3, 1001.5).section(1000.7, 1001.5)
  series = points([(-3, -4), (30, 0), (100, 20)])
  expect passes(section, series[0]) == [1000.7, 1001.1, 1001.5]
  expect_followed(section, series, [0.0, 10.0, 40.0], [1000.7, 1000.73, 1000.82])
}

test "with many vertices, a section that starts at a corner keeps its first pass" {
  lap = in_steps(points([(0, 0), (100, 100), (0, 200), (-100, 100)]), 100)
  section = measured(laps_of(lap, 10), 0.0, 10.0).section(7.0, 10.0)
  series = points([(0, -5), (50, 50), (50, 150)])
  expect passes(section, series[0]) == [7.0, 8.0, 9.0, 10.0]
  expect_followed(section, series, [0.0, 10.0, 30.0], [7.0, 7.125, 7.375])
}

test "with many vertices, an offset at a turn goes by the leg that leaves it" {
  route = Route(laps_of(in_steps(points([(0, 0), (10_000, 10_000)]), 1000), 1))
  side = 5.0 / F64(2.0).sqrt()
  expect is_at(route.point_at(route.length() / 2.0, 5.0), 10_000.0 + side, 10_000.0 - side)
}
