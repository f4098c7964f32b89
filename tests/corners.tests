// Offsets at a corner, and sections that are cut at one. A corner's measure is worked out as a user
// would, so it differs from the route's own by rounding. turns.tests has the corners where a path
// turns straight back.
import linref { Fix, Mark, Point, Route, Start }
import random
import ./checks { passes, placements }
import ./samples {
  any_approach, any_offset, elbow, in_steps, laps_of, measured, one_by_one, points, surveyed,
  three_laps,
}

test "an offset at a corner follows the segment that leaves it, and at the end the last one" {
  route = Route(elbow())
  expect route.point_at(10.0, -1.0) == Point(11.0, 0.0)
  expect route.point_at(20.0, -1.0) == Point(11.0, 10.0)
}

test "outside a corner, the offset is the distance from it" {
  expect passes(elbow(), 13.0, -4.0) == [(10.0, -5.0)]
  expect passes(elbow(), 10.0, -4.0) == [(10.0, -4.0)]
  expect passes(elbow(), 13.0, 0.0) == [(10.0, -3.0)]
}

test "outside a corner whose vertex all but repeats, the offset is still the distance from it" {
  route = Route([
    Point(500_000.0, 5_000_000.0),
    Point(500_100.0, 5_000_000.0),
    Point(500_100.000_000_02, 5_000_000.000_000_02),
    Point(500_100.0, 5_000_100.0),
  ])

  expect route.locate(Point(500_104.0, 4_999_997.0))[0].offset.is_near(-5.0, 1e-6)
}

test "outside a hairpin, the side is the same all the way around" {
  y = each(-3.0, 3.0)
  expect passes(points([(0, 0), (10, 0), (0, 1)]), 14.0, y) == [(10.0, -5.0)]
  expect passes(points([(0, 0), (10, 0), (0, -1)]), 14.0, y) == [(10.0, 5.0)]
}

test "outside a corner or however near it, the offset is as large as the gap" (seed: u32) {
  var rng = random.new(seed)
  road = any_approach(edit rng)
  route = road.route(edit rng, road.point(0.0, 1000.0))
  for _ in 0..20 {
    short = rng.float() * F64(10.0).powi(-rng.between(4, 14))
    right = any_offset(edit rng).abs()
    for at in placements(route, road.point(-short, -right)) {
      expect at.offset.is_near(-right, 1e-6)
    }
  }
}

fn toward(from: Point, angle: F64, length: F64) -> Point {
  Point(from.x + length * angle.cos(), from.y + length * angle.sin())
}

test "a step of any size in a corner leaves the offset as large as the gap" (seed: u32) {
  var rng = random.new(seed)
  corner = if rng.chance(0.5) { Point(1.0, 2.0) } else { Point(512_345.678, 5_412_345.678) }
  step = F64(10.0).pow(-15.0 + 12.0 * rng.float())

  // None of the three legs runs straight back along another, since that leaves no side to be on.
  entering = 7.0 * rng.float()
  across = entering + 5.6 * (rng.float() - 0.5)
  leaving = (entering + across) / 2.0 + 2.8 * (rng.float() - 0.5)
  beside = toward(corner, across, step)
  route = Route([toward(corner, entering, -100.0), corner, beside, toward(beside, leaving, 100.0)])
  for _ in 0..20 {
    for pass in route.locate(toward(corner, 7.0 * rng.float(), 10.0 * rng.float())) {
      expect pass.offset.abs().is_near(pass.gap, 1e-6)
    }
  }
}

fn pass_measures(route: Route, point: Point) -> List<F64> {
  route.locate(point).map(at => at.measure.round_to(9))
}

fn expect_followed(route: Route, series: [Point], times: [F64], expected: [F64]) {
  expect route.locate_series(series).map(at => at.measure.round_to(9)) == expected
  fixes = List.filled_by(series.size, index => Fix(series[index], times[index]))
  placements = route.locate_trip(fixes, 20.0, 50.0).placements
  expect placements.filter_map(at => at?.measure).map(measure => measure.round_to(9)) == expected
}

test "with kilometer posts, a section that starts at a corner keeps its first pass" {
  section = measured(three_laps(), 1000.3, 1001.5).section(1000.7, 1001.5)
  series = points([(-3, -4), (30, 0), (100, 20)])
  expect pass_measures(section, series[0]) == [1000.7, 1001.1, 1001.5]
  expect_followed(section, series, [0.0, 10.0, 40.0], [1000.7, 1000.73, 1000.82])
}

test "with many vertices, a section that starts at a corner keeps its first pass" {
  lap = in_steps(points([(0, 0), (100, 100), (0, 200), (-100, 100)]), 100)
  section = measured(laps_of(lap, 10), 0.0, 10.0).section(7.0, 10.0)
  series = points([(0, -5), (50, 50), (50, 150)])
  expect pass_measures(section, series[0]) == [7.0, 8.0, 9.0, 10.0]
  expect_followed(section, series, [0.0, 10.0, 30.0], [7.0, 7.125, 7.375])
}

// Each lap starts at a corner, and takes the measure up by `per_lap`.
type Track { route: Route, laps: Int, lap: List<Point>, first: F64, per_lap: F64 }

fn any_track(edit rng: random.Rng) -> Track {
  // Each shape is sharp at (0, 0), and lies to the north-east of it.
  far = Point(F64(rng.between(50, 99)), F64(rng.between(1, 30)))
  shape = [Point(0.0, 0.0), far, Point(F64(rng.between(1, 30)), 77.7)][..rng.between(2, 3)]
  plain = in_steps(shape, [1, 1, 7, 300][rng.below(4)])
  lap = if rng.chance(0.7) { plain } else { plain.map(surveyed) }
  laps = rng.between(3, 12)
  vertices = laps_of(lap, laps)
  length = Route(laps_of(lap, 1)).length()
  (first, per_lap) =
    (F64(rng.between(-99, 999)) * [0.1, 10.1][rng.below(2)], 0.1 * F64(rng.between(1, 40)))
  marked = rng.below(laps)
  at_lap = List.filled_by(laps + 1, index => (first + per_lap * F64(index)).round_to(9))
  marks: List<Mark> = match rng.below(5) {
    0 => return Track { route: Route(vertices), laps, lap, first: 0.0, per_lap: length }
    1 => {
      route = Route(vertices, [Mark(:vertex(marked * lap.size), first + length * F64(marked))])
      return Track { route, laps, lap, first, per_lap: length }
    }
    2 => [0, laps].map(index => Mark(:vertex(index * lap.size), at_lap[index]))
    3 => [marked, marked + 1].map(index => Mark(:vertex(index * lap.size), at_lap[index]))
    else => List.filled_by(laps, index => Mark(:distance(length * F64(index)), at_lap[index]))
  }

  Track { route: Route(vertices, marks), laps, lap, first, per_lap }
}

// Returns the measure after so many laps, give or take its last digit.
fn Track.measure(self, edit rng: random.Rng, laps: Int) -> F64 {
  measure = @first + @per_lap * F64(laps)
  [measure, measure.nextafter(-1e9), measure.nextafter(1e9)][rng.below(3)]
}

// Returns the point that's 5 to the left of `from`, when facing `to`.
fn left_of(from: Point, to: Point) -> Point {
  scale = 5.0 / from.distance_to(to)
  Point(from.x - (to.y - from.y) * scale, from.y + (to.x - from.x) * scale)
}

test "a corner's measure goes by the leg that leaves, and one that's really short doesn't" (
  seed: u32,
) {
  var rng = random.new(seed)
  track = any_track(edit rng)
  (route, corner) = (track.route, track.lap[0])
  leaving = left_of(corner, track.lap[1])
  opposite = left_of(corner, track.lap[track.lap.size - 1])
  arriving = Point(2.0 * corner.x - opposite.x, 2.0 * corner.y - opposite.y)
  for laps in 1..track.laps {
    measure = track.measure(edit rng, laps)
    expect route.point_at(measure, 5.0).distance_to(leaving) < 1e-6
    after = route.section(measure, route.end_measure())
    before = route.section(route.start_measure(), measure)
    expect after.point_at(measure, 5.0).distance_to(leaving) < 1e-6
    expect before.point_at(measure, 5.0).distance_to(arriving) < 1e-6

    hair = 1e-5 * track.per_lap * F64(track.laps) / route.length()
    for (near, side) in [(measure - hair, arriving), (measure + hair, leaving)] {
      expect route.point_at(near, 5.0).distance_to(side).is_near(1e-5, 1e-6)
    }
  }
}

test "a section from corner to corner has a pass at each end, and a wait stays on the first" (
  seed: u32,
) {
  var rng = random.new(seed)
  track = any_track(edit rng)
  (first, last) = (rng.between(1, track.laps - 2), track.laps - 1)
  var route = copy track.route
  if rng.chance(0.3) {
    route = route.section(track.measure(edit rng, first), route.end_measure())
  }

  from = max(track.measure(edit rng, first), route.start_measure())
  section = route.section(from, track.measure(edit rng, last))

  // The point is behind the first leg and beyond the last, so any error in either end shows.
  corner = track.lap[0]
  (a, b) = (track.lap[1], track.lap[track.lap.size - 1])
  scale = 2.0 / corner.distance_to(a)
  point = Point(
    corner.x + scale * (2.0 * corner.x - a.x - b.x),
    corner.y + scale * (2.0 * corner.y - a.y - b.y),
  )
  found = section.locate(point)
  expect found.size == last - first + 1
  expect found.all(at => at.point.distance_to(corner) < 1e-6)

  wait = List.filled(30, point)
  expect section.locate_series(wait).all(at => at.distance < 1e-6)
  fixes = one_by_one(wait, interval: 100.0, first: 100.0)
  expect section.locate_trip(fixes, 20.0, 50.0).placements.all(at => (at?.distance else 1.0) < 1e-6)

  // So does a wait at a known start.
  trip = route.locate_trip(fixes, 20.0, 50.0, Start { measure: from, time: 0.0 })
  expect trip.placements.all(placed => placed is some(at) and at.measure.is_near(from, 1e-6))
}

test "a mark beside a corner keeps its place, and no measure is carried past it" {
  beside = each(100.0 - 2e-10, 100.0 + 2e-10)
  marks = [Mark(:vertex(0), 1000.1), Mark(:distance(beside), 1000.2)]
  route = Route(points([(0, 0), (100, 0), (100, 100)]), marks)
  expect route.locate(route.point_at(1000.2)).any(at => at.measure == 1000.2)
  expect route.distance_at(1000.1999999999999) <= beside <= route.distance_at(1000.2000000000002)
}
