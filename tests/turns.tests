// Measures and points at and beside a turn, where a path goes straight back the way that it came.
import linref { Fix, Mark, Point, Route, Start }
import random
import ./checks { placements }
import ./samples {
  Approach, any_approach, any_offset, in_steps, laps_of, measured, out_and_back, points, surveyed,
}

fn is_at(point: Point, x: F64, y: F64) -> Bool { point.distance_to(Point(x, y)) < 1e-9 }

test "with kilometer posts, an offset at a turn goes by the leg that leaves it" {
  route = measured(points([(0, 0), (100, 0), (0, 0)]), 16.1, 16.3)
  expect is_at(route.point_at(16.2, 5.0), 100.0, -5.0)
  expect is_at(route.section(16.2, 16.3).point_at(16.2, 5.0), 100.0, -5.0)
  expect is_at(route.section(16.1, 16.2).point_at(16.2, 5.0), 100.0, 5.0)
  expect is_at(route.point_at(16.199999, 5.0), 99.999, 5.0)
  expect is_at(route.point_at(16.200001, 5.0), 99.999, -5.0)
}

test "with many vertices, an offset at a turn goes by the leg that leaves it" {
  route = Route(laps_of(in_steps(points([(0, 0), (10_000, 10_000)]), 1000), 1))
  side = 5.0 / F64(2.0).sqrt()
  expect is_at(route.point_at(route.length() / 2.0, 5.0), 10_000.0 + side, 10_000.0 - side)
}

test "a turn's measure goes by the leg that leaves, even if the last step is too short to measure" {
  vertices = [Point(0.0, 0.0), Point(100.0 - 1e-11, 0.0), Point(100.0, 0.0), Point(0.0, 0.0)]
  route = measured(vertices, 1000.1, 1000.3)
  measure = each(1000.1999999999999, 1000.2, 1000.2000000000002)
  expect is_at(route.point_at(measure, 5.0), 100.0, -5.0)
}

test "a point that's beyond a turn has one pass, with the sideways part of its gap" {
  y = each(3.0, -3.0)
  found = Route(out_and_back()).locate(Point(14.0, y))
  expect found.map(at => (at.measure, at.offset, at.gap)) == [(10.0, -y, 5.0)]
}

test "where the path turns straight back, the offset follows the segment that leaves" {
  route = Route(out_and_back().map(surveyed))
  for y in 1..50 {
    expect route.locate(surveyed(Point(10.0, F64(y)))).map(pass => pass.offset < 0.0) == [true]
  }
}

test "after a short step, a point that's abreast of a turn goes by the leg that leaves" {
  vertices = [Point(0.0, 0.0), Point(309.9, 929.7), Point(310.0, 930.0), Point(0.0, 0.0)]
  route = Route(vertices, [Mark(:vertex(0), 0.0), Mark(:vertex(2), 1.0), Mark(:vertex(3), 2.0)])
  point = Point(250.0, 950.0)
  found = route.locate(point)
  expect found.map(at => (at.measure, at.offset.round_to(2))) == [(1.0, -63.25)]
  expect route.point_at(found[0].measure, found[0].offset).distance_to(point) < 1e-9
}

test "passes just either side of a turn are still two" {
  route = Route(out_and_back().map(surveyed))
  expect route.locate(surveyed(Point(9.99999, 1.0))).size == 2

  hairpin = Route(points([(0, 0), (10, 0), (0, 3)]).map(surveyed))
  expect hairpin.locate(surveyed(Point(9.99999, 1.0)), 1.0).size == 2
}

test "at a turn or however near it, a placement's measure and offset lead back to its point" (
  seed: u32,
) {
  var rng = random.new(seed)
  road = any_approach(edit rng)
  route = road.route(edit rng, road.point(-1000.0, 0.0))
  for _ in 0..20 {
    short = rng.float() * F64(10.0).powi(-rng.between(4, 14))
    point = road.point(-short, any_offset(edit rng))
    start = Start { measure: route.measure_at(1000.0 - short), time: 0.0 }
    held = route.locate_trip([Fix(point, 0.0)], 20.0, 1e5, start).placements.filter_map(at => at)
    for at in placements(route, point) + held {
      expect route.point_at(at.measure, at.offset).distance_to(point) < 0.01
    }
  }
}

test "a point that's abreast of a turn goes by the leg that leaves it" (seed: u32) {
  var rng = random.new(seed)
  road = any_approach(edit rng)
  vertices = [road.point(-1000.0, 0.0), road.point(-road.step, 0.0), road.end]
  marks = [Mark(:vertex(0), 1000.3), Mark(:vertex(each(2, 3)), 1001.3)]
  route = Route(vertices + [vertices[0]], marks[..each(0, 2)])
  left = any_offset(edit rng)
  for at in placements(route, road.point(0.0, left)) { expect at.offset.is_near(-left, 1e-6) }
}

test "a mark that's at the very edge of rounding from a turn gives one side both ways" {
  road = Approach {
    end: Point(310.0, 930.0),
    heading: Point(0.8919501618589019, 0.45213372884565783),
    step: 0.20914017780256614,
  }

  far = road.point(-1000.0, 0.0)
  marks = [Mark(:vertex(0), 0.0), Mark(:distance(999.999999999993), 1.0), Mark(:vertex(3), 2.0)]
  route = Route([far, road.point(-road.step, 0.0), road.end, far], marks)
  point = Point(383.6361944412292, 784.7336521027679)
  for at in placements(route, point) {
    expect route.point_at(at.measure, at.offset).distance_to(point) < 1e-9
  }
}

test "a fix isn't taken to a turn faster than the top speed, however far off it is" {
  route = Route([Point(0.0, 0.0), Point(1000.0, 0.0), Point(0.0, 0.0)])
  far = Fix(Point(1000.0, 1e20), 1.0)
  known = route.locate_trip([far], 20.0, 1e100, Start { measure: 0.0, time: 0.0 })
  expect known.placements[0] is some(at) and at.distance <= 20.0

  trip = route.locate_trip([Fix(Point(-1e20, 0.0), 0.0), far], 20.0, 1e100)
  expect trip.placements is [some(first), some(last)] and last.distance - first.distance <= 20.0
}
