// Points at and beside the place where a path turns straight back, or turns a corner.
import linref { Fix, Mark, Placement, Point, Route, Start }
import random
import ./samples { out_and_back }

// A road that ends at `end`, after a last step that may be very short.
type Approach { end: Point, heading: Point, step: F64 }

fn any_approach(edit rng: random.Rng) -> Approach {
  angle = 7.0 * rng.float()
  Approach {
    end: if rng.chance(0.5) { Point(310.0, 930.0) } else { Point(512_345.6, 5_412_345.7) },
    heading: Point(angle.cos(), angle.sin()),
    step: F64(10.0).pow(2.0 - 4.0 * rng.float()),
  }
}

fn Approach.point(self, ahead: F64, left: F64) -> Point {
  Point(
    @end.x + ahead * @heading.x - left * @heading.y,
    @end.y + ahead * @heading.y + left * @heading.x,
  )
}

// Goes on from the end to `next`, 1,000 away. There may be a mark at the turn, or a hair from it.
fn Approach.route(self, edit rng: random.Rng, next: Point) -> Route {
  vertices = [@point(-1000.0, 0.0), @point(-@step, 0.0), @end, next]
  first = [0.0, 16.1, 1000.3][rng.below(3)]
  (start, end) = (Mark(:vertex(0), first), Mark(:vertex(3), first + 2.0))
  hair = rng.normal() * F64(10.0).powi(-rng.between(8, 12))
  match rng.below(4) {
    0 => Route(vertices)
    1 => Route(vertices, [start, end])
    2 => Route(vertices, [start, Mark(:vertex(2), first + 1.0), end])
    else => Route(vertices, [start, Mark(:distance(1000.0 + hair), first + 1.0), end])
  }
}

// Returns where each call puts a point.
fn placements(route: Route, point: Point) -> List<Placement> {
  trip = route.locate_trip([Fix(point, 0.0), Fix(point, 9.0)], 20.0, 1e5)
  route.locate(point) + route.locate_series([point, point]) + trip.placements.filter_map(at => at)
}

fn any_offset(edit rng: random.Rng) -> F64 {
  F64(10.0).pow(4.0 * rng.float()).copysign(rng.normal())
}

test "at a turn or however near it, a placement's measure and offset lead back to its point" (
  seed: u32,
) {
  var rng = random.new(seed)
  road = any_approach(edit rng)
  route = road.route(edit rng, road.point(-1000.0, 0.0))
  for _ in 0..20 {
    short = rng.float() * F64(10.0).powi(-rng.between(4, 14))
    point = road.point(-short, any_offset(edit rng))
    start = Start { measure: route.measure_at(1000.0 - short), time: 0.0 }
    held = route.locate_trip([Fix(point, 0.0)], 20.0, 1e5, start).placements.filter_map(at => at)
    for at in placements(route, point) + held {
      expect route.point_at(at.measure, at.offset).distance_to(point) < 0.01
    }
  }
}

test "a point that's abreast of a turn goes by the leg that leaves it" (seed: u32) {
  var rng = random.new(seed)
  road = any_approach(edit rng)
  vertices = [road.point(-1000.0, 0.0), road.point(-road.step, 0.0), road.end]
  marks = [Mark(:vertex(0), 1000.3), Mark(:vertex(each(2, 3)), 1001.3)]
  route = Route(vertices + [vertices[0]], marks[..each(0, 2)])
  left = any_offset(edit rng)
  for at in placements(route, road.point(0.0, left)) { expect at.offset.is_near(-left, 1e-6) }
}

test "outside a corner or however near it, the offset is as large as the gap" (seed: u32) {
  var rng = random.new(seed)
  road = any_approach(edit rng)
  route = road.route(edit rng, road.point(0.0, 1000.0))
  for _ in 0..20 {
    short = rng.float() * F64(10.0).powi(-rng.between(4, 14))
    right = any_offset(edit rng).abs()
    for at in placements(route, road.point(-short, -right)) {
      expect at.offset.is_near(-right, 1e-6)
    }
  }
}

test "a mark that's at the very edge of rounding from a turn gives one side both ways" {
  road = Approach {
    end: Point(310.0, 930.0),
    heading: Point(0.8919501618589019, 0.45213372884565783),
    step: 0.20914017780256614,
  }

  far = road.point(-1000.0, 0.0)
  marks = [Mark(:vertex(0), 0.0), Mark(:distance(999.999999999993), 1.0), Mark(:vertex(3), 2.0)]
  route = Route([far, road.point(-road.step, 0.0), road.end, far], marks)
  point = Point(383.6361944412292, 784.7336521027679)
  for at in placements(route, point) {
    expect route.point_at(at.measure, at.offset).distance_to(point) < 1e-9
  }
}

test "a fix isn't taken to a turn faster than the top speed, however far off it is" {
  route = Route([Point(0.0, 0.0), Point(1000.0, 0.0), Point(0.0, 0.0)])
  far = Fix(Point(1000.0, 1e20), 1.0)
  known = route.locate_trip([far], 20.0, 1e100, Start { measure: 0.0, time: 0.0 })
  expect known.placements[0] is some(at) and at.distance <= 20.0

  trip = route.locate_trip([Fix(Point(-1e20, 0.0), 0.0), far], 20.0, 1e100)
  expect trip.placements is [some(first), some(last)] and last.distance - first.distance <= 20.0
}

test "a point that's beyond a turn has one pass, with the sideways part of its gap" {
  y = each(3.0, -3.0)
  found = Route(out_and_back()).locate(Point(14.0, y))
  expect found.map(at => (at.measure, at.offset, at.gap)) == [(10.0, -y, 5.0)]
}
