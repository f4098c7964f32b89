// The paths, points and fixes that the tests share.
import linref { Fix, Mark, Point, Route }
import random

pub fn points(pairs: [(Int, Int)]) -> List<Point> { pairs.map(((x, y)) => Point(F64(x), F64(y))) }

// Runs 10 east, and then turns left to run 10 north.
pub fn elbow() -> List<Point> { points([(0, 0), (10, 0), (10, 10)]) }

// Wanders over a small grid, so that it often repeats a vertex, crosses itself or turns straight
// back.
pub fn grid_walk(edit rng: random.Rng, most_vertices: Int) -> List<Point> {
  var vertices = points([(1, 1), (2, 3)])
  for _ in 0..rng.below(most_vertices - 1) {
    vertices.insert(rng.below(vertices.size + 1), Point(F64(rng.below(5)), F64(rng.below(5))))
  }

  vertices
}

// Turns and stretches a point, and moves it to coordinates like a national grid's, where nearly
// every step of arithmetic rounds.
pub fn surveyed(point: Point) -> Point {
  Point(512_345.678 + 9.1 * point.x - 4.3 * point.y, 5_412_345.678 + 4.3 * point.x + 9.1 * point.y)
}

// How much `surveyed` stretches a length.
pub const surveyed_scale = F64(9.1).hypot(4.3)

// Makes up to four marks with awkward numbers.
pub fn random_marks(edit rng: random.Rng, vertices: [Point]) -> List<Mark> {
  length = Route(vertices).length()
  var marks = List<Mark>(), measure = 100.0 * rng.normal()
  for quarter in 0..4 {
    measure += 0.1 + 30.0 * rng.float()
    distance = length * (F64(quarter) + 0.9 * rng.float()) / 4.0
    if rng.chance(0.6) { marks.push(Mark(:distance(distance), measure)) }
  }

  marks
}

// Runs 10 east, and comes back the same way.
pub fn out_and_back() -> List<Point> { points([(0, 0), (10, 0), (0, 0)]) }

// Goes once around a square with sides of 10, turning left.
pub fn square() -> List<Point> { points([(0, 0), (10, 0), (10, 10), (0, 10), (0, 0)]) }

// Runs 1,000 east.
pub fn road() -> List<Point> { points([(0, 0), (1000, 0)]) }

// Goes around a lap several times, and ends where it began.
pub fn laps_of(lap: [Point], count: Int) -> List<Point> {
  List.filled_by(count * lap.size + 1, index => lap[index % lap.size])
}

// Splits each side of a shape into equal steps.
pub fn in_steps(corners: [Point], steps: Int) -> List<Point> {
  List.filled_by(corners.size * steps, index => {
    (from, to) = (corners[index / steps], corners[(index / steps + 1) % corners.size])
    step = F64(index % steps)
    Point(
      from.x + (to.x - from.x) * step / F64(steps),
      from.y + (to.y - from.y) * step / F64(steps),
    )
  })
}

// Makes a route with a mark at each end.
pub fn measured(vertices: [Point], first: F64, last: F64) -> Route {
  Route(vertices, [Mark(:vertex(0), first), Mark(:vertex(vertices.size - 1), last)])
}

// Goes three times around a square with sides of 100, turning left.
pub fn three_laps() -> List<Point> { laps_of(points([(0, 0), (100, 0), (100, 100), (0, 100)]), 3) }

// Returns a path whose vertices are in three clusters, and a mark in the middle of each. Measures
// this large only come in eighths, so the whole of each cluster shares one.
pub fn coarse_clusters() -> (List<Point>, List<Mark>) {
  vertices = points([(0, 0), (1, 0), (2, 0), (50, 0), (51, 0), (52, 0), (98, 0), (99, 0), (100, 0)])
  (vertices, [Mark(:vertex(1), 1e15), Mark(:vertex(4), 1e15 + 0.5), Mark(:vertex(7), 1e15 + 1.0)])
}

// Makes a fix from each x, y and time.
pub fn timed(rows: [(Int, Int, Int)]) -> List<Fix> {
  rows.map(((x, y, time)) => Fix(Point(F64(x), F64(y)), F64(time)))
}

// Makes a fix from each point, at even intervals from the time `first`.
pub fn one_by_one(series: [Point], interval: F64 = 1.0, first: F64 = 0.0) -> List<Fix> {
  List.filled_by(series.size, index => Fix(series[index], first + interval * F64(index)))
}

// Wanders for a while, and may then go around the same way again, or back the way that it came.
pub fn trail(edit rng: random.Rng) -> List<Point> {
  var place = Point(0.0, 0.0), heading = 0.0
  wobble = 2.0 * rng.float()
  once = List.filled_by(rng.between(2, 30), _ => {
    heading += wobble * rng.normal()
    step = 0.01 + 3.0 * rng.float().powi(2)
    place = Point(place.x + step * heading.cos(), place.y + step * heading.sin())
    place
  })

  var vertices = copy once
  for _ in 0..rng.below(3) {
    vertices += if rng.chance(0.5) { once } else { once.reversed() }
  }

  vertices
}

// Follows a route by fits and starts. It may park, back up, jump, or report a wild point.
pub fn journey(edit rng: random.Rng, route: Route, size: Int) -> List<Point> {
  scatter = 3.0 * rng.float().powi(3)
  var part = 0.0, speed = 1.0
  List.filled_by(size, _ => {
    if rng.chance(0.1) { speed = [0.0, 0.5, 1.0, 1.0, 3.0, -1.0][rng.below(6)] }
    part = if rng.chance(0.02) { rng.float() } else { (part + speed / F64(size)).clamp(0.0, 1.0) }
    place = route.point_at(part * route.length())
    error = if rng.chance(0.02) { 20.0 } else { scatter }
    Point(place.x + error * rng.normal(), place.y + error * rng.normal())
  })
}

// Returns a route's vertices, some points far beyond its start, and more that follow it. The route
// comes in from the west, so the far points belong at its start, and leave the rest free to go
// anywhere.
pub fn far_start(edit rng: random.Rng) -> (List<Point>, List<Point>, List<Point>) {
  once = trail(edit rng)
  rest = journey(edit rng, Route(once), rng.between(1, 40))
  away = F64(10.0).powi(rng.between(3, 7))
  first = List.filled_by(rng.between(1, 20), _ => Point(-away, 0.1 * away * rng.normal()))
  ([Point(-300.0, 0.0)] + once, first, rest)
}

// Returns two tracks that are 4 apart in map coordinates, and a series that starts with a stray
// (0, 0) and ends just nearer the second track.
pub fn stray_before_two_tracks() -> (List<Point>, List<Point>) {
  tracks = points([(0, 0), (100, 0), (100, 4), (0, 4)])
  vertices = tracks.map(point => Point(500_000.0 + point.x, 5_000_000.0 + point.y))
  (vertices, [Point(0.0, 0.0), Point(500_010.0, 5_000_000.0), Point(500_020.0, 5_000_002.01)])
}

// Goes out and comes back the same way. The way back has a vertex of its own, so it rounds
// differently.
pub fn uneven_round_trip(edit rng: random.Rng) -> List<Point> {
  turn = Point(10.0 + 50.0 * rng.float(), 10.0 + 50.0 * rng.float())
  part = rng.float()
  [Point(0.0, 0.0), turn, Point(part * turn.x, part * turn.y), Point(0.0, 0.0)]
}

// A road that ends at `end`, after a last step that may be very short.
pub data Approach { end: Point, heading: Point, step: F64 }

pub fn any_approach(edit rng: random.Rng) -> Approach {
  angle = 7.0 * rng.float()
  Approach {
    end: if rng.chance(0.5) { Point(310.0, 930.0) } else { Point(512_345.6, 5_412_345.7) },
    heading: Point(angle.cos(), angle.sin()),
    step: F64(10.0).pow(2.0 - 4.0 * rng.float()),
  }
}

pub fn Approach.point(self, ahead: F64, left: F64) -> Point {
  Point(
    @end.x + ahead * @heading.x - left * @heading.y,
    @end.y + ahead * @heading.y + left * @heading.x,
  )
}

// Goes on from the end to `next`, 1,000 away. There may be a mark at the turn, or a hair from it.
pub fn Approach.route(self, edit rng: random.Rng, next: Point) -> Route {
  vertices = [@point(-1000.0, 0.0), @point(-@step, 0.0), @end, next]
  first = [0.0, 16.1, 1000.3][rng.below(3)]
  (start, end) = (Mark(:vertex(0), first), Mark(:vertex(3), first + 2.0))
  hair = rng.normal() * F64(10.0).powi(-rng.between(8, 12))
  match rng.below(4) {
    0 => Route(vertices)
    1 => Route(vertices, [start, end])
    2 => Route(vertices, [start, Mark(:vertex(2), first + 1.0), end])
    else => Route(vertices, [start, Mark(:distance(1000.0 + hair), first + 1.0), end])
  }
}

pub fn any_offset(edit rng: random.Rng) -> F64 {
  F64(10.0).pow(4.0 * rng.float()).copysign(rng.normal())
}
