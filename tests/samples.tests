// Paths that the tests share.
import linref { Fix, Mark, Point, Route }
import random

pub fn points(pairs: [(Int, Int)]) -> List<Point> { pairs.map(((x, y)) => Point(F64(x), F64(y))) }

// Runs 10 east, and then turns left to run 10 north.
pub fn elbow() -> List<Point> { points([(0, 0), (10, 0), (10, 10)]) }

// Wanders over a small grid, so that it often repeats a vertex, crosses itself or turns straight
// back.
pub fn grid_walk(edit rng: random.Rng, most_vertices: Int) -> List<Point> {
  var vertices = points([(1, 1), (2, 3)])
  for _ in 0..rng.below(most_vertices - 1) {
    vertices.insert(rng.below(vertices.size + 1), Point(F64(rng.below(5)), F64(rng.below(5))))
  }

  vertices
}

// Turns and stretches a point, and moves it to coordinates like a national grid's, where nearly
// every step of arithmetic rounds.
pub fn surveyed(point: Point) -> Point {
  Point(512_345.678 + 9.1 * point.x - 4.3 * point.y, 5_412_345.678 + 4.3 * point.x + 9.1 * point.y)
}

// Makes up to four marks with awkward numbers.
pub fn random_marks(edit rng: random.Rng, vertices: [Point]) -> List<Mark> {
  length = Route(vertices).length()
  var marks = List<Mark>(), measure = 100.0 * rng.normal()
  for quarter in 0..4 {
    measure += 0.1 + 30.0 * rng.float()
    distance = length * (F64(quarter) + 0.9 * rng.float()) / 4.0
    if rng.chance(0.6) { marks.push(Mark(:distance(distance), measure)) }
  }

  marks
}

// Runs 10 east, and comes back the same way.
pub fn out_and_back() -> List<Point> { points([(0, 0), (10, 0), (0, 0)]) }

// Goes once around a square with sides of 10, turning left.
pub fn square() -> List<Point> { points([(0, 0), (10, 0), (10, 10), (0, 10), (0, 0)]) }

// Runs 1,000 east.
pub fn road() -> List<Point> { points([(0, 0), (1000, 0)]) }

// Makes a fix from each x, y and time.
pub fn timed(rows: [(Int, Int, Int)]) -> List<Fix> {
  rows.map(((x, y, time)) => Fix(Point(F64(x), F64(y)), F64(time)))
}

// Wanders for a while, and may then go around the same way again, or back the way that it came.
pub fn trail(edit rng: random.Rng) -> List<Point> {
  var place = Point(0.0, 0.0), heading = 0.0
  wobble = 2.0 * rng.float()
  once = List.filled_by(rng.between(2, 30), _ => {
    heading += wobble * rng.normal()
    step = 0.01 + 3.0 * rng.float().powi(2)
    place = Point(place.x + step * heading.cos(), place.y + step * heading.sin())
    place
  })

  var vertices = copy once
  for _ in 0..rng.below(3) {
    vertices += if rng.chance(0.5) { once } else { once.reversed() }
  }

  vertices
}

// Follows a route by fits and starts. It may park, back up, jump, or report a wild point.
pub fn journey(edit rng: random.Rng, route: Route, size: Int) -> List<Point> {
  scatter = 3.0 * rng.float().powi(3)
  var part = 0.0, speed = 1.0
  List.filled_by(size, _ => {
    if rng.chance(0.1) { speed = [0.0, 0.5, 1.0, 1.0, 3.0, -1.0][rng.below(6)] }
    part = if rng.chance(0.02) { rng.float() } else { (part + speed / F64(size)).clamp(0.0, 1.0) }
    place = route.point_at(part * route.length())
    error = if rng.chance(0.02) { 20.0 } else { scatter }
    Point(place.x + error * rng.normal(), place.y + error * rng.normal())
  })
}
