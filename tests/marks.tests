import linref { Mark, Point, Route }
import random
import ./samples {
  coarse_clusters, elbow, grid_walk, out_and_back, points, random_marks, square, surveyed,
}

test "measures run evenly between marks" {
  marks = [Mark(:vertex(0), 100.0), Mark(:distance(5.0), 110.0), Mark(:vertex(2), 113.0)]
  route = Route(elbow(), marks)
  expect route.start_measure() == 100.0 and route.end_measure() == 113.0
  expect route.measure_at(1.0) == 102.0
  expect route.distance_at(112.0) == 15.0
  expect route.point_at(111.0) == Point(10.0, 0.0)
  expect route.point_at(104.0, 3.0) == Point(2.0, 3.0)
}

test "one mark shifts the measures" {
  route = Route(elbow(), [Mark(:vertex(1), 4.0)])
  expect route.start_measure() == -6.0 and route.end_measure() == 14.0
  expect route.point_at(0.0) == Point(6.0, 0.0)
}

test "beyond the marks, measures keep the nearest rate" {
  marks = [Mark(:distance(4.0), 50.0), Mark(:distance(8.0), 52.0), Mark(:distance(10.0), 58.0)]
  route = Route(elbow(), marks)
  expect route.start_measure() == 48.0 and route.end_measure() == 88.0
  expect route.point_at(49.0) == Point(2.0, 0.0)
  expect route.point_at(73.0) == Point(10.0, 5.0)
  expect route.point_at(each(47.9, 88.1, 10.0)) fails :off_path(_)
  expect route.measure_at(each(-0.1, 20.1, F64.nan())) fails :off_path(_)
}

test "a mark has to be ahead of the one before it, in both place and measure" {
  second = each(
    Mark(:vertex(2), 4.0),
    Mark(:vertex(2), 5.0),
    Mark(:vertex(0), 6.0),
    Mark(:vertex(0), 4.0),
    Mark(:point(Point(9.0, -1.0)), 6.0),
    Mark(:distance(10.0), 6.0),
    Mark(:distance(10.000000000000002), 6.0),
  )

  expect Route(elbow(), [Mark(:vertex(1), 5.0), second]) fails :mark_out_of_order(1)
}

test "marks are accepted as soon as they're more than rounding apart" {
  // Rounding is taken as 4e-15 of the length, which is 20, and marks need eight times that.
  marks = [Mark(:distance(5.0), 1.0), Mark(:distance(5.0 + 6.4e-13), F64(1.0).nextafter(2.0))]
  route = Route(elbow(), marks)
  expect route.distance_at(marks[1].measure) == 5.0 + 6.4e-13
}

test "a repeated vertex can't have two measures" {
  vertices = points([(0, 0), (5, 0), (5, 0), (9, 0)])
  expect Route(vertices, [Mark(:vertex(1), 1.0), Mark(:vertex(2), 2.0)]) fails :mark_out_of_order(1)
}

test "a mark that's off the path or has no usable measure is named" {
  second = each(
    Mark(:vertex(3), 9.0),
    Mark(:vertex(-1), 9.0),
    Mark(:distance(20.5), 9.0),
    Mark(:distance(F64.nan()), 9.0),
    Mark(:point(Point(F64.nan(), 0.0)), 9.0),
    Mark(:vertex(1), F64.nan()),
    Mark(:vertex(1), F64.infinity()),
  )

  expect Route(elbow(), [Mark(:vertex(0), 0.0), second]) fails :bad_mark(1)
}

test "a mark at the plain sum of many steps can be off the path, but one at the last vertex isn't" {
  vertices = List.filled_by(10_001, index => Point(0.1 * F64(index % 2), 0.0))
  expect Route(vertices).length().is_near(1000.0, 4e-12)
  first = Mark(:vertex(0), 0.0)
  expect (Route(vertices, [first, Mark(:distance(1000.0000000001588), 1.0)]) fails e)
    and "{e}" == "mark 1 needs a place on the path and a usable measure"
  expect Route(vertices, [first, Mark(:vertex(10_000), 1.0)]).end_measure() == 1.0
}

test "an end that's beyond the marks can be a hair short of its round measure, which is refused" {
  vertices = points([(0, 0), (100, 0), (200, 0), (300, 0)])
  route = Route(vertices, [Mark(:vertex(1), 10.1), Mark(:vertex(2), 10.2)])
  expect route.end_measure() == 10.299999999999999
  expect route.point_at(route.end_measure()) == Point(300.0, 0.0)
  expect (route.point_at(10.3) fails e)
    and "{e}" == "10.3 isn't between the path's start and its end"
}

test "a measure so large that the whole path would share it is refused" {
  expect Route(elbow(), [Mark(:vertex(0), 1e30)]) fails :bad_mark(0)
}

test "each mark's distance and measure convert exactly, and never fall nearby" (seed: u32) {
  var rng = random.new(seed)
  vertices = grid_walk(edit rng, 8).map(surveyed)
  marks = random_marks(edit rng, vertices)
  route = Route(vertices, marks)
  for mark in marks {
    :distance(distance) = mark.place else panic("random marks are placed by distance")
    expect route.measure_at(distance) == mark.measure
    expect route.distance_at(mark.measure) == distance
    expect route.measure_at(distance.nextafter(0.0)) <= mark.measure
    expect route.measure_at(distance.nextafter(route.length())) >= mark.measure
  }
}

test "a mark's measure leads to the mark, even if a vertex beside it rounds to that measure" {
  beside = each(9.999999999999998, 10.000000000000002)
  expect Route(elbow(), [Mark(:distance(beside), 1000.0)]).distance_at(1000.0) == beside

  (vertices, marks) = coarse_clusters()
  route = Route(vertices, marks)
  expect marks.map(mark => route.distance_at(mark.measure)) == [1.0, 51.0, 99.0]
  expect marks.map(mark => route.point_at(mark.measure)) == points([(1, 0), (51, 0), (99, 0)])
  expect route.slice(route.start_measure(), route.end_measure()) == vertices
}

test "a mark's measure leads to its own vertex, and not to one that repeats it to within rounding" {
  vertices = [Point(0.0, 0.0), Point(10.0, 0.0), Point(10.0, 1e-30), Point(20.0, 0.0)]
  index = each(0..4)
  expect Route(vertices, [Mark(:vertex(index), 3.0)]).point_at(3.0) == vertices[index]
}

test "the ends come back exactly, and other distances nearly" (seed: u32) {
  var rng = random.new(seed)
  vertices = grid_walk(edit rng, 8).map(surveyed)
  route = Route(vertices, random_marks(edit rng, vertices))
  expect route.point_at(route.start_measure()) == vertices.first()
  expect route.point_at(route.end_measure()) == vertices.last()
  distance = route.length() * rng.float()
  expect route.distance_at(route.measure_at(distance)).is_near(distance, 1e-9)
}

fn post(x: F64, y: F64, measure: F64) -> Mark { Mark(:point(Point(x, y)), measure) }

test "a mark beside the path fixes the nearest place" {
  route = Route(elbow(), [post(3.0, -1.0, 0.1), post(12.0, 7.0, 0.3)])
  expect route.point_at(0.1) == Point(3.0, 0.0) and route.point_at(0.3) == Point(10.0, 7.0)
  expect route.locate(Point(12.0, 7.0)).map(pass => (pass.measure, pass.offset)) == [(0.3, -2.0)]
}

test "a mark at a corner's coordinates is at that corner, so an offset goes by the next segment" {
  for x in 1..40 {
    vertices = points([(0, 0), (x, 7), (x, 20)])
    route = Route(vertices, [Mark(:vertex(0), 0.0), post(F64(x), 7.0, 1.0)])
    expect route.point_at(1.0, -2.0).distance_to(Point(F64(x) + 2.0, 7.0)) < 1e-12
  }
}

test "marks at the ends' coordinates are at the ends" {
  vertices = points([(0, 0), (1, 1)])
  route = Route(vertices, [post(0.0, 0.0, 0.0), post(1.0, 1.0, 100.0)])
  expect route.end_measure() == 100.0
  expect route.slice(0.0, 100.0) == vertices
}

test "a vertex is the same place, whether it's named by index or by coordinates" (seed: u32) {
  var rng = random.new(seed)
  eastward = List.filled_by(rng.between(2, 9), x => Point(F64(3 * x), F64(rng.below(9))))
  vertices = if rng.chance(0.5) { eastward } else { eastward.map(surveyed) }
  named = Route(vertices, List.filled_by(vertices.size, index => Mark(:vertex(index), F64(index))))

  // The posts at the ends stand beside the path.
  var posts = copy vertices
  for end in [0, vertices.size - 1] { posts[end] = named.point_at(F64(end), 0.1 * rng.normal()) }
  route =
    Route(vertices, List.filled_by(posts.size, index => Mark(:point(posts[index]), F64(index))))
  expect route.start_measure() == 0.0 and route.end_measure() == named.end_measure()
  for index in 1..vertices.size {
    expect route.slice(F64(index - 1), F64(index)) == vertices[index - 1..=index]
  }

  // With no marks to draw them, located points still land on the vertices.
  plain = Route(vertices)
  expected =
    List.filled_by(vertices.size, index => (named.distance_at(F64(index)), vertices[index]))
  expect posts.flat_map(point => plain.locate(point)).map(at => (at.measure, at.point)) == expected
  expect plain.locate_series(posts).map(at => (at.measure, at.point)) == expected
}

test "the marks' order settles which pass each is on" {
  lap = Route(square(), [post(0.0, 0.0, 0.0), post(0.0, 0.0, 400.0)])
  expect lap.locate(Point(0.0, 0.0)).map(pass => pass.measure) == [0.0, 400.0]

  trip = Route(out_and_back(), [post(10.0, 0.0, 1.0), post(4.0, 1.0, 2.0)])
  expect trip.distance_at(2.0) == 16.0
}

test "a mark that could be on either pass is refused" {
  expect Route(out_and_back(), [post(4.0, 1.0, 2.0)]) fails :ambiguous_mark(0)
  expect Route(out_and_back(), [post(2.0, 0.0, 1.0), post(4.0, 0.0, 2.0)]) fails :ambiguous_mark(1)
}

// Counts the ways to choose one pass for each point, each beyond the one before.
fn orders(route: Route, posts: [Point], after: F64) -> Int fails linref.QueryError {
  first = posts.first() else return 1
  var count = 0
  for pass in route.locate(first) {
    if pass.distance > after + 1e-5 { count += orders(route, posts[1..], pass.distance) }
  }

  count
}

test "marks at points are accepted if they fit in just one way, and then are exact" (seed: u32) {
  var rng = random.new(seed)
  vertices = grid_walk(edit rng, 8).map(surveyed)
  posts =
    List.filled_by(rng.between(1, 3), _ => surveyed(Point(F64(rng.below(5)), F64(rng.below(5)))))
  marks = List.filled_by(posts.size, index => Mark(:point(posts[index]), 0.1 + 0.7 * F64(index)))
  match orders(Route(vertices), posts, -1.0) {
    0 => expect Route(vertices, marks) fails :mark_out_of_order(_)
    1 => for index, mark in marks {
      expect Route(vertices, marks).locate(posts[index]).any(pass => pass.measure == mark.measure)
    }
    else => expect Route(vertices, marks) fails :ambiguous_mark(_)
  }
}
