import linref { Mark, Point, Route }
import random
import ./samples { elbow, grid_walk, points, random_marks, square, surveyed }

test "a slice has its two ends and the vertices between them" {
  route = Route(elbow())
  expect route.slice(2.0, 7.0) == points([(2, 0), (7, 0)])
  expect route.slice(2.0, 13.0) == points([(2, 0), (10, 0), (10, 3)])
  expect route.slice(0.0, 20.0) == elbow()
}

test "a slice from the middle has no other vertices" {
  route = Route(square())
  expect route.slice(12.0, 33.0) == points([(10, 2), (10, 10), (0, 10), (0, 7)])
  expect route.slice(10.0, 30.0) == points([(10, 0), (10, 10), (0, 10)])
}

test "a cut at a vertex doesn't repeat it" {
  route = Route(elbow())
  expect route.slice(0.0, 10.0) == points([(0, 0), (10, 0)])
  expect route.slice(10.0, 20.0) == points([(10, 0), (10, 10)])
}

test "a slice goes by official measures" {
  route = Route(elbow(), [Mark(:vertex(0), 5.0), Mark(:vertex(2), 7.0)])
  expect route.slice(5.5, 6.5) == points([(5, 0), (10, 0), (10, 5)])
}

test "a slice of no length is one point twice" {
  route = Route(elbow())
  measure = each(0.0, 3.0, 10.0, 20.0)
  expect route.slice(measure, measure) == [route.point_at(measure), route.point_at(measure)]
}

test "vertices that repeat, or are too close for measures to tell apart, are kept" {
  vertices = [
    Point(0.0, 0.0),
    Point(0.0, 0.0),
    Point(10.0, 0.0),
    Point(10.0, 1e-30),
    Point(20.0, 0.0),
    Point(20.0, 1e-30),
  ]

  route = Route(vertices)
  expect route.slice(0.0, 10.0) == vertices[..3]
  expect route.slice(10.0, 20.0) == vertices[2..]
}

test "a slice that's backward or off the path is refused" {
  route = Route(elbow())
  expect route.slice(7.0, 2.0) fails :backward
  expect route.slice(-1.0, 2.0) fails :off_path(_)
  expect route.slice(2.0, each(21.0, F64.nan())) fails :off_path(_)
}

test "adjoining slices join into the original vertices and the cuts" (seed: u32) {
  var rng = random.new(seed)
  walk = grid_walk(edit rng, 12)
  vertices = if rng.chance(0.5) { walk } else { walk.map(surveyed) }
  route = Route(vertices, random_marks(edit rng, vertices))

  // Cut at some of the vertices, and in the middle of some of the segments.
  var cuts: List<F64> = [route.start_measure()], expected: List<Point> = [vertices[0]]
  var distance = 0.0
  for index in 1..vertices.size {
    length = vertices[index - 1].distance_to(vertices[index])
    if length > 0.0 and rng.chance(0.4) {
      cuts.push(route.measure_at(distance + length / 3.0))
      expected.push(route.point_at(cuts[cuts.size - 1]))
    }

    distance += length
    expected.push(vertices[index])
    if rng.chance(0.4) { cuts.push_unique(route.measure_at(distance)) }
  }

  cuts.push_unique(route.end_measure())
  var joined: List<Point> = [vertices[0]]
  for index in 1..cuts.size {
    stretch = route.slice(cuts[index - 1], cuts[index])
    expect stretch.first() == joined.last()
    joined.extend(stretch[1..])
  }

  expect joined == expected
}
