// Making a route from its vertices. marks.tests has what its marks can be refused for.
import linref { Point, Route }
import ./samples { points }

test "a path needs some length" {
  expect Route([]) fails :no_length
  expect Route(points([(1, 2)])) fails :no_length
  expect Route(points([(1, 2), (1, 2)])) fails :no_length
}

test "an unusable vertex is named" {
  bad = each(F64.nan(), F64.infinity(), -1e101)
  expect Route([Point(0.0, 0.0), each(Point(bad, 1.0), Point(1.0, bad))]) fails :bad_vertex(1)
}
