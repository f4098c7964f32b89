import linref { Point, Route }
import ./samples { elbow, points }

test "a measure is the distance from the start" {
  route = Route(elbow())
  expect route.length() == 20.0
  expect route.point_at(0.0) == Point(0.0, 0.0)
  expect route.point_at(2.5) == Point(2.5, 0.0)
  expect route.point_at(13.0) == Point(10.0, 3.0)
  expect route.point_at(20.0) == Point(10.0, 10.0)
}

test "a positive offset is to the left" {
  route = Route(elbow())
  expect route.point_at(4.0, 2.0) == Point(4.0, 2.0)
  expect route.point_at(14.0, -2.0) == Point(12.0, 4.0)
}

test "repeated vertices change nothing" {
  route = Route(points([(0, 0), (0, 0), (10, 0), (10, 0), (10, 10), (10, 10)]))
  measure = each(0.0, 4.0, 10.0, 20.0)
  expect route.point_at(measure, 1.0) == Route(elbow()).point_at(measure, 1.0)
}

test "a vertex that repeats to within rounding doesn't turn the offset" {
  route = Route([Point(0.0, 7.0), Point(10.0, 7.0), Point(10.0, 7.000000000000002)])
  expect route.point_at(route.end_measure(), 1.0).distance_to(Point(10.0, 8.0)) < 1e-14
}

test "a last step of a micrometer sets which way the end's offset goes" {
  route = Route([Point(0.0, 0.0), Point(10.0, 0.0), Point(10.0, 0.000001)])
  expect route.point_at(route.end_measure(), 1.0) == Point(9.0, 0.000001)
  expect route.point_at(9.999, 1.0) == Point(9.999, 1.0)
}

test "a measure off the path is refused" {
  expect Route(elbow()).point_at(each(-1e-9, 20.000001, F64.nan(), F64.infinity())) fails :off_path(
    _
  )
}

test "an unusable offset is refused" {
  expect Route(elbow()).point_at(1.0, each(F64.nan(), F64.infinity(), -1e101)) fails :bad_offset
}
