fn elbow_section(start: F64, end: F64) -> Polyline {
  line = Polyline([Point(0.0, 0.0), Point(10.0, 0.0), Point(10.0, 10.0)])
  vertices: List<Point> = [line.point_at(start), line.vertices[1], line.point_at(end)]
  line.section(Stretch { start, end }, vertices, 1)
}

test "a section of a line starts again from 0, and has none of the rest" {
  line = elbow_section(4.0, 13.0)
  expect line.distances == [0.0, 6.0, 9.0]
  expect line.point_at(0.0) == Point(4.0, 0.0) and line.point_at(9.0) == Point(10.0, 3.0)
  expect line.point_at(1.0) == Point(5.0, 0.0) and line.point_at(7.0) == Point(10.0, 1.0)
  expect line.gap_to(Point(0.0, 3.0)) == 5.0 and line.gap_to(Point(10.0, 10.0)) == 7.0
}

test "a leg that a section only touches, to within rounding, isn't one of its segments" {
  expect elbow_section(4.0, 10.0 + 1e-14).segments.map(leg => leg.heading) == [Point(1.0, 0.0)]
  expect elbow_section(10.0 - 1e-14, 13.0).segments.map(leg => leg.heading) == [Point(0.0, 1.0)]
  expect elbow_section(10.0 - 1e-12, 10.0 + 1e-12).segments.size == 2
}

test "a line's distances are within rounding, however many vertices it has" {
  line = Polyline(List.filled_by(200_001, index => Point(F64(index % 2) * 0.1, 0.0)))
  for index, distance in line.distances {
    expect distance.is_near(F64(index) * 0.1, line.noise / 3.0)
  }
}
