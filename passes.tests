test "a scan of the segments finds a nearest place" {
  line = Polyline([Point(0.0, 0.0), Point(10.0, 0.0), Point(10.0, 10.0)])
  expect nearest_by_scan(line, Point(-2.0, 1.0)) == 0.0
  expect nearest_by_scan(line, Point(13.0, -4.0)) == 10.0
  expect nearest_by_scan(line, Point(9.0, 4.0)) == 14.0
  expect nearest_by_scan(line, Point(9.0, 14.0)) == 20.0
}
