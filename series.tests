import random

test "the budget doesn't change the answer" (seed: u32) {
  var rng = random.new(seed), vertices: List<Point> = [Point(0.0, 0.0)]
  for last in 0..rng.between(1, 60) {
    vertices.push(Point(vertices[last].x + rng.normal(), vertices[last].y + rng.normal()))
  }

  // The series follows the line loosely, with a few wild points.
  line = Polyline(vertices)
  size = rng.between(1, 80)
  scatter = rng.float().powi(3)
  points = List.filled_by(size, index => {
    place = line.point_at(line.length() * F64(index) / F64(size))
    error = if rng.chance(0.03) { 20.0 } else { scatter }
    Point(place.x + error * rng.normal(), place.y + error * rng.normal())
  })

  expected = place_without_budget(line, points, line.noise)
  found = place_in_order(line, points)
  expect found.size == size
  for index, distance in expected { expect found[index].is_near(distance, 1e-9) }
}
