import random
import ./polyline { Polyline }

fn scribble(edit rng: random.Rng) -> Polyline {
  var vertices: List<Point> = [Point(0.0, 0.0)]
  for last in 0..rng.between(1, 70) {
    vertices.push(Point(vertices[last].x + rng.normal(), vertices[last].y + rng.normal()))
  }

  Polyline(vertices)
}

test "the tree finds what a scan of every segment does" (seed: u32) {
  var rng = random.new(seed)
  segments = scribble(edit rng).segments
  tree = BoxTree(segments)
  point = Point(3.0 * rng.normal(), 3.0 * rng.normal())
  expect segments.map(segment => segment.gap_to(point)).min() is some(gap)
    and tree.gap_to(segments, point).is_near(gap, 1e-14)

  radius = if rng.chance(0.1) { far } else { 4.0 * rng.float() }
  until = rng.between(0, segments.size)
  for from in 0..=until {
    first = segments[from..until].find_where(segment => {
      x = point.x.clamp(min(segment.from.x, segment.to.x), max(segment.from.x, segment.to.x))
      y = point.y.clamp(min(segment.from.y, segment.to.y), max(segment.from.y, segment.to.y))
      point.distance_to(Point(x, y)) <= radius
    })

    expect tree.next_near(point, radius, from, until) == first.map(skipped => from + skipped)
  }
}
