import linref { Mark, Placement, Point, Route }
import random
import ./checks { passes }
import ./samples {
  elbow, grid_walk, out_and_back, points, random_marks, square, surveyed, surveyed_scale,
}

test "a nearby point has a measure and an offset" {
  route = Route(elbow(), [Mark(:vertex(0), 100.0), Mark(:vertex(2), 110.0)])
  expect route.locate(Point(12.0, 4.0)) == [
    Placement { measure: 107.0, offset: -2.0, gap: 2.0, distance: 14.0, point: Point(10.0, 4.0) },
  ]
}

test "beyond an end, the offset is only the sideways part of the gap" {
  route = Route(elbow())
  expect route.locate(Point(-4.0, 3.0)).map(at => (at.measure, at.offset, at.gap))
    == [(0.0, 3.0, 5.0)]
  expect route.locate(Point(10.0, 12.0)).map(at => (at.measure, at.offset, at.gap))
    == [(20.0, 0.0, 2.0)]
}

test "a vertex is one pass" {
  expect passes(elbow(), 10.0, 0.0) == [(10.0, 0.0)]
  expect passes(points([(0, 0), (5, 0), (5, 0), (9, 0)]), 5.0, 2.0) == [(5.0, 2.0)]
  expect passes(out_and_back(), 11.0, 0.0) == [(10.0, 0.0)]
}

test "equally near passes are all listed, in path order" {
  expect passes(out_and_back(), 3.0, 1.0) == [(3.0, 1.0), (17.0, -1.0)]
  expect passes(elbow(), 8.0, 2.0) == [(8.0, 2.0), (12.0, 2.0)]
  expect passes(square(), 0.0, 0.0) == [(0.0, 0.0), (40.0, 0.0)]
  expect passes(square(), 5.0, 5.0) == [(5.0, 5.0), (15.0, 5.0), (25.0, 5.0), (35.0, 5.0)]
}

test "passes that both get a mark's place are listed once" {
  route = Route(out_and_back(), [Mark(:vertex(1), 7.0)])
  for step in 0..300 {
    found = route.locate(Point(10.0 - 2e-15 * F64(step), 1.0)).map(pass => pass.measure)
    expect found == [7.0] or (found.size == 2 and found[0] < found[1])
  }
}

test "a pass that's only slightly farther needs a tolerance" {
  lanes = points([(0, 0), (5, 0), (10, 0), (10, 2), (0, 2)])
  expect passes(lanes, 4.0, 0.999999999).size == 1
  expect passes(lanes, 4.0, 0.75, 0.4) == [(4.0, 0.75)]
  expect passes(lanes, 4.0, 0.75, 0.5) == [(4.0, 0.75), (18.0, 1.25)]
  expect passes(lanes, 4.0, 0.75, F64.infinity()) == [(4.0, 0.75), (10.75, 6.0), (18.0, 1.25)]
}

test "a corner isn't a pass if the path gets nearer beyond it" {
  expect passes(points([(0, 0), (2, 0), (2, 4)]), 2.0, 1.0, 2.0) == [(3.0, 0.0)]

  // The point is exactly abreast of the corner, but on a slant that doesn't come out exact.
  slanted = points([(2, -4), (4, -2), (0, 2)])
  route = Route(each(slanted, slanted.reversed()))
  expect route.locate(Point(3.0, -1.0), 2.0).map(pass => pass.gap < 1e-14) == [true]
}

test "a straight line's vertex is one pass, however rounding bends it" {
  route = Route(List.filled_by(40, index => surveyed(Point(F64(index) / 100.0, 0.0))))
  expect route.locate(surveyed(Point(F64(each(0..40)) / 100.0, each(-50.0, 0.0, 3.0)))).size == 1
}

test "a straight line is one pass, even if rounding makes its tiny steps zigzag" {
  route = Route(List.filled_by(400, index => surveyed(Point(F64(index) * 1e-5, 0.0))))
  for index in 0..400 by 10 {
    expect route.locate(surveyed(Point(F64(index) * 1e-5, 50.0)), 1.0).size == 1
  }
}

test "passes on tiny segments are still two if the path moves away between them" {
  tiny = [Point(-1e-10, 0.0), Point(1e-10, 0.0)]
  expect Route(tiny + [Point(0.0, -1.0)] + tiny).locate(Point(0.0, 1000.0)).size == 2
}

test "passes tie for a point that's far away too" {
  route = Route(points([(0, 0), (3, 7), (-6, -14)]))
  for step in 1..100 {
    (along, away) = (F64(step) / 100.0, 1234.5 * F64(step))
    point = Point(3.0 * along - 7.0 * away, 7.0 * along + 3.0 * away)
    expect route.locate(point).size == 2
  }
}

test "a pass at a vertex is exactly at that vertex" {
  for x in 1..40 {
    vertices = points([(0, 0), (x, 7)])
    expect Route(vertices).locate(Point(50.0, 50.0)).map(pass => pass.point) == [vertices[1]]
  }
}

test "a place that's more than rounding away from a mark keeps its own measure" {
  x = each(5.0 - 4e-13, 5.0 + 4e-13)
  route = Route(elbow(), [Mark(:distance(5.0), 5.0)])
  expect route.locate(Point(x, 1.0)).map(pass => pass.measure) == [x]
}

test "an unusable point or tolerance is refused" {
  route = Route(elbow())
  expect route.locate(Point(1.0, each(F64.nan(), F64.infinity(), 1e101))) fails :bad_point(0)
  expect route.locate(Point(1.0, 1.0), each(-1.0, F64.nan())) fails :bad_tolerance
}

test "a mark's point gives exactly its measure" (seed: u32) {
  var rng = random.new(seed)
  vertices = grid_walk(edit rng, 8).map(surveyed)
  marks = random_marks(edit rng, vertices)
  route = Route(vertices, marks)
  for mark in marks {
    expect route.locate(route.point_at(mark.measure)).any(pass => pass.measure == mark.measure)
  }
}

test "a point that's set off from a measure is located there again" (seed: u32) {
  var rng = random.new(seed)
  vertices = grid_walk(edit rng, 8).map(surveyed)
  route = Route(vertices, random_marks(edit rng, vertices))
  measure = route.measure_at(route.length() * rng.float())
  offset = 10.0 * rng.normal()
  expect route.locate(route.point_at(measure, offset), F64.infinity())
    .any(pass => pass.measure.is_near(measure, 1e-6) and pass.offset.is_near(offset, 1e-6))
}

// On a grid, a squared gap is a fraction of integers, so the model finds ties with no rounding.
type Nearest { over: Int, under: Int, distance: F64, is_at_start: Bool, is_at_end: Bool }

fn nearest_on_each_leg(vertices: [Point], point: Point) -> List<Nearest> {
  var found = List<Nearest>(), start = 0.0
  for index in 1..vertices.size {
    (dx, dy) = whole_step(vertices[index - 1], vertices[index])
    (px, py) = whole_step(vertices[index - 1], point)
    squared = dx * dx + dy * dy
    if squared == 0 { continue }
    along = (px * dx + py * dy).clamp(0, squared)
    found.push(Nearest {
      over: (px * squared - along * dx).pow(2) + (py * squared - along * dy).pow(2),
      under: squared * squared,
      distance: start + F64(along) / F64(squared).sqrt(),
      is_at_start: along == 0,
      is_at_end: along == squared,
    })

    start += F64(squared).sqrt()
  }

  found
}

fn whole_step(from: Point, to: Point) -> (Int, Int) {
  (
    (to.x - from.x).to_int() else panic("not whole"),
    (to.y - from.y).to_int() else panic("not whole"),
  )
}

fn exact_passes(vertices: [Point], point: Point) -> List<F64> {
  legs = nearest_on_each_leg(vertices, point)
  var distances = List<F64>()
  for leg in legs {
    is_nearest = legs.all(other => leg.over * other.under <= other.over * leg.under)
    if is_nearest and not distances.any(seen => seen.is_near(leg.distance, 1e-9)) {
      distances.push(leg.distance)
    }
  }

  distances
}

test "the passes are those that exact arithmetic finds, even after rounding" (seed: u32) {
  var rng = random.new(seed)
  vertices = grid_walk(edit rng, 60)
  plain = Route(vertices)
  rounded = Route(vertices.map(surveyed))
  for _ in 0..10 {
    point = Point(F64(rng.between(-1, 5)), F64(rng.between(-1, 5)))
    expected = exact_passes(vertices, point)
    found = plain.locate(point)
    moved = rounded.locate(surveyed(point))
    expect found.size == expected.size and moved.size == expected.size
    for index, distance in expected {
      expect found[index].measure.is_near(distance, 1e-9)
      expect moved[index].measure.is_near(distance * surveyed_scale, 1e-6)
      expect moved[index].offset.is_near(found[index].offset * surveyed_scale, 1e-6)
    }
  }
}

// The path stops nearing the point at a place that's the nearest on every leg that it's part of.
fn exact_local_passes(vertices: [Point], point: Point) -> List<Nearest> {
  legs = nearest_on_each_leg(vertices, point)
  var found = List<Nearest>()
  for index, leg in legs {
    // A vertex is left to the leg that reaches it.
    if leg.is_at_start and index > 0 { continue }
    if leg.is_at_end and legs.get(index + 1) is some(next) and not next.is_at_start { continue }
    found.push(leg)
  }

  found
}

// Whether √a <= √b + t for the two squared gaps, which is when a - b - t² <= 2t√b.
fn is_within(a: Nearest, b: Nearest, tolerance: Int) -> Bool {
  under = i128(a.under * b.under)
  excess = i128(a.over * b.under - b.over * a.under) - tolerance * tolerance * under
  excess <= 0 or excess * excess <= 4 * tolerance * tolerance * b.over * a.under * under
}

test "with a tolerance too, the passes are those that exact arithmetic finds" (seed: u32) {
  var rng = random.new(seed)
  vertices = grid_walk(edit rng, 30)
  plain = Route(vertices)
  rounded = Route(vertices.map(surveyed))
  for _ in 0..10 {
    // A point that's far away makes the most of any error in a leg's heading.
    away = if rng.chance(0.8) { 1 } else { 40 }
    point = Point(F64(rng.between(-away, 4 + away)), F64(rng.between(-away, 4 + away)))
    all = exact_local_passes(vertices, point)
    for tolerance in [0, 1, 2, 100] {
      expected = all.filter(pass => all.all(other => is_within(pass, other, tolerance)))
      found = plain.locate(point, F64(tolerance))
      moved = rounded.locate(surveyed(point), F64(tolerance) * surveyed_scale)
      expect found.size == expected.size and moved.size == expected.size
      for index, pass in expected {
        expect found[index].measure.is_near(pass.distance, 1e-9)
        expect found[index].gap.is_near((F64(pass.over) / F64(pass.under)).sqrt(), 1e-9)
        expect moved[index].measure.is_near(pass.distance * surveyed_scale, 1e-6)
        expect moved[index].offset.is_near(found[index].offset * surveyed_scale, 1e-6)
      }
    }
  }
}
