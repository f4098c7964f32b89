import linref { Mark, Point, Route }
import random
import ../test/models/closest { closest_placement }
import ./samples {
  elbow, far_start, grid_walk, journey, one_by_one, out_and_back, points, random_marks, road,
  square, stray_before_two_tracks, surveyed, surveyed_scale, trail, uneven_round_trip,
}

fn measures(vertices: [Point], series: [(Int, Int)]) -> List<F64> {
  Route(vertices).locate_series(points(series)).map(placement => placement.measure)
}

test "an empty series has no placements" { expect measures(elbow(), []) == [] }

test "points that are already in order go to their nearest places" {
  route = Route(elbow(), [Mark(:vertex(0), 100.0), Mark(:vertex(2), 110.0)])
  series = points([(-2, 1), (3, 1), (13, -4), (12, 4), (10, 15)])
  expect route.locate_series(series) == series.flat_map(point => route.locate(point))
}

test "the order decides which pass a point is on" {
  expect measures(out_and_back(), [(2, 1), (9, 1), (6, 1), (2, 1)]) == [2.0, 9.0, 14.0, 18.0]
  expect measures(square(), [(0, 0), (10, 5), (0, 0)]) == [0.0, 15.0, 40.0]
}

test "a point that falls behind meets the one before it halfway" {
  placements = Route(elbow()).locate_series(points([(1, 0), (6, 0), (4, 0), (8, 0)]))
  expect placements.map(at => at.measure) == [1.0, 5.0, 5.0, 8.0]
  expect placements.map(at => (at.offset, at.gap))[1..3] == [(0.0, 1.0), (0.0, 1.0)]
}

test "a point that's held back has only the sideways part of its gap as its offset" {
  placements = Route(road()).locate_series(points([(60, 3), (52, -3)]))
  expect placements.map(at => (at.measure, at.offset, at.gap))
    == [(56.0, 3.0, 5.0), (56.0, -3.0, 5.0)]
}

test "one stray fix doesn't drag the rest onto a later pass" {
  lanes = points([(0, 0), (100, 0), (100, 3), (0, 3)])
  expect measures(lanes, [(10, 0), (20, 2), (30, 0), (40, 0)]) == [10.0, 20.0, 30.0, 40.0]
}

test "a series that runs the wrong way stays in the middle" {
  expect measures(elbow(), [(10, 6), (10, 0), (4, 0)]).all(measure => measure == 8.0)
}

test "of equally close answers, the earliest is chosen" {
  twice = Route((square() + square()).map(surveyed))
  placements =
    twice.locate_series(points([(each(1..9), 1), (11, each(1..9)), (3, 9)]).map(surveyed))
  expect placements.all(at => at.distance < twice.length() / 2.0)
}

test "a long stop stays on the earlier of two equal passes, as its rounding adds up" (seed: u32) {
  var rng = random.new(seed)
  route = Route(uneven_round_trip(edit rng))
  stop = route.point_at(0.5 * route.length() * rng.float(), 10.0 * rng.normal())
  placements = route.locate_series(List.filled(10_000, stop))
  expect placements.all(at => at.distance.is_near(placements[0].distance, 1e-9))
  expect placements[0].distance <= 0.5 * route.length()
}

test "passes that only tie over a long stretch still go to the earlier" {
  // Two lanes run east. The series is nearer the later one at first, and then as near the earlier.
  width = each(2..20)
  lanes = points([(0, 0), (200, 0), (200, 90), (0, 90), (0, width), (200, width)])
  series =
    List.filled_by(100, x => Point(F64(50 + x), F64(width) * if x < 50 { 0.75 } else { 0.25 }))
  placements = Route(lanes.map(surveyed)).locate_series(series.map(surveyed))
  expect placements.all(at => at.offset > 0.0)
}

test "a step forward that's only rounding doesn't win a tie" {
  vertices = points([(1, 1), (1, 3), (2, 3), (2, 2), (2, 4)]).map(surveyed)
  series = points([(4, 1), (0, 3), (4, 1), (2, 2)]).map(surveyed)
  expect Route(vertices).locate_series(series)[0].distance < 1e-6
}

test "a later pass wins if it's closer by more than rounding" {
  lanes = points([(0, 0), (10, 0), (10, 2), (0, 2)])
  expect Route(lanes).locate_series([Point(4.0, 1.0 + 1e-13)])[0].measure == 18.0
}

test "a first fix at (0, 0) doesn't put a later one on the farther of two tracks" {
  (vertices, series) = stray_before_two_tracks()
  expect Route(vertices).locate_series(series).map(at => at.measure) == [0.0, 10.0, 184.0]
}

test "a point just past a vertex isn't left at the vertex, though that's all but as close" {
  route = Route(points([(0, 0), (10, 0), (20, 0)]))
  expect route.locate_series([Point(10.00000001, 1.0)])[0].measure == 10.00000001
}

test "the earliest of equal passes is chosen for a point that's far away too" {
  route = Route(points([(0, 0), (3, 7), (-6, -14)]))
  for step in 1..100 {
    (along, away) = (F64(step) / 100.0, 1234.5 * F64(step))
    point = Point(3.0 * along - 7.0 * away, 7.0 * along + 3.0 * away)
    expect route.locate_series([point])[0].distance.is_near(along * F64(58.0).sqrt(), 1e-6)
  }
}

test "an unusable point is named" {
  series = [Point(1.0, 1.0), Point(each(F64.nan(), F64.infinity(), 1e101), 1.0)]
  expect Route(elbow()).locate_series(series) fails :bad_point(1)
}

test "an unusable point is named before one that's too far" {
  (route, far) = (Route(road()), Point(1e30, 1e30))
  expect (route.locate_series([far, Point(F64.nan(), 0.0)]) fails e)
    and "{e}" == "point 1 needs coordinates within ±1e100"
  expect (route.locate_series([far, Point(5.0, 0.0)]) fails e)
    and "{e}" == "point 0 is too far from the path to be part of a series"
}

// Returns the least cost of putting all the points at one place on a leg, and how far along the leg
// that is, as a fraction.
fn together(series: [Point], from: Point, to: Point) -> (F64, F64) {
  (dx, dy) = (to.x - from.x, to.y - from.y)
  var along = 0.0, cost = 0.0
  for point in series { along += (point.x - from.x) * dx + (point.y - from.y) * dy }
  fraction = if from == to {
    0.0
  } else {
    (along / F64(series.size) / (dx * dx + dy * dy)).clamp(0.0, 1.0)
  }

  for point in series {
    cost += (point.x - from.x - fraction * dx).powi(2) + (point.y - from.y - fraction * dy).powi(2)
  }

  (cost, fraction)
}

// Tries every way to split the series into runs that share a place, and every leg for each run.
// In the best answer, each run is at its own best place on its leg, or else it could move there.
fn least_cost(vertices: [Point], series: [Point], first_leg: Int, least_fraction: F64) -> F64 {
  if series.is_empty() { return 0.0 }
  var least = F64.infinity()
  for size in 1..=series.size {
    for leg in first_leg..vertices.size - 1 {
      (cost, fraction) = together(series[..size], vertices[leg], vertices[leg + 1])
      if cost < least and (leg > first_leg or fraction >= least_fraction) {
        least = min(least, cost + least_cost(vertices, series[size..], leg, fraction))
      }
    }
  }

  least
}

test "no placement that keeps the order is closer" (seed: u32) {
  var rng = random.new(seed)
  vertices = grid_walk(edit rng, 8)
  jitter = if rng.chance(0.5) { 0.0 } else { rng.float() }
  series = List.filled_by(
    rng.between(1, 6),
    _ => Point(
      F64(rng.below(5)) + jitter * rng.normal(),
      F64(rng.below(5)) + jitter * rng.normal(),
    ),
  )

  route = Route(vertices, random_marks(edit rng, vertices))
  placements = route.locate_series(series)
  expect placements.size == series.size
  var cost = 0.0, previous = route.start_measure()
  for index, at in placements {
    expect at.measure >= previous
    expect route.point_at(at.measure).distance_to(series[index]).is_near(at.gap, 1e-9)
    previous = at.measure
    cost += at.gap * at.gap
  }

  expect cost.is_near(least_cost(vertices, series, 0, 0.0), 1e-9)
  expect cost.is_near(closest_placement(vertices, series).cost, 1e-9)

  // Rounding doesn't change the answer, even where there are ties.
  if jitter == 0.0 {
    moved = Route(vertices.map(surveyed)).locate_series(series.map(surveyed))
    for index, at in placements {
      expect moved[index].distance.is_near(at.distance * surveyed_scale, 1e-6)
    }
  }
}

test "a longer series is as close as a search leg by leg can make it" (seed: u32) {
  var rng = random.new(seed)
  vertices = trail(edit rng)
  route = Route(vertices)
  series = journey(edit rng, route, rng.between(1, 80))
  placements = route.locate_series(series)

  // The cost comes from the measures alone, so that it doesn't rest on the gaps that are reported.
  var cost = 0.0
  for index, at in placements {
    cost += route.point_at(at.measure).distance_to(series[index]).powi(2)
  }

  expect cost.is_near(closest_placement(vertices, series).cost, 1e-8)
}

test "however costly its start, the rest of a series is as close as it can be" (seed: u32) {
  var rng = random.new(seed)
  (vertices, start, rest) = far_start(edit rng)
  placements = Route(vertices).locate_series(start + rest)
  expect placements[start.size - 1].distance == 0.0

  least = closest_placement(vertices, rest).cost
  cost = placements[start.size..].sum(at => at.gap * at.gap)
  expect cost.is_near(least, 1e-6 * (1.0 + least))
}

test "a longer series that's full of ties gets the earliest of its closest answers" (seed: u32) {
  var rng = random.new(seed)
  vertices = grid_walk(edit rng, 60)
  series = grid_walk(edit rng, 40)
  plain = Route(vertices).locate_series(series)
  moved = Route(vertices.map(surveyed)).locate_series(series.map(surveyed))
  for index, distance in closest_placement(vertices, series).distances {
    expect plain[index].distance.is_near(distance, 1e-9)
    expect moved[index].distance.is_near(distance * surveyed_scale, 1e-6)
  }
}

test "a series through the marks gives exactly their measures" (seed: u32) {
  var rng = random.new(seed)
  vertices = elbow().map(surveyed)
  marks = random_marks(edit rng, vertices)
  route = Route(vertices, marks)
  placements = route.locate_series(marks.map(mark => route.point_at(mark.measure)))
  expect placements.map(at => at.measure) == marks.map(mark => mark.measure)
}

test "a far point doesn't spoil those before it" {
  (route, near) = (Route(road()), points([(100, 1), (200, 1), (300, 1)]))
  placements = route.locate_series(near + [Point(1e7, 1e7)])
  expect placements.map(at => at.measure) == [100.0, 200.0, 300.0, 1000.0]

  away = each(1e17, 1e30)
  expect route.locate_series(near + [Point(away, away)]) fails :too_far(3)
}

test "a point that's too far for a series can still be located, or left out of a trip" {
  route = Route(road())
  series = points([(100, 1), (200, 1), (300, 1)]) + [Point(1e30, 1e30)]
  expect route.locate(series[3]).size == 1
  fixes = one_by_one(series, interval: 10.0)
  expect route.locate_trip(fixes, 20.0, 50.0).placements.map(at => at?.measure)
    == [100.0, 200.0, 300.0, none]
}

test "a point beyond the limit is refused, and beside any other, the rest are placed closest" (
  seed: u32,
) {
  var rng = random.new(seed)
  origin = if rng.chance(0.5) { Point(0.0, 0.0) } else { Point(500_000.0, 5_000_000.0) }
  length = F64(10.0).powi(rng.between(1, 4))
  route = Route(List.filled_by(5, index => Point(origin.x + length * F64(index) / 4.0, origin.y)))

  // The good points are in order, and some are only a millimeter apart.
  var along = 0.0
  expected = List.filled_by(6, _ => {
    along += if rng.chance(0.5) { 0.001 } else { 0.001 + 0.15 * length * rng.float() }
    along
  })

  // The far point belongs at an end, or abreast of a good one, so it has no reason to move any.
  var series = expected.map(x => Point(origin.x + x, origin.y + rng.normal()))
  away =
    length * F64(10.0).pow(if rng.chance(0.7) { 12.0 * rng.float() } else { 90.0 * rng.float() })
  index = rng.below(7)
  x = if index == 0 { -away } else if index == 6 { away } else { expected[index] }
  far = Point(origin.x + x, origin.y + away)
  series.insert(index, far)
  if max(far.x.abs(), far.y.abs()) > 1e5 * length + 2.0 * max(origin.x + length, origin.y) {
    expect route.locate_series(series) fails :too_far(named) and named == index
    return
  }

  var placements = route.locate_series(series)
  _ = placements.remove(index)
  for which, at in placements { expect at.distance.is_near(expected[which], 1e-6) }
}

test "the first point beyond the limit is named, and a section keeps its route's limit" {
  whole = Route(road())
  route = each(whole, whole.section(0.0, 1e-3))
  (x, y) = each((1.0, 0.0), (-1.0, 1.0), (0.0, -1.0))
  (last, beyond) =
    (Point(100_002_000.0 * x, 100_002_000.0 * y), Point(100_002_001.0 * x, 100_002_001.0 * y))
  expect route.locate_series([last]).size == 1
  expect route.locate_series([last, beyond, Point(1e30, 1e30)]) fails :too_far(1)
}

test "a stray (0, 0) is let through on a route in map coordinates, however short" {
  length = each(0.001, 10.0, 1000.0)
  route = Route([Point(500_000.0, 5_000_000.0), Point(500_000.0 + length, 5_000_000.0)])
  series = [Point(0.0, 0.0), Point(500_000.0 + length / 2.0, 5_000_001.0)]
  expect route.locate_series(series).map(at => at.measure.round_to(6)) == [0.0, length / 2.0]
}
