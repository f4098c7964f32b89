// Drawn trips, checked against slow searches and against the rules that must always hold.
import linref { Fix, Point, Route, Start, Trip }
import random
import ../test/models/cheapest { Problem }
import ../test/models/closest { closest_placement }
import ./past_failures { edge_of_a_tie, far_start_and_many_more, far_start_and_two_more }
import ./samples {
  far_start, grid_walk, journey, one_by_one, stray_before_two_tracks, surveyed, surveyed_scale,
  trail, uneven_round_trip,
}

fn solve(problem: Problem) -> Trip {
  route = Route(problem.vertices)
  route.locate_trip(problem.fixes, problem.top_speed, problem.reach, problem.start)
}

// Checks that a trip keeps to its limits, and returns its cost. That comes from the measures alone.
fn checked_cost(problem: Problem) -> F64 {
  route = Route(problem.vertices)
  trip = solve(problem)
  expect trip.placements.size == problem.fixes.size
  var cost = 0.0, latest = problem.start
  for index, fix in problem.fixes {
    at = trip.placements[index] else {
      cost += problem.reach * problem.reach
      continue
    }

    if latest is some(before) {
      expect 0.0
        <= at.measure - before.measure
        <= problem.top_speed * (fix.time - before.time) + 1e-11
    }

    gap = route.point_at(at.measure).distance_to(fix.point)
    expect gap.is_near(at.gap, 1e-11) and at.gap < problem.reach
    cost += gap * gap
    latest = Start { measure: at.measure, time: fix.time }
  }

  cost
}

fn expect_distances(trip: Trip, distances: [F64?], scale: F64, tolerance: F64) {
  expect trip.placements.size == distances.size
  for index, expected in distances {
    if expected is some(distance) {
      expect trip.placements[index] is some(at) and at.distance.is_near(distance * scale, tolerance)
    } else {
      expect trip.placements[index] is none
    }
  }
}

// A few fixes on a small grid, with round numbers that make many ties.
fn grid_problem(edit rng: random.Rng) -> Problem {
  vertices = grid_walk(edit rng, 6)
  var time = 0.0
  fixes = List.filled_by(rng.between(1, 5), _ => {
    time += F64(rng.below(3))
    Fix(Point(F64(rng.below(5)), F64(rng.below(5))), time)
  })

  measure = (Route(vertices).length() * rng.float()).floor()
  Problem {
    vertices,
    fixes,
    top_speed: [0.5, 1.0, 2.0, 100.0][rng.below(4)],
    reach: [0.53, 1.13, 1.53, 2.53, 100.0][rng.below(5)],
    start: if rng.chance(0.3) { Start { measure, time: 0.0 } } else { none },
  }
}

test "no other way to place a short trip costs less" (seed: u32) {
  var rng = random.new(seed), problem = grid_problem(edit rng)
  jitter = if rng.chance(0.3) { 0.0 } else { rng.float() }
  if rng.chance(0.3) { problem.reach = F64(rng.between(1, 3)) }
  for edit fix in problem.fixes {
    fix.point = Point(fix.point.x + jitter * rng.normal(), fix.point.y + jitter * rng.normal())
  }

  expect checked_cost(problem).is_near(problem.cheapest().cost, 1e-8)
}

test "a trip that's full of ties gets the earliest answer, however it rounds" (seed: u32) {
  var rng = random.new(seed)
  problem = grid_problem(edit rng)
  expected = problem.cheapest().distances
  expect_distances(solve(problem), expected, 1.0, 1e-9)

  moved = Problem {
    vertices: problem.vertices.map(surveyed),
    fixes: problem.fixes.map(fix => Fix(surveyed(fix.point), fix.time)),
    top_speed: problem.top_speed * surveyed_scale,
    reach: problem.reach * surveyed_scale,
    start: problem.start.map(start => Start { ..start, measure: start.measure * surveyed_scale }),
  }

  expect_distances(solve(moved), expected, surveyed_scale, 1e-6)
}

fn long_problem(edit rng: random.Rng) -> Problem {
  vertices = trail(edit rng)
  route = Route(vertices)
  size = rng.between(1, 60)
  var time = 0.0
  fixes = journey(edit rng, route, size).map(point => {
    time += [0.0, 1.0, 1.0, 1.0, 5.0][rng.below(5)]
    Fix(point, time)
  })

  measure = route.length() * rng.float().powi(3)
  Problem {
    vertices,
    fixes,
    top_speed: (0.1 + 4.0 * rng.float()) * route.length() / F64(size),
    reach: 0.05 + 30.0 * rng.float().powi(4),
    start: if rng.chance(0.3) { Start { measure, time: 0.0 } } else { none },
  }
}

test "a longer trip costs no more than any that keeps to sampled places and its own" (seed: u32) {
  var rng = random.new(seed)
  problem = long_problem(edit rng)
  length = Route(problem.vertices).length()
  var places = List.filled_by(60, _ => length * rng.float())
  places += solve(problem).placements.filter_map(at => at?.distance)
  if problem.start is some(start) { places.push(start.measure) }
  sampled = problem.cheapest_among(List.filled(problem.fixes.size, places.sorted()))
  expect checked_cost(problem) <= sampled.cost + 1e-8
}

test "a fix that's out of reach of the whole route changes no other" (seed: u32) {
  var rng = random.new(seed), problem = long_problem(edit rng)
  var expected = solve(problem).placements
  for _ in 0..3 {
    index = rng.below(problem.fixes.size + 1)
    from = problem.fixes.get(index - 1)?.time else 0.0
    to = problem.fixes.get(index)?.time else 1e100
    away = F64(10.0).powi(rng.between(3, 99))
    problem.fixes.insert(index, Fix(Point(away, -away), from + (to - from) * rng.float()))
    expected.insert(index, none)
  }

  expect solve(problem).placements == expected
}

fn expect_like_series(vertices: [Point], series: [Point], tolerance: F64) {
  route = Route(vertices)
  fixes = one_by_one(series)
  expected = route.locate_series(series).map(at => some(at.distance))
  for limit in [1e9, 1e100] {
    expect_distances(route.locate_trip(fixes, limit, limit), expected, 1.0, tolerance)
  }
}

fn expect_as_close_as_series(route: Route, series: [Point]) {
  expected = route.locate_series(series)
  for limit in [1e9, 1e100] {
    placements = route.locate_trip(one_by_one(series), limit, limit).placements
    for index, other in expected {
      // At the very edge of a tie, they may choose places that are close by and as good.
      expect placements[index] is some(at)
        and (at.distance.is_near(other.distance, 1e-9)
          or (at.distance.is_near(other.distance, 1e-3) and at.gap.is_near(other.gap, 1e-11)))
    }
  }
}

test "with limits too large to matter, a trip is a series" (seed: u32) {
  var rng = random.new(seed)
  route = Route(trail(edit rng))
  expect_as_close_as_series(route, journey(edit rng, route, rng.between(1, 80)))
}

test "at the edge of a tie, a trip and a series are as close as each other" {
  (vertices, series) = edge_of_a_tie()
  expect_as_close_as_series(Route(vertices), series)
}

test "with limits too large to matter, a trip breaks ties as a series does" (seed: u32) {
  var rng = random.new(seed)
  (vertices, series) = (grid_walk(edit rng, 60), grid_walk(edit rng, 40))
  expect_like_series(vertices, series, 1e-9)
  expect_like_series(vertices.map(surveyed), series.map(surveyed), 1e-6)
}

// This compares costs and not places. Far points make rounding so coarse that some drawn answers
// are at the very edge of a tie, where a trip and a series may each choose either.
test "what a trip's first fixes cost doesn't blur the rest" (seed: u32) {
  var rng = random.new(seed)
  (vertices, first, rest) = far_start(edit rng)
  trip = Route(vertices).locate_trip(one_by_one(first + rest), 1e100, 1e100)
  cost = trip.placements[first.size..].sum(at => (at?.gap else 1e100).powi(2))
  least = closest_placement(vertices, rest).cost
  expect cost.is_near(least, 1e-6 * (1.0 + least))
}

test "after far fixes, a gap that's smaller by 3e-8 still wins" {
  (vertices, series) = each(far_start_and_many_more(), far_start_and_two_more())
  expect_like_series(vertices, series, 1e-6)
}

test "a trusted first fix at (0, 0) doesn't put a later one on the farther of two tracks" {
  (vertices, series) = stray_before_two_tracks()
  expect_like_series(vertices, series, 1e-9)
}

test "a long wait stays on the earlier of two equal passes, as its rounding adds up" (seed: u32) {
  var rng = random.new(seed)
  route = Route(uneven_round_trip(edit rng))
  distance = 0.5 * route.length() * rng.float()
  stop = route.point_at(distance, 10.0 * rng.normal())
  trip = route.locate_trip(one_by_one(List.filled(1000, stop)), 20.0, 100.0)
  expect_distances(trip, List.filled(1000, some(distance)), 1.0, 1e-9)
}
