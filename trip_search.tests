import random

// Keeps every place after every fix.
fn place_plainly(line: Polyline, steps: [Step], reach: F64, start: F64?) -> List<F64> {
  var costs = TripCosts(start else 0.0, start else line.length()), noise = line.noise
  history = steps.map(step => {
    noise = max(noise, line.noise_at(step.point))
    costs = costs.after_moving(step.stride, line.length())
    costs = costs.after_fix(line, step.point, reach, F64.infinity())
    costs
  })

  var distances = List<F64>(), next = line.length()
  for index in reverse 0..steps.size {
    next = history[index].best_behind(next, steps.get(index + 1)?.stride else 1e300, noise)
    distances.push(next)
  }

  distances.reversed()
}

// On a grid, the line keeps crossing and retracing itself, and there are many ties.
fn wander(edit rng: random.Rng, size: Int, on_grid: Bool) -> Polyline {
  var place = if rng.chance(0.5) { Point(0.0, 0.0) } else { Point(512_345.678, 5_412_345.678) }
  Polyline(List.filled_by(size, _ => {
    turn = [(0.6, 0.8), (-0.8, 0.6), (-0.6, -0.8), (0.8, -0.6)][rng.below(4)]
    (dx, dy) = if on_grid { turn } else { (0.5 + rng.normal(), rng.normal()) }
    place = Point(place.x + dx, place.y + dy)
    place
  }))
}

fn expect_plain_answer(seed: u32, most_fixes: Int) {
  var rng = random.new(seed)
  on_grid = rng.chance(0.5)
  line = wander(edit rng, rng.between(2, most_fixes / 3), on_grid)
  scatter = if on_grid { 0.0 } else { rng.float() }
  reach = [0.3, 0.7, 2.1, 1e100][rng.below(4)]
  start = if rng.chance(0.3) { some((line.length() * rng.float()).floor()) } else { none }

  // The trip may wait, back up, go at the top speed or over it, jump, or report a wild point.
  var steps = List<Step>(), distance = 0.0, speed = 0.25
  for _ in 0..rng.between(most_fixes / 2, most_fixes) {
    if rng.chance(0.1) { speed = [0.0, 0.25, 0.25, 0.5, 1.0, -0.25][rng.below(6)] }
    anywhere = (line.length() * rng.float()).floor()
    distance = if rng.chance(0.01) {
      anywhere
    } else {
      (distance + speed).clamp(0.0, line.length())
    }

    place = line.point_at(if rng.chance(0.05) { anywhere } else { distance })
    point = Point(place.x + scatter * rng.normal(), place.y + scatter * rng.normal())
    step = Step { point, gap: line.gap_to(point), stride: [0.0, 0.5, 0.5, 0.5, 3.0][rng.below(5)] }
    if step.gap < reach { steps.push(step) }
  }

  found = place_trip(line, steps, reach, start)
  expect found.size == steps.size
  for index, expected in place_plainly(line, steps, reach, start) {
    expect found[index].is_near(expected, 100.0 * line.noise)
  }
}

test "the budget doesn't change a trip's answer" (seed: u32) { expect_plain_answer(seed, 100) }

test "nor do larger blocks and checkpoints" { expect_plain_answer(u32(each(0..8)), 900) }
