import random

test "a sum costs what its squared gaps do, and knows its lowest place" (seed: u32) {
  var rng = random.new(seed), sum = Parabola.level(2.0, 5.0, 7.0)
  points = List.filled_by(rng.between(1, 6), _ => (3.0 + 5.0 * rng.normal(), rng.normal()))
  for (abreast, offset) in points {
    sum = sum.plus(Parabola.squared_gap(0.0, 4.0, abreast, offset))
  }

  expect (sum.from, sum.to) == (2.0, 4.0)
  expect sum.low.is_near((points.sum(point => point.0) / F64(points.size)).clamp(2.0, 4.0), 1e-12)
  place = 2.0 + 2.0 * rng.float()
  cost = 7.0 + points.sum(((abreast, offset)) => (place - abreast).powi(2) + offset * offset)
  expect sum.cost_at(place).is_near(cost, 1e-10)
  expect sum.moved_by(10.0).cost_at(place + 10.0).is_near(cost, 1e-10)
}

test "a falling parabola crosses a level or a rising one" {
  falling = Parabola.squared_gap(0.0, 10.0, 10.0, 1.0)
  expect falling.crossing(Parabola.level(0.0, 20.0, 10.0)) == 7.0
  expect falling.crossing(Parabola.level(2.0, 20.0, 500.0)) == 2.0
  expect falling.crossing(Parabola.level(0.0, 20.0, 1.0)) == 10.0
  expect falling.crossing(Parabola.squared_gap(2.0, 9.0, 2.0, 1.0)) == 6.0
}

test "a shallow crossing at the end of a long parabola isn't lost to rounding" {
  level = Parabola.level(0.0, 1e6, 1e-6)
  expect Parabola.squared_gap(0.0, 1e6, 1e6, 0.0).crossing(level).is_near(1e6 - 1e-3, 1e-9)
  expect level.crossing(Parabola.squared_gap(0.0, 1e6, 0.0, 0.0)).is_near(1e-3, 1e-9)
}
