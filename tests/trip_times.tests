import linref { Fix, Mark, Point, Route, Start }
import random
import ./samples { one_by_one, points, random_marks, road, three_laps, timed }

test "a trip reached the place where it waits at the start of the wait" {
  route = Route(points([(0, 0), (1000, 0), (0, 0)]))
  trip = route.locate_trip(timed([(100, 0, 0), (200, 0, 10), (199, 0, 20)]), 20.0, 50.0)
  expect trip.placements[each(1, 2)] is some(at) and trip.time_at(at.measure) == 10.0
  expect trip.measure_at(15.0) == 199.5
}

test "only the placed fixes count, and what's outside them is refused" {
  var fixes = timed([(100, 0, 0), (900, 0, 1), (130, 3, 3), (130, 99, 4)])
  fixes.insert(2, Fix(Point(1e30, 1e30), 2.0))
  trip = Route(road()).locate_trip(fixes[..each(4, 5)], 20.0, 50.0)
  expect trip.measure_at(2.0) == 120.0
  expect trip.time_at(115.0) == 1.5
  for time in [-0.5, 3.5, F64.nan()] { expect trip.measure_at(time) fails :time_outside(_) }
  for measure in [99.0, 131.0, F64.nan()] { expect trip.time_at(measure) fails :measure_outside(_) }
}

test "a trip moves evenly by distance, and not by measure" {
  marks = [Mark(:vertex(0), 0.0), Mark(:distance(100.0), 10.0), Mark(:vertex(1), 20.0)]
  trip = Route(road(), marks).locate_trip(timed([(0, 0, 0), (200, 0, 20)]), 20.0, 50.0)
  expect trip.measure_at(10.0) == 10.0
  expect trip.time_at(5.0) == 5.0
}

test "the known start counts, even with no fixes" {
  route = Route(three_laps())
  start = Start { measure: 0.0, time: 0.0 }
  trip = route.locate_trip(timed([(0, 3, 1), (30, 0, 10), (100, 20, 40)]), 20.0, 50.0, start)
  expect (trip.measure_at(0.0), trip.time_at(0.0)) == (0.0, 0.0)

  empty = route.locate_trip([], 20.0, 50.0, Start { measure: 7.0, time: 3.0 })
  expect (empty.measure_at(3.0), empty.time_at(7.0)) == (7.0, 3.0)
  expect empty.measure_at(3.5) fails :time_outside(_)
}

test "with only a known start, a trip answers for its time and, to within rounding, its measure" {
  start = Start { measure: 7.0, time: 3.0 }
  trip = Route(road()).locate_trip(timed([(500, 60, 4)]), 20.0, 50.0, start)
  expect trip.placements is [none]
  expect trip.time_at(each(6.999999999999999, 7.000000000000001)) == 3.0
  expect (trip.time_at(7.001) fails e)
    and "{e}" == "the trip's known places don't span the measure 7.001"
  expect (trip.measure_at(4.0) fails e) and "{e}" == "the trip's known places don't span the time 4"
}

test "a trip with nothing placed refuses every time and measure" {
  trip = Route(road()).locate_trip(timed([(500, 50, 0)])[..each(0, 1)], 20.0, 50.0)
  expect trip.measure_at(0.0) fails :time_outside(_)
  expect trip.time_at(each(0.0, 500.0)) fails :measure_outside(_)
}

test "times and measures are exact at the waypoints, and even between them" (seed: u32) {
  var rng = random.new(seed)
  route = Route(road(), random_marks(edit rng, road()))
  var time = 1000.0 * rng.normal(), x = 100.0 * rng.float()
  var last = Start { measure: route.measure_at(x), time }, arrived = time
  fixes = List.filled_by(30, _ => {
    if rng.chance(0.8) { time += 0.1 + 3.0 * rng.float() }
    x += 20.0 + 25.0 * rng.normal()
    Fix(Point(x, 20.0 * rng.normal()), time)
  })

  trip = route.locate_trip(fixes, 20.0, 50.0, last)
  for index, fix in fixes {
    at = trip.placements[index] else continue
    from = route.distance_at(last.measure)
    if at.distance > from + 1e-9 { arrived = fix.time }
    expect trip.measure_at(fix.time) == at.measure
    expect trip.time_at(at.measure) == arrived

    part = 0.01 + 0.98 * rng.float()
    between = last.time + part * (fix.time - last.time)
    measure = trip.measure_at(between)
    expect route.distance_at(measure).is_near(from + part * (at.distance - from), 1e-8)
    if at.distance > from + 0.01 { expect trip.time_at(measure).is_near(between, 1e-6) }
    last = Start { measure: at.measure, time: fix.time }
  }
}

// Runs 1,000 north-east, in map coordinates.
fn map_road() -> Route { Route(points([(500_000, 5_000_000), (500_600, 5_000_800)])) }

const stop_at_6 = Point(500_003.6, 5_000_004.8)

test "a bus reached its stop when it arrived, though rounding leaves it a hair short" {
  route = map_road()
  step = each(600, 1)
  wait = one_by_one(List.filled(600 / step + 1, stop_at_6), interval: F64(step), first: 60.0)
  fixes = [Fix(route.point_at(0.0), 0.0)] + wait + [Fix(route.point_at(1000.0), 720.0)]
  trip = route.locate_trip(fixes, 20.0, 50.0)
  expect trip.time_at(6.0) == 60.0
  expect trip.time_at(3.0).is_near(30.0, 1e-8)
  expect trip.time_at(6.001).is_near(660.00006, 1e-6)
}

test "a trip reached the measures at both of its ends, and none that's really beyond them" {
  fixes = [Fix(Point(500_001.8, 5_000_002.4), 0.0), Fix(stop_at_6, 60.0)]
  trip = map_road().locate_trip(fixes, 20.0, 50.0)
  expect (trip.time_at(3.0), trip.time_at(6.0)) == (0.0, 60.0)
  expect trip.time_at(each(2.999, 6.001)) fails :measure_outside(_)
}
