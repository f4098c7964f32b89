// A trip's measure at a time, and the time that it arrived at a measure.
import linref { Fix, Mark, Point, Route, Start, Trip }
import random
import ./samples { one_by_one, points, random_marks, road, three_laps, timed }

test "a trip reached the place where it waits at the start of the wait" {
  route = Route(points([(0, 0), (1000, 0), (0, 0)]))
  trip = route.locate_trip(timed([(100, 0, 0), (200, 0, 10), (199, 0, 20)]), 20.0, 50.0)
  expect trip.placements[each(1, 2)] is some(at) and trip.time_at(at.measure) == 10.0
  expect trip.measure_at(15.0) == 199.5
}

test "only the placed fixes count, and what's outside them is refused" {
  var fixes = timed([(100, 0, 0), (900, 0, 1), (130, 3, 3), (130, 99, 4)])
  fixes.insert(2, Fix(Point(1e30, 1e30), 2.0))
  trip = Route(road()).locate_trip(fixes[..each(4, 5)], 20.0, 50.0)
  expect trip.measure_at(2.0) == 120.0
  expect trip.time_at(115.0) == 1.5
  for time in [-0.5, 3.5, F64.nan()] { expect trip.measure_at(time) fails :time_outside(_) }
  for measure in [99.0, 131.0, F64.nan()] { expect trip.time_at(measure) fails :measure_outside(_) }
}

test "a trip moves evenly by distance, and not by measure" {
  marks = [Mark(:vertex(0), 0.0), Mark(:distance(100.0), 10.0), Mark(:vertex(1), 20.0)]
  trip = Route(road(), marks).locate_trip(timed([(0, 0, 0), (200, 0, 20)]), 20.0, 50.0)
  expect trip.measure_at(10.0) == 10.0
  expect trip.time_at(5.0) == 5.0
}

test "the known start counts, even with no fixes" {
  route = Route(three_laps())
  start = Start { measure: 0.0, time: 0.0 }
  trip = route.locate_trip(timed([(0, 3, 1), (30, 0, 10), (100, 20, 40)]), 20.0, 50.0, start)
  expect (trip.measure_at(0.0), trip.time_at(0.0)) == (0.0, 0.0)

  empty = route.locate_trip([], 20.0, 50.0, Start { measure: 7.0, time: 3.0 })
  expect (empty.measure_at(3.0), empty.time_at(7.0)) == (7.0, 3.0)
  expect empty.measure_at(3.5) fails :time_outside(_)
}

test "with only a known start, a trip answers for its time and, to within rounding, its measure" {
  start = Start { measure: 7.0, time: 3.0 }
  trip = Route(road()).locate_trip(timed([(500, 60, 4)]), 20.0, 50.0, start)
  expect trip.placements is [none]
  expect trip.time_at(each(6.999999999999999, 7.000000000000001)) == 3.0
  expect (trip.time_at(7.001) fails e)
    and "{e}" == "the trip's known places don't span the measure 7.001"
  expect (trip.measure_at(4.0) fails e) and "{e}" == "the trip's known places don't span the time 4"
}

test "a trip with nothing placed refuses every time and measure" {
  trip = Route(road()).locate_trip(timed([(500, 50, 0)])[..each(0, 1)], 20.0, 50.0)
  expect trip.measure_at(0.0) fails :time_outside(_)
  expect trip.time_at(each(0.0, 500.0)) fails :measure_outside(_)
}

test "times and measures are exact at the waypoints, and even between them" (seed: u32) {
  var rng = random.new(seed)
  route = Route(road(), random_marks(edit rng, road()))
  var time = 1000.0 * rng.normal(), x = 100.0 * rng.float()
  var last = Start { measure: route.measure_at(x), time }, arrived = time
  fixes = List.filled_by(30, _ => {
    if rng.chance(0.8) { time += 0.1 + 3.0 * rng.float() }
    x += 20.0 + 25.0 * rng.normal()
    Fix(Point(x, 20.0 * rng.normal()), time)
  })

  trip = route.locate_trip(fixes, 20.0, 50.0, last)
  for index, fix in fixes {
    at = trip.placements[index] else continue
    from = route.distance_at(last.measure)
    if at.distance > from + 1e-9 { arrived = fix.time }
    expect trip.measure_at(fix.time) == at.measure
    expect trip.time_at(at.measure) == arrived

    part = 0.01 + 0.98 * rng.float()
    between = last.time + part * (fix.time - last.time)
    measure = trip.measure_at(between)
    expect route.distance_at(measure).is_near(from + part * (at.distance - from), 1e-8)
    if at.distance > from + 0.01 { expect trip.time_at(measure).is_near(between, 1e-6) }
    last = Start { measure: at.measure, time: fix.time }
  }
}

// Runs 1,000 north-east, in map coordinates.
fn map_road() -> Route { Route(points([(500_000, 5_000_000), (500_600, 5_000_800)])) }

const stop_at_6 = Point(500_003.6, 5_000_004.8)

test "a bus reached its stop when it arrived, though rounding leaves it a hair short" {
  route = map_road()
  step = each(600, 1)
  wait = one_by_one(List.filled(600 / step + 1, stop_at_6), interval: F64(step), first: 60.0)
  fixes = [Fix(route.point_at(0.0), 0.0)] + wait + [Fix(route.point_at(1000.0), 720.0)]
  trip = route.locate_trip(fixes, 20.0, 50.0)
  expect trip.time_at(6.0) == 60.0
  expect trip.time_at(3.0).is_near(30.0, 1e-8)
  expect trip.time_at(6.001).is_near(660.00006, 1e-6)
}

test "a trip reached the measures at both of its ends, and none that's really beyond them" {
  fixes = [Fix(Point(500_001.8, 5_000_002.4), 0.0), Fix(stop_at_6, 60.0)]
  trip = map_road().locate_trip(fixes, 20.0, 50.0)
  expect (trip.time_at(3.0), trip.time_at(6.0)) == (0.0, 60.0)
  expect trip.time_at(each(2.999, 6.001)) fails :measure_outside(_)
}

// A straight road of 1,000, whose measure is `first` at its start and rises by `rate` for each 1.
// Its stops are asked for by the measures that a user would work out, and not by those that the
// trip gave. So the two differ by rounding, in either direction.
type Road { origin: Point, first: F64, rate: F64 }

fn Road.point(self, along: Int) -> Point {
  Point(@origin.x + 0.6 * F64(along), @origin.y + 0.8 * F64(along))
}

fn Road.measure(self, along: F64) -> F64 { (@first + @rate * along).round_to(9) }

// The marks are anywhere, so the stops may be far beyond them.
fn Road.route(self, edit rng: random.Rng) -> Route {
  count = if @rate != 1.0 { 2 } else if @first != 0.0 { 1 } else { 0 }
  first = rng.below(900)
  marked = [first, first + rng.between(1, 100)]
  marks = marked[..count].map(along => Mark(:point(@point(along)), @measure(F64(along))))
  step = [1, 10, 1000][rng.below(3)]
  Route(List.filled_by(1000 / step + 1, index => @point(index * step)), marks)
}

fn any_road(edit rng: random.Rng) -> Road {
  Road {
    origin: if rng.chance(0.5) { Point(0.0, 0.0) } else { Point(500_000.0, 5_000_000.0) },
    first: [0.0, -0.3, 16.1, 1000.3][rng.below(4)],
    rate: [1.0, 0.001, 3.3][rng.below(3)],
  }
}

// Reaches stop i at the time 1000 i, and waits there for 600.
fn calling_at(edit rng: random.Rng, road: Road, stops: [Int]) -> Trip {
  var route = road.route(edit rng), fixes = List<Fix>()
  if rng.chance(0.3) {
    route = route.section(road.measure(0.5), road.measure(999.5))
  }

  for index, stop in stops {
    for second in 0..=600 by [20, 600][rng.below(2)] {
      fixes.push(Fix(road.point(stop), F64(1000 * index + second)))
    }
  }

  if rng.chance(0.5) { return route.locate_trip(fixes, 20.0, 50.0) }
  start = Start { measure: route.locate(fixes[0].point)[0].measure, time: 0.0 }
  route.locate_trip(fixes[1..], 20.0, 50.0, start)
}

fn any_stops(edit rng: random.Rng) -> List<Int> {
  var stops = List.filled_by(rng.between(1, 6), _ => rng.between(1, 999)).sorted()
  stops.dedup()
  stops
}

test "a trip reached each stop when it arrived, and what's really beyond it when it left" (
  seed: u32,
) {
  var rng = random.new(seed)
  (road, stops) = (any_road(edit rng), any_stops(edit rng))
  trip = calling_at(edit rng, road, stops)
  for index, stop in stops {
    arrival = F64(1000 * index)
    expect trip.time_at(road.measure(F64(stop))) == arrival

    (short, beyond) = (road.measure(F64(stop) - 1e-4), road.measure(F64(stop) + 1e-4))
    if index == 0 {
      expect trip.time_at(short) fails :measure_outside(_)
    } else {
      expect arrival - 0.1 < trip.time_at(short) < arrival
    }

    if index == stops.size - 1 {
      expect trip.time_at(beyond) fails :measure_outside(_)
    } else {
      expect arrival + 600.0 < trip.time_at(beyond) < arrival + 600.1
    }
  }
}

test "a greater measure never gets an earlier time, however near a stop" (seed: u32) {
  var rng = random.new(seed)
  (road, stops) = (any_road(edit rng), any_stops(edit rng))
  trip = calling_at(edit rng, road, stops)
  measures = List.filled_by(300, _ => {
    hair = road.rate * rng.normal() * F64(10.0).powi(-rng.between(5, 15))
    road.measure(F64(stops[rng.below(stops.size)])) + hair
  })

  var times = List<F64>()
  for measure in measures.sorted() {
    times.push(trip.time_at(measure) catch _ { continue })
  }

  expect times.is_sorted()
}

test "a measure that's off the route is refused, however near the trip came" {
  road = Road { origin: Point(500_000.0, 5_000_000.0), first: 16.1, rate: 0.001 }
  whole = Route([road.point(0), road.point(1000)], [Mark(:vertex(0), 16.1), Mark(:vertex(1), 17.1)])
  route = each(whole, whole.section(16.2, 16.9))
  (first, last) = (route.start_measure(), route.end_measure())
  fixes = [Fix(route.point_at(first), 0.0), Fix(route.point_at(last), 100.0)]
  trip = route.locate_trip(fixes, 20.0, 50.0)
  expect (trip.time_at(first), trip.time_at(last)) == (0.0, 100.0)
  expect trip.time_at(each(first.nextafter(0.0), last.nextafter(99.0))) fails :measure_outside(_)
}
