// A trip's stops are asked for by the measures that a user would work out, and not by those that
// the trip gave. So the two differ by rounding, in either direction.
import linref { Fix, Mark, Point, Route, Start, Trip }
import random

// A straight road of 1,000, whose measure is `first` at its start and rises by `rate` for each 1.
type Road { origin: Point, first: F64, rate: F64 }

fn Road.point(self, along: Int) -> Point {
  Point(@origin.x + 0.6 * F64(along), @origin.y + 0.8 * F64(along))
}

fn Road.measure(self, along: F64) -> F64 { (@first + @rate * along).round_to(9) }

// The marks are anywhere, so the stops may be far beyond them.
fn Road.route(self, edit rng: random.Rng) -> Route {
  count = if @rate != 1.0 { 2 } else if @first != 0.0 { 1 } else { 0 }
  first = rng.below(900)
  marked = [first, first + rng.between(1, 100)]
  marks = marked[..count].map(along => Mark(:point(@point(along)), @measure(F64(along))))
  step = [1, 10, 1000][rng.below(3)]
  Route(List.filled_by(1000 / step + 1, index => @point(index * step)), marks)
}

fn any_road(edit rng: random.Rng) -> Road {
  Road {
    origin: if rng.chance(0.5) { Point(0.0, 0.0) } else { Point(500_000.0, 5_000_000.0) },
    first: [0.0, -0.3, 16.1, 1000.3][rng.below(4)],
    rate: [1.0, 0.001, 3.3][rng.below(3)],
  }
}

// Reaches stop i at the time 1000 i, and waits there for 600.
fn calling_at(edit rng: random.Rng, road: Road, stops: [Int]) -> Trip {
  var route = road.route(edit rng), fixes = List<Fix>()
  if rng.chance(0.3) {
    route = route.section(road.measure(0.5), road.measure(999.5))
  }

  for index, stop in stops {
    for second in 0..=600 by [20, 600][rng.below(2)] {
      fixes.push(Fix(road.point(stop), F64(1000 * index + second)))
    }
  }

  if rng.chance(0.5) { return route.locate_trip(fixes, 20.0, 50.0) }
  start = Start { measure: route.locate(fixes[0].point)[0].measure, time: 0.0 }
  route.locate_trip(fixes[1..], 20.0, 50.0, start)
}

fn any_stops(edit rng: random.Rng) -> List<Int> {
  var stops = List.filled_by(rng.between(1, 6), _ => rng.between(1, 999)).sorted()
  stops.dedup()
  stops
}

test "a trip reached each stop when it arrived, and what's really beyond it when it left" (
  seed: u32,
) {
  var rng = random.new(seed)
  (road, stops) = (any_road(edit rng), any_stops(edit rng))
  trip = calling_at(edit rng, road, stops)
  for index, stop in stops {
    arrival = F64(1000 * index)
    expect trip.time_at(road.measure(F64(stop))) == arrival

    (short, beyond) = (road.measure(F64(stop) - 1e-4), road.measure(F64(stop) + 1e-4))
    if index == 0 {
      expect trip.time_at(short) fails :measure_outside(_)
    } else {
      expect arrival - 0.1 < trip.time_at(short) < arrival
    }

    if index == stops.size - 1 {
      expect trip.time_at(beyond) fails :measure_outside(_)
    } else {
      expect arrival + 600.0 < trip.time_at(beyond) < arrival + 600.1
    }
  }
}

test "a greater measure never gets an earlier time, however near a stop" (seed: u32) {
  var rng = random.new(seed)
  (road, stops) = (any_road(edit rng), any_stops(edit rng))
  trip = calling_at(edit rng, road, stops)
  measures = List.filled_by(300, _ => {
    hair = road.rate * rng.normal() * F64(10.0).powi(-rng.between(5, 15))
    road.measure(F64(stops[rng.below(stops.size)])) + hair
  })

  var times = List<F64>()
  for measure in measures.sorted() {
    times.push(trip.time_at(measure) catch _ { continue })
  }

  expect times.is_sorted()
}

test "a measure that's off the route is refused, however near the trip came" {
  road = Road { origin: Point(500_000.0, 5_000_000.0), first: 16.1, rate: 0.001 }
  whole = Route([road.point(0), road.point(1000)], [Mark(:vertex(0), 16.1), Mark(:vertex(1), 17.1)])
  route = each(whole, whole.section(16.2, 16.9))
  (first, last) = (route.start_measure(), route.end_measure())
  fixes = [Fix(route.point_at(first), 0.0), Fix(route.point_at(last), 100.0)]
  trip = route.locate_trip(fixes, 20.0, 50.0)
  expect (trip.time_at(first), trip.time_at(last)) == (0.0, 100.0)
  expect trip.time_at(each(first.nextafter(0.0), last.nextafter(99.0))) fails :measure_outside(_)
}
