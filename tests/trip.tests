import linref { Fix, Mark, Point, Route, Start, Trip, TripError }
import random
import ./samples { elbow, one_by_one, points, random_marks, road, surveyed, three_laps, timed }

fn follow(fixes: [Fix], start: Start? = none) -> Trip {
  Route(road()).locate_trip(fixes, top_speed: 20.0, reach: 50.0, start: start)
}

fn measures(trip: Trip) -> List<F64?> {
  trip.placements.map(placed => placed.map(at => at.measure.round_to(9)))
}

test "a bus that waits stays on the outbound leg" {
  route = Route(points([(0, 0), (1000, 0), (0, 0)]))
  fixes = timed([(100, 0, 0), (200, 0, 10), (199, 0, 20)])
  expect measures(route.locate_trip(fixes, 20.0, 50.0)) == [100.0, 199.5, 199.5]
  series = route.locate_series(fixes.map(fix => fix.point))
  expect series.map(at => at.measure) == [100.0, 200.0, 1801.0]
}

test "fixes that are too far apart are drawn together, or the later is left out" {
  route = Route(road(), [Mark(:vertex(0), 10.0), Mark(:vertex(1), 11.0)])
  fixes = timed([(100, 0, 0), (140, 0, 1)])
  trip = route.locate_trip(fixes, 20.0, 50.0)
  expect measures(trip) == [10.11, 10.13]
  expect trip.placements.map(at => at?.gap) == [10.0, 10.0]
  expect measures(route.locate_trip(fixes, 20.0, 12.0)) == [10.1, none]
}

test "wild fixes are left out, on the route or off it" {
  var fixes = timed([(100, 0, 0), (900, 0, 1), (130, 3, 3)])
  fixes.insert(2, Fix(Point(1e30, 1e30), 2.0))
  trip = follow(fixes)
  expect measures(trip) == [100.0, none, none, 130.0]
  expect trip.placements[3]?.offset == 3.0
}

test "a known start decides the lap" {
  route = Route(three_laps())
  fixes = timed([(0, 3, 1), (30, 0, 10), (100, 20, 40)])
  expect measures(route.locate_trip(fixes, 20.0, 50.0)) == [397.0, 430.0, 520.0]

  trip = route.locate_trip(fixes, 20.0, 50.0, Start { measure: 0.0, time: 0.0 })
  expect measures(trip) == [0.0, 30.0, 120.0]
}

test "a known start never moves" {
  start = Start { measure: 100.0, time: 0.0 }
  expect measures(follow(timed([(130, 0, 0), (150, 0, 1)]), start)) == [100.0, 120.0]
  expect measures(follow(timed([(10, 0, 1), (90, 0, 2), (900, 0, 3)]), start))
    == [none, 100.0, none]
  expect measures(follow(timed([(990, 0, 1)]), Start { measure: 1000.0, time: 0.0 })) == [1000.0]
}

test "a fix at the known start's time or place gets exactly its measure" (seed: u32) {
  var rng = random.new(seed)
  route = Route(road(), random_marks(edit rng, road()))
  part = 0.1 + 0.8 * rng.float()
  measure = route.start_measure() * (1.0 - part) + route.end_measure() * part
  x = route.point_at(measure).x
  for fix in [Fix(Point(x + 9.0, 1.0), 0.0), Fix(Point(x - 9.0, 1.0), 5.0)] {
    trip = route.locate_trip([fix], 20.0, 50.0, Start { measure, time: 0.0 })
    expect trip.placements[0]?.measure == measure
  }
}

test "a fix snaps to a vertex that's a hair from the known start only if it's ahead and later" {
  route = Route(points([(0, 0), (500, 0), (1000, 0)]))
  (hair, time) = (each(-1e-12, 1e-12), each(0, 1))
  start = Start { measure: 500.0 + hair, time: 0.0 }
  trip = route.locate_trip(timed([(490, 0, time)]), 20.0, 50.0, start)
  expect trip.placements[0]?.measure == if hair < 0.0 and time == 1 { 500.0 } else { start.measure }
}

test "a trip through the marks gives exactly their measures" (seed: u32) {
  var rng = random.new(seed)
  vertices = elbow().map(surveyed)
  marks = random_marks(edit rng, vertices)
  route = Route(vertices, marks)
  fixes = one_by_one(marks.map(mark => route.point_at(mark.measure)))
  trip = route.locate_trip(fixes, 200.0, 5.0)
  expect trip.placements.map(at => at?.measure) == marks.map(mark => some(mark.measure))
}

test "a fix is placed only if its gap is less than the reach" {
  expect follow(timed([(500, 49, 0)])).placements is [some(at)]
    and (at.measure, at.offset) == (500.0, 49.0)
  expect measures(follow(timed([(500, 50, 0)]))) == [none]
  expect measures(follow(timed([(50, 0, 0)]), Start { measure: 100.0, time: 0.0 })) == [none]
  expect measures(follow([])) == []
}

test "fixes with equal times share a place" {
  expect measures(follow(timed([(100, 0, 5), (104, 0, 5)]))) == [102.0, 102.0]
}

test "a time that's out of order is refused, even if its fix is out of reach" {
  y = each(0, 999)
  expect follow(timed([(100, 0, 5), (104, y, 4)])) fails :time_out_of_order(1)
  start = Start { measure: 90.0, time: 5.5 }
  expect follow(timed([(100, y, 5), (104, 0, 6)]), start) fails :time_out_of_order(0)
  expect "{TripError.time_out_of_order(0)}" == "fix 0 is earlier than the known start"
  expect "{TripError.time_out_of_order(1)}" == "fix 1 is earlier than the one before it"
}

test "an unusable point or time is refused, and its fix is named" {
  bad = each(F64.nan(), F64.infinity(), 1e101, -1e101)
  good = Fix(Point(1.0, 1.0), 0.0)
  expect follow([good, Fix(Point(1.0, bad), 1.0)]) fails :bad_point(1)
  expect follow([good, Fix(good.point, bad)]) fails :bad_time(1)
  expect follow([], Start { measure: 0.0, time: bad }) fails :bad_start_time
}

test "an unusable speed or reach is refused" {
  bad = each(0.0, -1.0, F64.nan(), F64.infinity(), 1e101)
  expect Route(road()).locate_trip([], bad, 50.0) fails :bad_speed
  expect Route(road()).locate_trip([], 20.0, bad) fails :bad_reach
}

test "a known start that's off the route is refused" {
  start = Start { measure: each(1001.0, -1.0, F64.nan()), time: 0.0 }
  expect follow([], start) fails :start_off_path(_)
}

fn refusal(fix: Fix, top_speed: F64, reach: F64, start: Start) -> Text? {
  _ = Route(road()).locate_trip([fix], top_speed, reach, start) catch e { return "{e}" }
  none
}

test "of several faults, the speed comes first, and then the reach, the start and the fixes" {
  var fix = Fix(Point(F64.nan(), 0.0), F64.nan())
  var start = Start { measure: 2000.0, time: F64.nan() }
  expect refusal(fix, 0.0, 0.0, start) == "a top speed has to be above 0 and at most 1e100"
  expect refusal(fix, 20.0, 0.0, start) == "a reach has to be above 0 and at most 1e100"
  expect refusal(fix, 20.0, 50.0, start) == "the known start needs a time within ±1e100"
  start.time = 0.0
  expect refusal(fix, 20.0, 50.0, start) == "the known start's measure, 2000, isn't on the path"
  start.measure = 0.0
  expect refusal(fix, 20.0, 50.0, start) == "fix 0 needs coordinates within ±1e100"
  fix.point = Point(5.0, 0.0)
  expect refusal(fix, 20.0, 50.0, start) == "fix 0 needs a time within ±1e100"
}
