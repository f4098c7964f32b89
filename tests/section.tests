import linref { Mark, Point, QueryError, Route, SectionError, Start }
import random
import ./samples { elbow, journey, one_by_one, points, road, three_laps, timed, trail }

fn are_near(found: [F64], expected: [F64]) -> Bool {
  if found.size != expected.size { return false }
  for index, number in found {
    if not number.is_near(expected[index], 1e-9) { return false }
  }

  true
}

// Returns the measure, offset, gap and distance of each pass in turn.
fn located(route: Route, x: F64, y: F64) -> List<F64> {
  route.locate(Point(x, y)).flat_map(at => [at.measure, at.offset, at.gap, at.distance])
}

test "a section keeps its measures, and starts its distances again" {
  route = Route(road())
  section = route.section(200.0, 700.0)
  expect section.start_measure() == 200.0 and section.end_measure() == 700.0
  expect section.length() == 500.0
  expect section.point_at(450.0) == Point(450.0, 0.0)
  expect section.distance_at(450.0) == 250.0 and section.measure_at(100.0) == 300.0
  expect section.point_at(199.0) fails :off_path(_)
  expect section.measure_at(501.0) fails :off_path(_)
  expect route.point_at(199.0) == Point(199.0, 0.0)
}

test "a section is in official measures, and its ends are a route's ends" {
  section = Route(road(), [Mark(:vertex(0), 10.0), Mark(:vertex(1), 12.0)]).section(10.5, 11.5)
  expect section.length() == 500.0
  expect are_near(located(section, 600.0, 4.0), [11.2, 4.0, 4.0, 350.0])
  expect located(section, 246.0, 3.0) == [10.5, 3.0, 5.0, 0.0]
  expect located(section, 754.0, -3.0) == [11.5, -3.0, 5.0, 500.0]
}

test "a section has only its own passes" {
  route = Route(points([(0, 0), (1000, 0), (0, 0)]))
  expect located(route.section(1000.0, 2000.0), 250.0, 5.0) == [1750.0, -5.0, 5.0, 750.0]
  expect located(route.section(100.0, 1900.0), 250.0, 5.0)
    == [250.0, 5.0, 5.0, 150.0, 1750.0, -5.0, 5.0, 1650.0]
}

test "a series on one lap can't skip to the next" {
  route = Route(three_laps())
  series = points([(30, 0), (29, 0), (100, 20)])
  lap = route.section(400.0, 800.0)
  expect lap.locate_series(series).map(at => at.measure) == [429.5, 429.5, 520.0]
  expect route.locate_series(series).map(at => at.measure) == [30.0, 429.0, 520.0]
}

test "a section has sections of its own" {
  lap = Route(three_laps()).section(400.0, 800.0)
  section = lap.section(450.0, 650.0)
  expect section.length() == 200.0
  expect section.slice(450.0, 650.0) == points([(50, 0), (100, 0), (100, 100), (50, 100)])
  expect lap.section(399.0, 650.0) fails QueryError.off_path(_)
}

test "a section follows a trip" {
  lap = Route(three_laps()).section(400.0, 800.0)
  fixes = timed([(30, 0, 10), (100, 20, 40)])
  trip = lap.locate_trip(fixes, 20.0, 50.0, Start { measure: 400.0, time: 0.0 })
  expect trip.placements.filter_map(at => at?.measure) == [430.0, 520.0]
  expect trip.measure_at(20.0) == 460.0 and trip.time_at(460.0) == 20.0
  expect lap.locate_trip(fixes, 20.0, 50.0, Start {
    measure: 0.0,
    time: 0.0,
  }) fails :start_off_path(_)
}

fn slice_refusal(route: Route, from: F64, to: F64) -> Text? {
  _ = route.slice(from, to) catch e { return "{e}" }
  none
}

fn section_refusal(route: Route, from: F64, to: F64) -> Text? {
  _ = route.section(from, to) catch e { return "{e}" }
  none
}

test "a section is refused as its slice is, or else for having no length" {
  route = Route(road())
  expect route.section(700.0, 200.0) fails QueryError.backward
  expect route.section(500.0, 500.0) fails SectionError.no_length

  measures = [F64.nan(), -1.0, -0.0, 0.0, 200.0, 500.0, 700.0, 1000.0, 1001.0, F64.infinity()]
  for from in measures {
    for to in measures {
      own: Text? = if from == to { "the section has no length" } else { none }
      expect section_refusal(route, from, to) == (slice_refusal(route, from, to) else own)
    }
  }
}

test "places that are only rounding apart make no section, even where the coordinates are small" {
  route = Route(points([(-500, 0), (500, 0)]))
  from = each(0.0, 500.0, 900.0)
  expect route.section(from, from + 3e-12) fails SectionError.no_length
  expect route.section(from, from + 5e-12).length().is_near(5e-12, 2e-13)
}

test "a section that's cut at a corner, or within rounding of it, knows nothing of the other leg" {
  route = Route(elbow())
  cut = each(10.0, 10.0 - 1e-14, 10.0 + 1e-14)
  (east, north) = (route.section(0.0, cut), route.section(cut, 20.0))
  expect are_near(located(east, 14.0, -3.0), [10.0, -3.0, 5.0, 10.0])
  expect are_near(located(north, 14.0, -3.0), [10.0, -4.0, 5.0, 0.0])
  expect east.point_at(cut, 1.0).distance_to(Point(10.0, 1.0)) < 1e-12
  expect north.point_at(cut, 1.0).distance_to(Point(9.0, 0.0)) < 1e-12
}

test "a short section of long legs still has both of its passes" {
  route = Route(points([(1_000_000, 300_000), (0, 0), (1_000_000, 300_000)]))
  turn = route.length() / 2.0
  expect route.section(turn - 10.1, turn + 7.3).locate(Point(3.0, 2.0)).size == 2
}

test "a section can have measures that are too large for a mark" {
  route = Route(road(), [Mark(:vertex(0), 0.0), Mark(:distance(1.0), 1e100)])
  section = route.section(2e102, 7e102)
  expect section.start_measure() == 2e102 and section.end_measure() == 7e102
  expect are_near([section.length(), section.distance_at(3e102)], [500.0, 100.0])
}

fn geometry(placements: [linref.Placement]) -> List<F64> {
  placements.flat_map(at => [at.distance, at.offset, at.gap, at.point.x, at.point.y])
}

test "a section places points just as a route that's made from its slice does" (seed: u32) {
  var rng = random.new(seed)
  route = Route(trail(edit rng))
  cuts = List.filled_by(2, _ => route.length() * rng.float()).sorted()
  section = route.section(cuts[0], cuts[1])
  plain = Route(route.slice(cuts[0], cuts[1]))
  expect section.length().is_near(plain.length(), 1e-9)

  series = journey(edit rng, plain, 20)
  for point in series {
    expect are_near(geometry(section.locate(point, 0.5)), geometry(plain.locate(point, 0.5)))
  }

  // A tiny slice's own route has a lower limit than the section keeps.
  near = series.filter(point => max(point.x.abs(), point.y.abs()) <= 1e5 * plain.length())
  expect are_near(geometry(section.locate_series(near)), geometry(plain.locate_series(near)))
  fixes = one_by_one(series)
  trips = [section, plain].map(way => way.locate_trip(fixes, 3.0, 2.0).placements)
  expect are_near(geometry(trips[0].filter_map(at => at)), geometry(trips[1].filter_map(at => at)))

  for cut in cuts {
    end = route.point_at(cut)
    expect section.locate(end).any(at => at.measure == cut and at.point == end)
  }
}
