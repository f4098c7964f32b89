// Runs each call on large routes, checks the answers, and prints how long they took. An argument
// sets the number of vertices and of points.
import linref { Fix, Mark, Point, Route }
import math { tau }
import random
import ./models/closest { closest_placement }

data Wrong { what: Text }

Wrong is Shown {
  fn text(self) -> Text { "wrong: {@what}" }
}

fn check(what: Str, holds: Bool) {
  if not holds { fail Wrong { what } }
}

// A winding road with a vertex every 10 m, in coordinates like a national grid's.
fn road(edit rng: random.Rng, size: Int) -> List<Point> {
  var place = Point(500_000.0, 5_000_000.0), heading = 0.0
  List.filled_by(size, _ => {
    heading += 0.1 * rng.normal()
    place = Point(place.x + 10.0 * heading.cos(), place.y + 10.0 * heading.sin())
    place
  })
}

// Goes around the same circle many times.
fn laps(size: Int, lap_size: Int) -> List<Point> {
  List.filled_by(size, index => {
    angle = tau * F64(index % lap_size) / F64(lap_size)
    Point(F64(lap_size) * angle.cos(), F64(lap_size) * angle.sin())
  })
}

// Returns evenly spaced places on the route, and a fix for each that's about 5 m off.
fn drive(edit rng: random.Rng, route: Route, size: Int) -> (List<Point>, List<Point>) {
  places = List.filled_by(
    size,
    index => route.point_at(route.measure_at(route.length() * F64(index) / F64(size))),
  )
  (places, places.map(at => Point(at.x + 5.0 * rng.normal(), at.y + 5.0 * rng.normal())))
}

// `known` is some placement that keeps the order, so the answer has to be at least as close.
fn time_series(name: Str, route: Route, fixes: [Point], known: [Point]) {
  start = Clock.monotonic()
  placements = route.locate_series(fixes)
  Console.print("{name}, {fixes.size} points: {Clock.monotonic() - start}")

  var cost = 0.0, known_cost = 0.0
  for index, at in placements {
    check("{name} moved backward", index == 0 or placements[index - 1].measure <= at.measure)
    cost += at.gap * at.gap
    known_cost += fixes[index].distance_to(known[index]).powi(2)
  }

  check("{name} isn't the closest", placements.size == fixes.size and cost <= known_cost)
}

// Checks the cost against a slow search that's sure to find the least.
fn compare_series(name: Str, vertices: [Point], fixes: [Point]) {
  cost = Route(vertices).locate_series(fixes).sum(at => at.gap * at.gap)
  least = closest_placement(vertices, fixes).cost
  check("{name} costs {cost}, and the least is {least}", cost.is_near(least, 1e-8 * least))
}

fn compare_with_search(edit rng: random.Rng) {
  for (name, vertices) in [("a road", road(edit rng, 300)), ("six laps", laps(300, 50))] {
    (_, fixes) = drive(edit rng, Route(vertices), 600)
    compare_series(name, vertices, fixes)
    compare_series("{name}, turning back", vertices, fixes[..400] + fixes[200..400].reversed())

    var strays = copy fixes
    for index in 30..strays.size by 60 { strays[index].x += 500.0 }
    compare_series("{name} with ten fixes 500 m out", vertices, strays)
  }
}

// Logs a fix each second, about 5 m from each distance. One in a hundred is wild: a few hundred
// meters out, anywhere on the route, or at (0, 0). The distances keep to the top speed, so the
// answer mustn't cost more than they do.
fn time_trip(edit rng: random.Rng, name: Str, route: Route, distances: [F64]) {
  (top_speed, reach) = (30.0, 50.0)
  var known_cost = 0.0
  fixes = List.filled_by(distances.size, second => {
    place = route.point_at(route.measure_at(distances[second]))
    point = match rng.below(300) {
      0 => Point(place.x + 300.0 * rng.normal(), place.y + 300.0 * rng.normal())
      1 => route.point_at(route.measure_at(route.length() * rng.float()))
      2 => Point(0.0, 0.0)
      else => Point(place.x + 5.0 * rng.normal(), place.y + 5.0 * rng.normal())
    }

    known_cost += min(point.distance_to(place), reach).powi(2)
    Fix(point, F64(second))
  })

  start = Clock.monotonic()
  trip = route.locate_trip(fixes, top_speed, reach)
  Console.print("{name}, {fixes.size} fixes: {Clock.monotonic() - start}")

  var cost = 0.0, latest: (Int, F64)? = none
  for second, placed in trip.placements {
    cost += (placed?.gap else reach).powi(2)
    at = placed else continue
    check("{name} is out of reach", at.gap < reach)
    if latest is some((then, distance)) {
      stride = top_speed * F64(second - then)
      check("{name} moved backward or too fast", 0.0 <= at.distance - distance <= stride + 1e-6)
    }

    latest = (second, at.distance)
  }

  check("{name} isn't the cheapest", trip.placements.size == fixes.size and cost <= known_cost)
}

// With 100,000 vertices, the road's logs are a day long.
fn time_trips(edit rng: random.Rng, route: Route, size: Int) {
  seconds = size * 864 / 1000
  steady = List.filled_by(seconds, second => route.length() * F64(second) / F64(seconds))
  time_trip(edit rng, "a trip", route, steady)

  stopping =
    List.filled_by(seconds, second => 19.0 * F64(second / 300 * 180 + min(second % 300, 180)))
  time_trip(edit rng, "a trip that waits two minutes in five", route, stopping)
  time_trip(edit rng, "a parked trip", route, List.filled(seconds, route.length() / 2.0))
  time_trip(
    edit rng,
    "a trip of 20 laps",
    Route(laps(size / 5, size / 100)),
    steady[..seconds / 10],
  )
}

fn compare_trip_with_series(route: Route, points: [Point]) {
  fixes = List.filled_by(points.size, index => Fix(points[index], F64(index)))
  trip = route.locate_trip(fixes, 1e100, 1e100)
  for index, expected in route.locate_series(points) {
    is_same = trip.placements[index] is some(at) and at.distance.is_near(expected.distance, 1e-6)
    check("a trip with no real limits isn't a series", is_same)
  }
}

fn time_lookups(route: Route, marks: [Mark], vertices: [Point], fixes: [Point]) {
  var start = Clock.monotonic()
  for fix in fixes {
    check("a fix wasn't located", route.locate(fix)[0].gap < 50.0)
  }

  Console.print("locate, {fixes.size} points: {Clock.monotonic() - start}")

  start = Clock.monotonic()
  var joined: List<Point> = [vertices[0]], from = route.start_measure()
  for mark in marks {
    passes = route.locate(route.point_at(mark.measure))
    check("a mark isn't exact", passes.any(pass => pass.measure == mark.measure))
    joined.extend(route.slice(from, mark.measure)[1..])
    from = mark.measure
  }

  joined.extend(route.slice(from, route.end_measure())[1..])
  check("slices lost a vertex", joined == vertices)
  Console.print("point_at, locate and slice, {marks.size} marks: {Clock.monotonic() - start}")
}

fn time_sections(route: Route, marks: [Mark], fixes: [Point], places: [Point]) {
  var start = Clock.monotonic()
  (from, to) = (route.measure_at(0.1 * route.length()), route.measure_at(0.9 * route.length()))
  section = route.section(from, to)
  Console.print("a section of four fifths: {Clock.monotonic() - start}")
  check("a section's ends moved", section.start_measure() == from and section.end_measure() == to)
  check("a section isn't its slice", section.slice(from, to) == route.slice(from, to))
  for mark in marks.filter(mark => from <= mark.measure <= to) {
    passes = section.locate(route.point_at(mark.measure))
    check("a section's mark isn't exact", passes.any(pass => pass.measure == mark.measure))
  }

  (first, until) = (fixes.size / 5, fixes.size * 4 / 5)
  time_series("a drive on it", section, fixes[first..until], places[first..until])

  start = Clock.monotonic()
  var length = 0.0, cut = route.start_measure()
  for next in marks.map(mark => mark.measure) + [route.end_measure()] {
    length += route.section(cut, next).length()
    cut = next
  }

  Console.print("{marks.size + 1} adjoining sections: {Clock.monotonic() - start}")
  check("sections don't add up", length.is_near(route.length(), 1e-6))
}

// However many vertices come before it, a lap's measure is at the lap's start, and a measure that's
// a ten-millionth of a lap short isn't.
fn check_corners(size: Int) {
  lap_size = size / 10
  vertices = laps(10 * lap_size + 1, lap_size)
  track = Route(vertices, [Mark(:vertex(0), 1000.3), Mark(:vertex(10 * lap_size), 1004.3)])
  for (lap, measure) in [(1, 1000.7), (7, 1003.1), (9, 1003.9)] {
    check("a corner was missed", track.point_at(measure) == vertices[0])
    check("a corner reaches too far", track.point_at(measure - 4e-8) != vertices[0])
    passes = track.section(measure, 1004.3).locate(Point(vertices[0].x + 5.0, 0.0))
    check("a section lost a pass", passes.size == 11 - lap and passes[0].measure == measure)
  }
}

fn main() {
  size = match Env.args() {
    [text] => text.to_int() else fail Wrong { what: "the size isn't a number" }
    else => 100_000
  }

  var rng = random.new(1)
  vertices = road(edit rng, size)
  marks = List.filled_by(size / 100, index => Mark(:vertex(100 * index + 50), 1.003 * F64(index)))
  start = Clock.monotonic()
  route = Route(vertices, marks)
  Console.print("new, {size} vertices: {Clock.monotonic() - start}")

  (places, fixes) = drive(edit rng, route, size)
  time_lookups(route, marks, vertices, fixes)
  time_series("a drive", route, fixes, places)
  time_sections(route, marks, fixes, places)
  check_corners(size)

  var strays = copy fixes
  for index in size / 20..size by size / 10 { strays[index].x += 2000.0 }
  time_series("a drive with ten fixes 2 km out", route, strays, places)

  parked = List.filled(size, places[size / 2])
  jitter = parked.map(at => Point(at.x + 5.0 * rng.normal(), at.y + 5.0 * rng.normal()))
  time_series("parked", route, jitter, parked)

  track = Route(laps(size / 5, size / 500))
  (lap_places, lap_fixes) = drive(edit rng, track, size / 5)
  time_series("100 laps", track, lap_fixes, lap_places)

  // A series that doesn't follow the route at all is the slow case.
  short = Route(vertices[..min(size / 50, 10_000)])
  (_, forward) = drive(edit rng, short, min(size / 50, 10_000))
  time_series("the wrong way", short, forward.reversed(), List.filled(forward.size, vertices[0]))
  compare_with_search(edit rng)
  time_trips(edit rng, route, size)
  compare_trip_with_series(route, fixes)
  compare_trip_with_series(route, jitter[..size / 5])
}
