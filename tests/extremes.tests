// Numbers from the ends of the allowed range, mixed with ordinary ones.
import linref { Fix, Mark, Placement, Point, Route, SectionError, Start }
import random
import ./samples { grid_walk, one_by_one }

fn awkward(edit rng: random.Rng) -> F64 {
  sizes = [0.0, 5e-324, 1e-200, 1e-99, 1e-15, 1.0, 1.0000000000000002, 3.0, 1e15, 1e99, 1e100]
  sizes[rng.below(sizes.size)] * if rng.chance(0.5) { 1.0 } else { -1.0 }
}

fn awkward_points(edit rng: random.Rng) -> List<Point> {
  List.filled_by(rng.between(2, 6), _ => Point(awkward(edit rng), awkward(edit rng)))
}

fn is_on(route: Route, at: Placement) -> Bool {
  route.start_measure() <= at.measure <= route.end_measure()
    and [at.measure, at.offset, at.gap, at.point.x, at.point.y].all(number => number.is_finite())
}

// Places a series, without the points that are refused as too far.
fn place_series(route: Route, series: [Point]) -> List<Placement> {
  var kept = copy series
  loop {
    return route.locate_series(kept) catch :too_far(index) {
      expect max(kept[index].x.abs(), kept[index].y.abs()) > 1e5 * route.length()
      _ = kept.remove(index)
      continue
    }
  }
}

test "any route that's accepted answers every call with finite numbers" (seed: u32) {
  var rng = random.new(seed)
  vertices = awkward_points(edit rng)
  marks = List.filled_by(rng.below(3), index => Mark(:vertex(index), awkward(edit rng)))
  route = Route(vertices, marks) catch _ { return }
  expect route.slice(route.start_measure(), route.end_measure()) == vertices

  series = awkward_points(edit rng)
  for point in series {
    passes = route.locate(point)
    expect not passes.is_empty() and passes.all(at => is_on(route, at))
  }

  for at in place_series(route, series) {
    expect is_on(route, at)
    point = route.point_at(at.measure, awkward(edit rng))
    expect point.x.is_finite() and point.y.is_finite()
  }
}

test "any trip that's accepted keeps to its limits, and answers with finite numbers" (seed: u32) {
  var rng = random.new(seed)
  vertices = awkward_points(edit rng)
  marks = List.filled_by(rng.below(3), index => Mark(:vertex(index), awkward(edit rng)))
  route = Route(vertices, marks) catch _ { return }
  series = if rng.chance(0.5) { vertices } else { awkward_points(edit rng) }
  times = List.filled_by(series.size + 1, _ => awkward(edit rng)).sorted()
  fixes = List.filled_by(series.size, index => Fix(series[index], times[index + 1]))
  (top_speed, reach) = (awkward(edit rng).abs(), awkward(edit rng).abs())
  if top_speed == 0.0 or reach == 0.0 { return }
  start = Start { measure: route.measure_at(route.length() * rng.float()), time: times[0] }
  trip = route.locate_trip(fixes, top_speed, reach, if rng.chance(0.5) { start } else { none })

  rounding = 1e-99 + 1e-13 * (route.length() + vertices[0].x.abs() + vertices[0].y.abs())
  var latest: (F64, F64)? = none
  for index, fix in fixes {
    at = trip.placements[index] else continue
    expect is_on(route, at) and at.gap < reach
    expect trip.measure_at(fix.time) == at.measure and trip.time_at(at.measure) <= fix.time
    if latest is some((time, distance)) {
      expect 0.0 <= at.distance - distance <= top_speed * (fix.time - time) + rounding
      expect trip.time_at(trip.measure_at((time + fix.time) / 2.0)) <= fix.time
    }

    latest = (fix.time, at.distance)
  }
}

test "the units of length and time don't change a trip" (seed: u32) {
  var rng = random.new(seed)
  (vertices, series) = (grid_walk(edit rng, 8), grid_walk(edit rng, 20))
  scale = F64(1.0).ldexp(each(-250, 300))
  trips = [1.0, scale].map(unit => {
    fixes = one_by_one(series.map(point => Point(point.x * unit, point.y * unit)), interval: unit)
    route = Route(vertices.map(point => Point(point.x * unit, point.y * unit)))
    route.locate_trip(fixes, 1.0, 1.7 * unit).placements.map(at => (at?.measure else -unit) / unit)
  })

  for index, measure in trips[0] { expect trips[1][index].is_near(measure, 1e-9) }
}

test "the unit of length doesn't change the answers" (seed: u32) {
  var rng = random.new(seed)
  vertices = grid_walk(edit rng, 8)
  series = grid_walk(edit rng, 6)
  scale = F64(1.0).ldexp(each(-250, 300))
  plain = Route(vertices)
  scaled = Route(vertices.map(point => Point(point.x * scale, point.y * scale)))
  moved = series.map(point => Point(point.x * scale, point.y * scale))
  expect scaled.locate(moved[0]).size == plain.locate(series[0]).size
  expected = plain.locate_series(series)
  for index, at in scaled.locate_series(moved) {
    expect (at.measure / scale).is_near(expected[index].measure, 1e-9)
  }
}

// Takes steps of every size down to mere rounding, and often the same step many times over.
fn stumble(edit rng: random.Rng) -> List<Point> {
  var place = Point(1.0, 1.0), step = Point(1.0, 0.0)
  List.filled_by(rng.between(2, 200), _ => {
    if rng.chance(0.2) {
      size = F64(10.0).powi(if rng.chance(0.7) { -rng.between(13, 15) } else { -rng.below(13) })
      step = Point(size * rng.normal(), size * rng.normal())
    }

    place = Point(place.x + step.x, place.y + step.y)
    place
  })
}

test "among steps as small as rounding, a nearest pass is found, and none twice" (seed: u32) {
  var rng = random.new(seed)
  vertices = [Point(0.0, 0.0)] + stumble(edit rng)
  route = Route(vertices, [Mark(:vertex(rng.below(vertices.size)), 0.0)])
  for _ in 0..10 {
    near = vertices[rng.below(vertices.size)]
    away = F64(10.0).powi(-rng.below(16))
    point = Point(near.x + away * rng.normal(), near.y + away * rng.normal())
    passes = route.locate(point)
    expect not passes.is_empty()
    for index in 1..passes.size { expect passes[index - 1].distance < passes[index].distance }

    rounding = 2e-14 * (route.length() + point.x.abs() + point.y.abs())
    nearest_vertex = vertices.map(vertex => vertex.distance_to(point)).min() else never
    expect passes.all(pass => pass.gap <= nearest_vertex + rounding)
  }
}

test "any section that's accepted keeps its ends, points and marks, and answers every call" (
  seed: u32,
) {
  var rng = random.new(seed)
  vertices = if rng.chance(0.5) { awkward_points(edit rng) } else { stumble(edit rng) }
  indexes = List.filled_by(rng.below(3), _ => rng.below(vertices.size)).sorted()
  stated = indexes.map(_ => awkward(edit rng)).sorted()
  marks = List.filled_by(indexes.size, i => Mark(:vertex(indexes[i]), stated[i]))
  var route = Route(vertices, marks) catch _ { return }
  rounding = 1e-99 + 1e-14 * (route.length() + vertices[0].x.abs() + vertices[0].y.abs())
  for _ in 0..6 {
    cuts = List.filled_by(2, _ => {
      measure = match rng.below(3) {
        0 => awkward(edit rng)
        1 => (rng.choice(stated) else 0.0).nextafter(awkward(edit rng))
        else => route.measure_at(route.length() * rng.float())
      }

      measure.clamp(route.start_measure(), route.end_measure())
    })

    (from, to) = (min(cuts[0], cuts[1]), max(cuts[0], cuts[1]))
    section = route.section(from, to) catch SectionError.no_length { continue }
    shape = route.slice(from, to)
    expect section.start_measure() == from and section.end_measure() == to
    expect section.slice(from, to) == shape
    for measure in stated.filter(measure => from <= measure <= to) {
      expect section.measure_at(section.distance_at(measure)) == measure
    }

    // A cut can round to just beyond the range that `locate` accepts.
    usable = shape.filter(point => max(point.x.abs(), point.y.abs()) <= 1e100)
    expect usable.all(point => section.locate(point).all(at => at.gap <= rounding))
    series = awkward_points(edit rng)
    expect series.all(point => section.locate(point).all(at => is_on(section, at)))
    expect place_series(section, series).all(at => is_on(section, at))
    trip = section.locate_trip(usable.last_items(1).map(point => Fix(point, 1e100)), 1e100, 1e100)
    expect trip.placements.all(placed => placed is some(at) and is_on(section, at))
    route = section
  }
}

test "a section is accepted even if its cut rounds to beyond the largest coordinate" {
  vertices = [
    Point(0.0, 0.0),
    Point(0.0, 1e100),
    Point(0.0, 0.0),
    Point(1e100, 0.0),
    Point(0.0, 0.0),
  ]
  route = Route(vertices, [Mark(:vertex(2), -1e15), Mark(:vertex(3), -1e-200)])
  (from, to) = (-1714569620996078.0, -9.999999999999998e-201)
  outer = route.section(-1738359476745832.5, 0.0)
  shape = outer.slice(from, to)
  expect shape.any(point => point.x > 1e100)
  expect outer.section(from, to).slice(from, to) == shape
}
