// A section's marks and measures are those of the route that it came from.
import linref { Mark, Place, Point, Route, SectionError }
import random
import ./samples { coarse_clusters, grid_walk, points, road, surveyed, trail }

test "a section's measures change their rate at the marks, and only there" {
  marks = [Mark(:distance(200.0), 1.0), Mark(:distance(400.0), 2.0), Mark(:distance(500.0), 6.0)]
  route = Route(road(), marks)
  section = route.section(1.5, 10.0)
  expect [0.0, 50.0, 100.0, 150.0, 250.0].map(d => section.measure_at(d))
    == [1.5, 1.75, 2.0, 4.0, 8.0]
  expect route.section(0.25, 0.75).measure_at(50.0) == 0.5
  expect route.section(10.0, 18.0).measure_at(50.0) == 12.0
}

test "a mark is exact, and so is the end of a section that's cut at it or a hair from it" {
  corner = Point(500.0, 0.0)
  mark = Mark(each(:vertex(1), :distance(500.0), :point(corner)), 0.0)
  route = Route(points([(0, 0), (500, 0), (500, 500)]), [mark])
  hair = each(0.0, 5e-324, 1e-20, 6e-14, 1e-12, 5e-12, 2e-11)
  (from, to) = each((-hair, 300.3), (-300.3, hair))

  var section = copy route
  for _ in 0..3 {
    section = section.section(from, to)
    expect section.start_measure() == from and section.end_measure() == to
    expect section.slice(from, to) == route.slice(from, to)
    expect section.measure_at(section.distance_at(0.0)) == 0.0
    expect section.point_at(0.0) == corner
    expect section.locate(corner).map(at => at.measure) == [0.0]
  }
}

test "a section keeps a mark that shares its first measure with other vertices" {
  (vertices, marks) = coarse_clusters()
  route = Route(vertices, marks)
  section = route.section(1e15 + 0.5, 1e15 + 1.0)
  expect section.slice(1e15 + 0.5, 1e15 + 1.0) == vertices[3..]
  expect marks[1..].map(mark => section.distance_at(mark.measure)) == [1.0, 49.0]
  expect marks[1..].map(mark => section.point_at(mark.measure)) == points([(51, 0), (99, 0)])

  // This slice is cut before the marked vertex.
  expect route.section(1e15, 1e15 + 0.5).point_at(1e15 + 0.5) == Point(50.0, 0.0)
}

test "a mark stays on its pass, though the marks that settled it are cut away" {
  post = Point(400.0, 1.0)
  marks = [Mark(:distance(100.0), 0.0), Mark(:point(post), 0.3), Mark(:distance(700.0), 0.6)]
  route = Route(points([(0, 0), (1000, 0), (0, 0)]), marks)
  expect route.section(0.1, 0.5).locate(post).map(at => at.measure) == [0.3]
  expect route.section(0.1, 1.8).locate(post).map(at => at.measure == 0.3) == [true, false]
}

test "a mark's point gives exactly its measure, however far off it is or often the leg is cut" {
  away = each(0.0, 3.0, 1e9)
  post = Point(850.0 - 0.3 * away, 255.0 + away)
  var route = Route(points([(0, 0), (1000, 300)]), [Mark(:vertex(0), 0.0), Mark(:point(post), 0.7)])
  for step in 1..2000 {
    route = route.section(0.0003 * F64(step), route.end_measure())
    expect route.locate(post).map(at => at.measure) == [0.7]
  }
}

// Marks about a third of the vertices, or places just before them.
fn marks_along(edit rng: random.Rng, vertices: [Point]) -> List<Mark> {
  var marks = List<Mark>(), measure = [0.0, -30.0, 1e6][rng.below(3)], distance = 0.0
  for index in 1..vertices.size {
    step = vertices[index - 1].distance_to(vertices[index])
    distance += step
    if step == 0.0 or rng.chance(0.7) { continue }
    before = distance - step * 0.9 * rng.float()
    marks.push(Mark(if rng.chance(0.5) { :vertex(index) } else { :distance(before) }, measure))
    measure += 0.1 + 10.0 * rng.float()
  }

  marks
}

// Returns a measure on the route. It's often one of those given, or a few roundings from it.
fn cut_measure(edit rng: random.Rng, route: Route, special: [F64]) -> F64 {
  if rng.chance(0.3) { return route.measure_at(route.length() * rng.float()) }
  var measure = special[rng.below(special.size)]
  toward = if rng.chance(0.5) { -1e9 } else { 1e9 }
  for _ in 0..[0, 1, 2, 30][rng.below(4)] { measure = measure.nextafter(toward) }
  measure.clamp(route.start_measure(), route.end_measure())
}

// A measure goes to a vertex or a section's end that it's within rounding of, and the route knows
// nothing of those ends. Returns a bound on how far along the route that can move it.
fn most_moved(route: Route, measure: F64) -> F64 {
  low = max(measure - 1e-14 * measure.abs(), route.start_measure())
  high = min(measure + 1e-14 * measure.abs(), route.end_measure())
  place = route.point_at(measure)
  route.distance_at(high) - route.distance_at(low) + 4e-15 * max(place.x.abs(), place.y.abs())
}

test "sections of sections agree with the route, and exactly at its marks and vertices" (
  seed: u32,
) {
  var rng = random.new(seed)
  shape = if rng.chance(0.5) { grid_walk(edit rng, 12) } else { trail(edit rng) }
  vertices = if rng.chance(0.5) { shape } else { shape.map(surveyed) }
  marks = marks_along(edit rng, vertices)
  route = Route(vertices, marks)
  at_vertices = List.filled_by(vertices.size, index => {
    route.measure_at(Route(vertices, [Mark(:vertex(index), 0.0)]).distance_at(0.0))
  })

  special = at_vertices + marks.map(mark => mark.measure)
  var outer = copy route
  for _ in 0..12 {
    cuts = List.filled_by(2, _ => cut_measure(edit rng, outer, special)).sorted()
    (from, to) = (cuts[0], cuts[1])
    (start, end) = (route.distance_at(from), route.distance_at(to))
    moved = most_moved(route, from) + most_moved(route, to)
    section = outer.section(from, to) catch SectionError.no_length {
      expect end - start < 3e-8 + moved
      outer = route
      continue
    }

    expect section.start_measure() == from and section.end_measure() == to
    expect section.slice(from, to) == outer.slice(from, to)
    expect section.length().is_near(end - start, 1e-7 + moved)
    for mark in marks.filter(mark => from <= mark.measure <= to) {
      expect section.measure_at(section.distance_at(mark.measure)) == mark.measure
      place = route.point_at(mark.measure)
      expect section.locate(place).any(at => at.measure == mark.measure)
      if mark.place is :vertex(_) { expect section.point_at(mark.measure) == place }
    }

    inner = special.filter(measure => start + 1e-7 < route.distance_at(measure) < end - 1e-7)
    for measure in inner {
      expect section.measure_at(section.distance_at(measure)) == measure
      other = inner[rng.below(inner.size)]
      (low, high) = (min(measure, other), max(measure, other))
      expect section.slice(low, high).size == route.slice(low, high).size
    }

    distance = section.length() * rng.float()
    between = section.measure_at(distance)
    behind = max(start + distance - 1e-8 - moved, 0.0)
    ahead = min(start + distance + 1e-8 + moved, route.length())
    expect route.measure_at(behind) <= between <= route.measure_at(ahead)
    expect section.point_at(between).distance_to(route.point_at(between)) < 1e-7 + moved
    outer = if rng.chance(0.7) { section } else { route }
  }
}

fn ends_of(marks: [Mark], from: F64, to: F64) -> (F64, F64) {
  section = Route(points([(0, 0), (1000, 0), (2000, 0)]), marks).section(from, to)
  (section.start_measure(), section.end_measure())
}

test "a section can start at a mark, and end a hair after it" {
  marks = [
    Mark(:vertex(0), 99.9),
    Mark(:distance(1000.00000000005), 100.0),
    Mark(:vertex(2), 1100.0),
  ]
  expect ends_of(marks, 100.0, 100.00000000000001) == (100.0, 100.00000000000001)
}

test "a section can end at a mark, and start a hair before it" {
  marks = [
    Mark(:vertex(0), 249.0),
    Mark(:distance(999.99), 249.95),
    Mark(:distance(999.99999999999), 250.0),
    Mark(:vertex(2), 251.0),
  ]

  expect ends_of(marks, 249.99999999999997, 250.0) == (249.99999999999997, 250.0)
}

// Crowds marks around the middle vertex, with any rates between them. So some measures are far
// finer than their distances, and others far coarser.
fn crowded_marks(edit rng: random.Rng, middle: F64) -> List<Mark> {
  distances = List.filled_by(rng.between(1, 4), _ => {
    middle + rng.normal() * F64(10.0).powi(-rng.between(0, 13))
  })

  places: List<Place> = [:vertex(0)] + distances.sorted().map(at => :distance(at)) + [:vertex(2)]
  var measure = [-1.0, 0.0, 99.9, 1e6][rng.below(4)]
  places.map(place => {
    measure += rng.float() * F64(10.0).powi(rng.between(-6, 4))
    Mark(place, measure)
  })
}

test "any slice among crowded marks is a section that keeps its rules, or has no length" (
  seed: u32,
) {
  var rng = random.new(seed)
  vertices = points([(0, 0), (1000, 0), (1000, 1000)])
  for _ in 0..20 {
    marks = crowded_marks(edit rng, 1000.0)
    route = Route(vertices, marks) catch :mark_out_of_order(_) { continue }
    special = marks.map(mark => mark.measure) + [route.measure_at(1000.0)]
    var outer = copy route
    for _ in 0..30 {
      cuts = List.filled_by(2, _ => cut_measure(edit rng, outer, special)).sorted()
      (from, to) = (cuts[0], cuts[1])
      shape = outer.slice(from, to)
      section = outer.section(from, to) catch SectionError.no_length {
        expect shape.all(point => point.distance_to(shape[0]) < 3e-11)
        outer = route
        continue
      }

      expect (section.measure_at(0.0), section.measure_at(section.length())) == (from, to)
      expect section.slice(from, to) == shape
      expect shape.all(point => section.locate(point)[0].gap < 3e-11)
      for mark in marks.filter(mark => from <= mark.measure <= to) {
        expect section.measure_at(section.distance_at(mark.measure)) == mark.measure
      }

      outer = if rng.chance(0.5) { section } else { route }
    }
  }
}
