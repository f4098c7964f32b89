// A slow way to place a short trip, for checking `locate_trip`. It shares no code with the package.
//
// A placement splits into runs, in which each fix is at the place before it or a full stride ahead.
// In the earliest of the cheapest placements, no run can slide back for free or ahead for a gain.
// So each run has a fix on a vertex, hangs from the known start, or is at the bottom of a parabola.
// This lists all those places for every possible run, and finds the cheapest way through them. That
// takes time in proportion to four to the power of the fixes.
import linref { Fix, Point, Start }
import ./closest { Leg, legs_of }

// A trip on a route with no marks.
pub data Problem {
  vertices: List<Point>,
  fixes: List<Fix>,
  top_speed: F64,
  reach: F64,
  start: Start?,
}

// A fix that's left out has no distance.
pub data Cheapest { cost: F64, distances: List<F64?> }

// Costs that differ by less than this are a tie.
const tie = 1e-9

// Places that differ by less than this are the same.
const hair = 1e-12

pub fn Problem.cheapest(self) -> Cheapest {
  var places = List.filled(@fixes.size, List<F64>())
  for first in 0..@fixes.size { @add_runs(first, [0.0], edit places) }
  for edit choices in places {
    choices.sort()
    choices.dedup()
  }

  @cheapest_among(places)
}

// Returns the earliest of the cheapest placements that put each fix at one of its own places, which
// are in path order.
pub fn Problem.cheapest_among(self, places: [List<F64>]) -> Cheapest {
  // `rests[i][k]` is the least cost of the fixes from i on, if fix i is at its place k.
  var rests = List.filled(@fixes.size, List<F64>())
  for i in reverse 0..@fixes.size {
    rests[i] = places[i].map(place => {
      var rest = if i == @fixes.size - 1 { 0.0 } else { F64.infinity() }
      if i + 1 < @fixes.size {
        for k, next in places[i + 1] {
          if rests[i + 1][k] < rest and @allows(i + 1, place, next) { rest = rests[i + 1][k] }
        }
      }

      rest + min(@gap(i, place), @reach).powi(2)
    })
  }

  var cost = 0.0, distances = List<F64?>(), previous = @start?.measure
  for i, choices in places {
    var least = F64.infinity(), chosen = 0.0
    for k, place in choices {
      if @allows(i, previous, place) and rests[i][k] < least - tie {
        least = rests[i][k]
        chosen = place
      }
    }

    if i == 0 { cost = least }
    distances.push(if @gap(i, chosen) < @reach { chosen } else { none })
    previous = chosen
  }

  Cheapest { cost, distances }
}

// Adds the places for a run that begins at fix `first`, and for every longer one that begins with
// it. `leads` says how far each of its fixes is ahead of the first.
fn Problem.add_runs(self, first: Int, leads: [F64], edit places: List<List<F64>>) {
  require 0 <= first < @fixes.size, 1 <= leads.size <= @fixes.size - first
  decreases @fixes.size - leads.size

  length = @legs().sum(leg => leg.length)
  for anchor in @anchors(first, leads) {
    if anchor < -hair or anchor + leads[leads.size - 1] > length + hair { continue }
    for index, lead in leads {
      places[first + index].push((anchor + lead).clamp(0.0, length))
    }
  }

  if first + leads.size == @fixes.size { return }
  for step in [0.0, @stride(first + leads.size)] {
    // allow(deep-input): it's as deep as there are fixes, and only a few are ever given
    @add_runs(first, leads + [leads[leads.size - 1] + step], edit places)
  }
}

// Returns every place where a run's first fix could come to rest.
fn Problem.anchors(self, first: Int, leads: [F64]) -> List<F64> {
  legs = @legs()
  var anchors = List<F64>(), edges = List<F64>()
  for index, lead in leads {
    for leg in legs {
      anchors.extend([leg.start - lead, leg.start + leg.length - lead])
      (along, aside) = view_from(leg, @fixes[first + index].point)
      half = (@reach * @reach - aside * aside).sqrt()
      if half > 0.0 { edges.extend([along - half - lead, along + half - lead]) }
    }
  }

  // Between two edges, no fix changes its leg or goes out of reach, so the cost is one parabola.
  edges = (edges + anchors).sorted()
  for edge in 1..edges.size {
    var pulls = List<F64>()
    for index, lead in leads {
      place = (edges[edge - 1] + edges[edge]) / 2.0 + lead
      (along, aside) = view_from(leg_at(legs, place), @fixes[first + index].point)
      if (along - place).hypot(aside) < @reach { pulls.push(along - lead) }
    }

    bottom = pulls.sum() / F64(pulls.size)
    if edges[edge - 1] - hair <= bottom <= edges[edge] + hair { anchors.push(bottom) }
  }

  if first == 0 and @start is some(start) {
    anchors.extend([start.measure, start.measure + @stride(0)])
  }

  anchors
}

fn Problem.stride(self, fix: Int) -> F64 {
  before = if fix > 0 { @fixes[fix - 1].time } else { @start?.time else panic("there's no start") }
  @top_speed * (@fixes[fix].time - before)
}

fn Problem.allows(self, fix: Int, previous: F64?, place: F64) -> Bool {
  from = previous else return true
  -hair <= place - from <= @stride(fix) + hair
}

fn Problem.gap(self, fix: Int, place: F64) -> F64 {
  (along, aside) = view_from(leg_at(@legs(), place), @fixes[fix].point)
  (along - place).hypot(aside)
}

fn Problem.legs(self) -> List<Leg> { legs_of(@vertices) }

fn leg_at(legs: [Leg], place: F64) -> Leg {
  legs.last_where(leg => leg.start <= place) else legs[0]
}

// Returns the distance that's abreast of a point, and how far the point is to the side.
fn view_from(leg: Leg, point: Point) -> (F64, F64) {
  (x, y) = (point.x - leg.from.x, point.y - leg.from.y)
  (dx, dy) = (leg.to.x - leg.from.x, leg.to.y - leg.from.y)
  (leg.start + (x * dx + y * dy) / leg.length, (y * dx - x * dy) / leg.length)
}
