// Places an ordered series of points along a line, so that no placement is behind the one before
// it, and the sum of the squared gaps, which is called the cost, is as small as it can be.
//
// This is dynamic programming over the whole line, and not over sampled places. After each point,
// it knows this function of d: the least cost so far, if the latest point is no farther along than
// d. That function never rises. It's made of falling pieces of parabolas, here called descents, and
// is level between them. The next point either shares a place with the latest one, on a descent, or
// moves ahead to a level stretch and leaves the others at the foot of the descent before it.
//
// What the earlier points cost mustn't blur a choice for the later ones. So costs are counted from
// the least one before the latest point, and two placements are compared by just the points that
// they place differently.
import math
import ./numbers { nearest_in, never_falls }
import ./plane { Point, Segment }
import ./polyline { Polyline }
import ./rounding { rounding_error }

// No list can be longer than this.
const most_points = 1 << 48

// `size` consecutive points that share a place, and the groups before them.
type Group { distance: F64, size: Size, earlier: Frozen<Group>? }
  claim @distance >= 0.0 and is_behind(@earlier, @distance)

spec fn points_in(groups: Frozen<Group>?) -> Int {
  claim result >= 0

  if groups is some(group) { group.size + points_in(group.earlier) } else { 0 }
}

spec fn is_behind(earlier: Frozen<Group>?, distance: F64) -> Bool {
  if earlier is some(group) { group.distance <= distance } else { true }
}

// The cost of putting the latest `size` points together at a distance in `from..=to`, which is
// within one segment.
type Descent {
  segment: Size,
  from: F64,
  to: F64,
  size: Size,
  // The parabola's lowest point, which may be beyond either end.
  center: F64,
  floor: F64,
  earlier: Frozen<Group>?,
  // The cost of the earlier groups, which `floor` leaves out.
  earlier_cost: F64,
  // The cost of those earlier groups that the descent before this one has too.
  shared_cost: F64,
}
  claim 0.0 <= @from <= @to and is_behind(@earlier, @from)

// Makes a descent with no points on it yet.
fn Descent.level(
  segment: Size,
  from: F64,
  to: F64,
  cost: F64,
  take earlier: Frozen<Group>?,
) -> Descent {
  proved require 0.0 <= from <= to, is_behind(earlier, from)

  Descent {
    segment,
    from,
    to,
    size: 0,
    center: from,
    floor: 0.0,
    earlier,
    earlier_cost: cost,
    shared_cost: cost,
  }
}

fn Descent.cost_at(self, distance: F64) -> F64 {
  @earlier_cost + (@floor + F64(@size) * (distance - @center) * (distance - @center))
}

fn Descent.counted_from(self, cost: F64) -> Descent {
  Descent { ..self, earlier_cost: @earlier_cost - cost, shared_cost: @shared_cost - cost }
}

// Adds one more point's parabola. This is Welford's update, which subtracts no large sums.
fn Descent.joined_by(self, point: Point, segment: Segment) -> Descent {
  proved require @size < most_points

  abreast = segment.abreast(point)
  offset = segment.offset_of(point)
  pull = abreast - @center
  share = F64(@size) / F64(@size + 1)
  Descent {
    ..self,
    size: @size + 1,
    center: abreast - share * pull,
    floor: @floor + offset * offset + share * pull * pull,
  }
}

fn Descent.group_at_foot(self) -> Frozen<Group> {
  Frozen.of(Group { distance: @to, size: @size, earlier: @earlier })
}

// The function that the top of this file describes, as its descents in path order. `least` is its
// value after the last of them, or the limit while there are none.
type SeriesCosts {
  descents: List<Descent>,
  least: F64,
  // The cost of the groups that the last descent shares with every one that's been offered since.
  shared_cost: F64 = 0.0,
}

// Whether every descent is on the line, and places this many points along with the groups before
// it.
spec fn SeriesCosts.places(self, line: Polyline, count: Int) -> Bool {
  every descent in @descents {
    descent.segment < line.segments.size
      and descent.to <= line.length()
      and descent.size + points_in(descent.earlier) == count
  }
}

spec fn SeriesCosts.count(self) -> Int { @descents[0].size + points_in(@descents[0].earlier) }

fn SeriesCosts.of_no_points() -> SeriesCosts {
  SeriesCosts { descents: [Descent.level(0, 0.0, 0.0, 0.0, none)], least: 0.0 }
}

// Keeps the part of a parabola, if any, that falls below everything before it.
fn SeriesCosts.offer(edit self, take descent: Descent, noise: F64) {
  foot = nearest_in(descent.from, descent.to, descent.center)
  cost = descent.cost_at(foot)
  @shared_cost = min(@shared_cost, descent.shared_cost)

  // A descent that carries straight on is followed to its foot, however little that gains. Any
  // other place has to win by more than rounding, so that the earlier of two equal passes is kept.
  carries_on = @descents.last() is some(last) and descent.from <= last.to + noise < foot
  if carries_on {
    @descents.push(Descent { ..descent, to: foot, shared_cost: @shared_cost })
  } else if @least == F64.infinity() or @is_beaten_by(cost, noise) {
    crossing =
      descent.center - ((@least - descent.earlier_cost - descent.floor) / F64(descent.size)).sqrt()
    from = min(nearest_in(descent.from, descent.to, crossing), foot)
    @descents.push(Descent { ..descent, from, to: foot, shared_cost: @shared_cost })
  } else {
    return
  }

  @least = cost
  @shared_cost = descent.earlier_cost
}

fn SeriesCosts.is_beaten_by(self, cost: F64, noise: F64) -> Bool {
  if @descents.is_empty() { return cost < @least }
  (cost - @shared_cost).sqrt() + noise < (@least - @shared_cost).sqrt()
}

// Offers each place for the point on the level stretch between two descents, or after the last one.
fn SeriesCosts.offer_ahead(
  edit self,
  line: Polyline,
  point: Point,
  behind: Descent,
  ahead: Descent?,
  noise: F64,
) {
  proved require behind.segment < line.segments.size
  proved require if ahead is some(descent) {
    descent.segment < line.segments.size and descent.from <= line.length()
  }

  spec count = behind.size + points_in(behind.earlier) + 1
  claim if (old self).places(line, count) { @places(line, count) }
  claim @descents.size >= old @descents.size

  end = ahead?.from else line.length()
  if behind.to >= end { return }
  level = behind.cost_at(behind.to)
  earlier = behind.group_at_foot()
  until = (ahead?.segment else line.segments.size - 1) + 1
  var next = behind.segment
  while next < until {
    // A segment that's farther from the point than this can't improve on what's been found.
    spare = @least + rounding_error(@least - behind.earlier_cost) - level
    if spare < 0.0 { return }
    index = line.tree.next_near(point, spare.sqrt() + noise, next, until) else return
    segment = line.segments[index]
    from = max(segment.start, behind.to)
    to = min(segment.end, end)
    if from < to {
      @offer(Descent.level(index, from, to, level, earlier).joined_by(point, segment), noise)
    }

    next = index + 1
  }
}

// Returns the costs after one more point, leaving out every place that costs more than the limit.
// They and the limit are counted from the least cost before that point.
fn SeriesCosts.after(self, line: Polyline, point: Point, limit: F64, noise: F64) -> SeriesCosts {
  proved require not @descents.is_empty() and @places(line, @count()) and @count() < most_points

  claim result.places(line, @count() + 1)
  claim if limit == F64.infinity() { not result.descents.is_empty() }

  var next = SeriesCosts { descents: [], least: limit }
  for index in 0..@descents.size {
    // With no limit, the first descent that's offered is always kept.
    invariant if next.descents.is_empty() and limit == F64.infinity() {
      index == 0 and next.least == limit
    }

    descent = @descents[index].counted_from(@least)
    next.offer(descent.joined_by(point, line.segments[descent.segment]), noise)
    next.offer_ahead(line, point, descent, @descents.get(index + 1), noise)
  }

  next
}

// Returns the distance of each point so far, in the cheapest placement.
fn SeriesCosts.distances(self) -> List<F64> {
  require not @descents.is_empty()

  spec last = @descents[@descents.size - 1]
  claim never_falls(result) and result.size == last.size + points_in(last.earlier)
  claim every distance in result { 0.0 <= distance <= last.to }

  var distances = List<F64>(), next = some(@descents[@descents.size - 1].group_at_foot())
  while next is some(group) {
    invariant every distance in distances {
      is_behind(next, distance) and 0.0 <= distance <= last.to
    }

    invariant is_behind(next, last.to)
    invariant distances.size + points_in(next) == last.size + points_in(last.earlier)

    distances.grow_by(group.size, group.distance)
    next = group.earlier
  }

  distances.reverse()
  distances
}

// A placement's excess is what it costs over putting each point at its own nearest place. It can
// only grow as points are added, so whatever is over budget can be dropped at once, and that leaves
// just a few descents near the answer.
type Attempt =
  | placed(List<F64>)
  // The budget ran out at some point, where the least excess was this.
  | over_budget(F64)

// `gaps` has each point's distance from its own nearest place.
fn attempt(line: Polyline, points: [Point], gaps: [F64], budget: F64, noise: F64) -> Attempt {
  require gaps.size == points.size

  claim if result is :placed(distances) { is_placement(line, points, distances) }

  var costs = SeriesCosts.of_no_points(), excess = 0.0
  for index, point in points {
    invariant not costs.descents.is_empty() and costs.places(line, index)

    unavoidable = gaps[index] * gaps[index]
    next = costs.after(line, point, unavoidable + (budget - excess), noise)
    if next.descents.is_empty() {
      least = costs.after(line, point, F64.infinity(), noise).least
      return :over_budget(excess + (least - unavoidable))
    }

    // At the edge of the budget, rounding could drop the earlier of two equal passes and keep the
    // later one. So an answer only counts if it stays clear of that edge.
    excess += next.least - unavoidable
    if excess > 0.9 * budget { return :over_budget(excess) }
    costs = next
  }

  :placed(costs.distances())
}

// Gives the same answer as an attempt that succeeds, but keeps every descent, which is slow.
fn place_without_budget(line: Polyline, points: [Point], noise: F64) -> List<F64> {
  claim is_placement(line, points, result)

  var costs = SeriesCosts.of_no_points()
  for index, point in points {
    invariant not costs.descents.is_empty() and costs.places(line, index)

    costs = costs.after(line, point, F64.infinity(), noise)
  }

  costs.distances()
}

// Each attempt has at least four times the budget of the one before. After about 75 of them, that's
// more than any series can cost, so this limit is only here to make plain that the search ends.
const most_attempts = 100

// Returns the largest coordinate that a series' points may have. The farthest point sets the
// rounding for all of them, so one that's much beyond this would blur the others' places.
pub fn series_limit(line: Polyline) -> F64 {
  var largest = 0.0
  for vertex in line.vertices { largest = max(largest, vertex.size()) }
  100_000.0 * line.length() + 2.0 * largest
}

// Returns how far along the line each point goes. Of equally close placements, it's the earliest.
pub fn place_in_order(line: Polyline, points: [Point]) -> List<F64> {
  claim is_placement(line, points, result)

  noise = line.noise_among(points)
  gaps = points.map(point => line.gap_to(point))

  // The budget starts with only what rounding needs. Any budget that's enough gives the best
  // answer.
  margin = 4.0 * noise * (math.dot(gaps, gaps).sqrt() + noise)
  var budget = margin
  for _ in 0..most_attempts {
    match take attempt(line, points, gaps, budget, noise) {
      :placed(distances) => return distances
      :over_budget(excess) => budget = 4.0 * max(budget, excess) + margin
    }
  }

  place_without_budget(line, points, noise)
}

// Each point has a place on the line, and none is behind the one before it.
spec fn is_placement(line: Polyline, points: [Point], distances: [F64]) -> Bool {
  distances.size == points.size
    and never_falls(distances)
    and every distance in distances { line.covers(distance) }
}
