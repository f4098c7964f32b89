// The least cost of a trip's fixes so far, as a function of where the latest one is. It covers the
// whole line, and not sampled places, so it's made of pieces of parabolas.
//
// Each fix changes it in two steps. First the trip may move up to a stride ahead, so each place
// gets the least cost of the stride behind it. Then each place pays for its gap from the fix.
import ./numbers { nearest_in }
import ./parabola { Parabola }
import ./plane { Point }
import ./polyline { Polyline }
import ./rounding { rounding_error }

// The first fixes of a placement. Two placements are compared by just the fixes after those that
// they share, so that what those cost doesn't blur the choice.
data Prefix {
  count: F64,
  // Adds up the root of what each fix added to the least cost. In a sum of the costs themselves,
  // one far fix would drown the rest.
  gaps: F64 = 0.0,
  // How much more than the least they cost.
  excess: F64 = 0.0,
}

const no_fixes = Prefix { count: 0.0 }
const all_fixes = Prefix { count: F64.infinity() }

fn shorter(a: Prefix, b: Prefix) -> Prefix {
  if a.count <= b.count { a } else { b }
}

type Piece {
  curve: Parabola,
  // The fixes that stay where they are, wherever on this piece the latest one is.
  settled: Prefix,
  // Those of them that the piece before this one places in the same way.
  shared: Prefix,
}
  claim has_distances(@curve)

// None of its places is NaN, or before the line's start.
spec fn has_distances(curve: Parabola) -> Bool {
  curve.from >= 0.0 and curve.low >= 0.0 and curve.to >= 0.0
}

pub type TripCosts {
  // These are in path order, and their costs are counted from the least.
  pieces: List<Piece>,
  pub readonly least: F64,
  so_far: Prefix,
}

// Before its first fix, a trip is somewhere in `from..=to`.
pub fn TripCosts.new(from: F64, to: F64) -> TripCosts {
  proved require from >= 0.0, to >= 0.0

  piece = Piece { curve: Parabola.level(from, to, 0.0), settled: no_fixes, shared: no_fixes }
  TripCosts { pieces: [piece], least: 0.0, so_far: no_fixes }
}

// Returns the costs after the trip has moved ahead by up to a stride, and no farther than `end`.
// What falls stays where it is, what rises moves a stride ahead, and each dip widens to fill the
// space.
pub fn TripCosts.after_moving(self, stride: F64, end: F64) -> TripCosts {
  proved require stride >= 0.0, end >= 0.0

  var next = Pieces(3 * @pieces.size)
  for index, piece in @pieces {
    curve = piece.curve
    next.note(piece.shared)
    if curve.is_level() {
      next.offer(Parabola { ..curve, to: min(curve.to + stride, end) }, piece.settled)
      continue
    }

    if curve.from < curve.low {
      next.offer(Parabola { ..curve, to: curve.low }, piece.settled)
    }

    rising = Parabola { ..curve, from: curve.low }.moved_by(stride)
    if @has_dip(index) {
      floor = Parabola.level(curve.low, min(rising.from, end), curve.least)
      next.offer(floor, Prefix { ..@so_far, excess: curve.least })
    }

    to = min(rising.to, end)
    if rising.from < to { next.offer(Parabola { ..rising, to }, piece.settled) }
  }

  TripCosts { pieces: next.kept, least: @least, so_far: @so_far }
}

// Whether the costs stop falling at a piece's lowest place. Where two pieces touch, their costs
// are equal or too high to matter. So this doesn't compare them, which would find dips in the
// rounding.
fn TripCosts.has_dip(self, index: Int) -> Bool {
  require 0 <= index < @pieces.size

  low = @pieces[index].curve.low
  was_rising = @pieces.get(index - 1) is some(before) and before.curve.low < low <= before.curve.to
  not was_rising and not @falls_to_next(index)
}

fn TripCosts.falls_to_next(self, index: Int) -> Bool {
  require 0 <= index < @pieces.size

  @pieces.get(index + 1) is some(next) and next.curve.from <= @pieces[index].curve.low
}

// Returns the costs after one more fix, without the pieces that are wholly over a limit.
pub fn TripCosts.after_fix(
  self,
  line: Polyline,
  point: Point,
  reach: F64,
  limit: F64,
) -> TripCosts {
  if @pieces.is_empty() { return self }
  (from, to) = (@pieces[0].curve.from, @pieces[@pieces.size - 1].curve.to)
  spare = limit - @least
  charges = charges_for(line, point, reach, spare, from, to)
  var next = Pieces(@pieces.size + charges.size), least = F64.infinity(), index = 0
  for piece in @pieces {
    next.note(piece.shared)
    while index < charges.size - 1 and charges[index].to <= piece.curve.from { index += 1 }
    while index < charges.size {
      curve = piece.curve.plus(charges[index])
      next.note(piece.settled)
      if curve.least <= spare {
        least = min(least, curve.least)
        next.keep(curve, piece.settled)
      }

      if charges[index].to >= piece.curve.to { break }
      index += 1
    }
  }

  for edit piece in next.kept { piece.curve.least -= least }
  so_far = Prefix { count: @so_far.count + 1.0, gaps: @so_far.gaps + least.abs().sqrt() }
  TripCosts { pieces: next.kept, least: @least + least, so_far }
}

// Returns what one fix costs at each place in `from..=to`, in path order. Where that's more than
// can be spared, it may be overstated.
fn charges_for(
  line: Polyline,
  point: Point,
  reach: F64,
  spare: F64,
  from: F64,
  to: F64,
) -> List<Parabola> {
  proved require from >= 0.0, to >= 0.0

  claim every charge in result { has_distances(charge) }

  radius = min(reach, max(spare, 0.0).sqrt()) + line.noise_at(point)
  until = line.segment_at(to) + 1
  var charges = List<Parabola>(), covered = from, next = line.segment_at(from)
  while next < until {
    index = line.tree.next_near(point, radius, next, until) else break
    next = index + 1
    segment = line.segments[index]
    (abreast, offset) = (segment.abreast(point), segment.offset_of(point))
    if offset.abs() >= reach { continue }

    half = ((reach - offset) * (reach + offset)).sqrt()
    (enters, leaves) = (max(segment.start, abreast - half), min(segment.end, abreast + half))
    if not (enters < leaves) or leaves < from or enters > to { continue }
    if covered < enters { charges.push(Parabola.level(covered, enters, reach * reach)) }
    charges.push(Parabola.squared_gap(enters, leaves, abreast, offset))
    covered = leaves
  }

  if covered < to or charges.is_empty() { charges.push(Parabola.level(covered, to, reach * reach)) }
  charges
}

// Returns the latest fix's cheapest place that's no more than a stride behind the next one's. Of
// places that are equal to within rounding, it's the earliest.
pub fn TripCosts.best_behind(self, next: F64, stride: F64, noise: F64) -> F64 {
  proved require next >= 0.0, next.is_finite(), stride >= 0.0

  claim result >= 0.0 and is_within_stride(result, next, stride)

  var best = next, best_cost = F64.infinity(), shared = all_fixes
  for index, piece in @pieces {
    curve = piece.curve
    if curve.from > next { break }
    shared = shorter(shared, piece.shared)

    // A descent is followed to its foot, however little that gains.
    if curve.to + stride < next or (@falls_to_next(index) and curve.to < next) { continue }
    place = nearest_in(curve.from, min(curve.to, next), max(curve.low, next - stride))
    cost = curve.cost_at(place)
    if best_cost == F64.infinity() or cost + @rounding(cost, shared, noise) < best_cost {
      best = place
      best_cost = cost
      shared = piece.settled
    }
  }

  best
}

// Either the sum or the difference may be the one that rounds in its favor.
pub spec fn is_within_stride(from: F64, to: F64, stride: F64) -> Bool {
  from <= to and (to <= from + stride or to - stride <= from)
}

// Returns what a piece's cost would gain if each gap after the shared fixes grew by the noise.
fn TripCosts.rounding(self, cost: F64, shared: Prefix, noise: F64) -> F64 {
  count = @so_far.count - shared.count
  gaps = (@so_far.gaps - shared.gaps) + (count * (cost - shared.excess).abs()).sqrt()
  noise * (2.0 * gaps + count * noise) + rounding_error(cost)
}

// Collects pieces in path order. `shared` is what the last one has in common with everything that's
// been passed over since.
type Pieces { kept: List<Piece>, shared: Prefix }

fn Pieces.new(room: Size) -> Pieces {
  var kept = List<Piece>()
  kept.reserve(room)
  Pieces { kept, shared: all_fixes }
}

fn Pieces.note(edit self, shared: Prefix) { @shared = shorter(@shared, shared) }

fn Pieces.keep(edit self, curve: Parabola, settled: Prefix) {
  proved require has_distances(curve)

  @kept.push(Piece { curve, settled, shared: @shared })
  @shared = all_fixes
}

// Keeps the part of a curve, if any, that's below those before it. They came from places behind it,
// and so run out of stride first. Once it's cheaper than they are, they're never needed again.
fn Pieces.offer(edit self, curve: Parabola, settled: Prefix) {
  proved require has_distances(curve)

  @note(settled)
  if @is_cheaper_at_end_of(curve) { return }
  while @kept.last() is some(last) and last.curve.to > curve.from {
    if last.curve.from < curve.to {
      crossing = curve.crossing(last.curve)
      if crossing > last.curve.from {
        @note(last.settled)
        @kept[@kept.size - 1].curve = last.curve.between(last.curve.from, crossing)
        if crossing < curve.to { @keep(curve.between(crossing, curve.to), settled) }
        return
      }
    }

    @note(last.shared)
    _ = @kept.pop()
  }

  @keep(curve, settled)
}

fn Pieces.is_cheaper_at_end_of(self, curve: Parabola) -> Bool {
  last = @kept.last() else return false
  if last.curve.to < curve.to { return false }
  index = @kept[..@kept.size - 1].partition_point(piece => piece.curve.to < curve.to)
  not curve.is_below(@kept[index].curve, curve.to)
}
