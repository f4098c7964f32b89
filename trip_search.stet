// Places a trip's fixes along a line at the least cost. It works out the cost of every place after
// each fix, and then goes back from the last fix, choosing the best place that leads to the next
// one.
//
// That's only fast if nearly all places can be dropped. One can be, if its cost so far and a lower
// bound for the fixes to come are over a budget that the answer meets. A block of fixes never costs
// less in the trip than it does on its own. So the bounds come from solving small blocks, which
// makes larger ones quick to solve, and so on up to the whole trip.
import ./numbers { never_falls }
import ./plane { Point }
import ./polyline { Polyline }
import ./rounding { rounding_error }
import ./trip_costs { TripCosts, is_within_stride }

// One fix of a trip.
pub data Step {
  point: Point,
  // How far the point is from its own nearest place, which is less than the reach.
  gap: F64,
  // The farthest that the trip can have moved since the fix or the start before it.
  stride: F64,
} where stride >= 0.0

// Each block is made of this many smaller ones. More would take fewer rounds, with looser bounds.
const block_growth = 8

// Each sweep has four times the slack of the one before. After about 75 of them, that's more than
// any trip can cost, so this limit is only here to make plain that the search ends.
const most_sweeps = 100

// To save memory, only the costs before every so many fixes are kept for the way back.
const checkpoint_spacing = 256

type Search {
  line: read Polyline,
  reach: F64,
  noise: F64,
  // How much more than its bound the latest block cost. The next one is likely to be similar.
  excess: F64 = 0.0,
}

type Stage {
  step: Step,
  // The cost of the block that begins here, on its own, or 0 if none does.
  alone: F64,
  // A lower bound on the cost of the later fixes in this one's block.
  rest: F64 = 0.0,
}

// Returns how far along the line each fix goes. Of equally cheap placements, it's the earliest.
// `start` is the distance of the known start, if there is one.
pub fn place_trip(line: Polyline, steps: [Step], reach: F64, start: F64?) -> List<F64> {
  proved require if start is some(distance) { distance >= 0.0 }

  claim result.size == steps.size and never_falls(result)
  claim every distance in result { line.covers(distance) }
  claim every i in 1..steps.size { is_within_stride(result[i - 1], result[i], steps[i].stride) }

  var search = Search { line, reach, noise: line.noise_among(steps.map(step => step.point)) }
  (from, to) = (start else 0.0, start else line.length())

  // At first, each fix is a block.
  var stages = steps.map(step => Stage { step, alone: step.gap * step.gap }), size = block_growth
  while size < stages.size {
    var farthest = to
    for first in 0..stages.size by size {
      invariant farthest >= 0.0

      edit block = stages[first..min(first + size, stages.size)]
      _ = search.join(edit block, TripCosts(from, min(farthest, line.length())))
      for stage in block { farthest += stage.step.stride }
    }

    size *= block_growth
  }

  sweep = search.join(edit stages, TripCosts(from, to))
  search.trace_back(stages, sweep)
}

// Makes one block out of several, and finds its least cost.
fn Search.join(edit self, edit stages: [Stage], initial: TripCosts) -> Sweep {
  claim result.covers(stages)
  claim every i, stage in stages { identical(stage.step, (old stages)[i].step) }

  var bound = 0.0
  for index in reverse 0..stages.size {
    stages[index].rest += bound
    bound += replace(edit stages[index].alone, 0.0)
  }

  sweep = @solve(stages, initial, bound)
  if not stages.is_empty() { stages[0].alone = sweep.cost }
  @excess = sweep.cost - bound
  sweep
}

// Tries larger budgets until one is enough. Any that is gives the same answer.
fn Search.solve(self, stages: [Stage], initial: TripCosts, bound: F64) -> Sweep {
  claim result.covers(stages)

  count = F64(stages.size + 1)
  var slack = 2.0 * (max(@excess, bound / count) + @margin(bound, count))
  for _ in 0..most_sweeps {
    sweep = @sweep(stages, initial, bound + slack)
    if sweep.cost + @margin(sweep.cost, count) <= sweep.budget { return sweep }
    slack *= 4.0
  }

  @sweep(stages, initial, F64.infinity())
}

// At the edge of the budget, rounding could drop the earlier of two equal answers and keep the
// later one. So an answer only counts if it's this far inside.
fn Search.margin(self, cost: F64, count: F64) -> F64 {
  8.0 * @noise * ((count * cost.abs()).sqrt() + count * @noise) + count * rounding_error(cost)
}

// One run forward through a block's fixes, within a budget. The cost is infinite if nothing was
// within it.
type Sweep { budget: F64, cost: F64, checkpoints: List<TripCosts> }

spec fn Sweep.covers(self, stages: [Stage]) -> Bool {
  @checkpoints.size * checkpoint_spacing >= stages.size
}

fn Search.sweep(self, stages: [Stage], initial: TripCosts, budget: F64) -> Sweep {
  claim result.covers(stages)

  var costs = initial, checkpoints = List<TripCosts>()
  for index, stage in stages {
    if index % checkpoint_spacing == 0 { checkpoints.push(costs) }
    costs = @after(costs, stage, budget)
  }

  Sweep { budget, cost: costs.least, checkpoints }
}

fn Search.after(self, costs: TripCosts, stage: Stage, budget: F64) -> TripCosts {
  moved = costs.after_moving(stage.step.stride, @line.length())
  moved.after_fix(@line, stage.step.point, @reach, budget - stage.rest)
}

fn Search.trace_back(self, stages: [Stage], sweep: Sweep) -> List<F64> {
  proved require sweep.covers(stages)

  claim result.size == stages.size and never_falls(result)
  claim every distance in result { @line.covers(distance) }
  claim every i in 1..stages.size {
    is_within_stride(result[i - 1], result[i], stages[i].step.stride)
  }

  var distances = List.filled(stages.size, 0.0), history = List<TripCosts>()

  // The trip can end anywhere, as if it then had all the time it needed to reach the line's end.
  var next = @line.length(), stride = F64.infinity()
  for index in reverse 0..stages.size {
    invariant @line.covers(next) and stride >= 0.0
    invariant if index < stages.size {
      identical(next, distances[index]) and identical(stride, stages[index].step.stride)
    }

    invariant every i in index + 1..stages.size {
      is_within_stride(distances[i - 1], distances[i], stages[i].step.stride)
    }

    if history.is_empty() {
      var costs = sweep.checkpoints[index / checkpoint_spacing]
      for stage in stages[index - index % checkpoint_spacing..=index] {
        costs = @after(costs, stage, sweep.budget)
        history.push(costs)
      }
    }

    next = history.remove(history.size - 1).best_behind(next, stride, @noise)
    stride = stages[index].step.stride
    distances[index] = next
  }

  distances
}
