// Places a trip's fixes along a line at the least cost. It works out the cost of every place after
// each fix, and then goes back from the last fix, choosing the best place that leads to the next
// one.
//
// That's only fast if nearly all places can be dropped. One can be, if its cost so far and a lower
// bound for the fixes to come are over a budget that the answer meets. A block of fixes never costs
// less in the trip than it does on its own. So the bounds come from solving small blocks, which
// makes larger ones quick to solve, and so on up to the whole trip.
import ./plane { Point, never_falls, rounding_noise }
import ./polyline { Polyline }
import ./trip_costs { Costs, is_within_stride }

// One fix of a trip.
pub data Step {
  point: Point,
  // How far the point is from its own nearest place, which is less than the reach.
  gap: F64,
  // The farthest that the trip can have moved since the fix or the start before it.
  stride: F64,
} where stride >= 0.0

// Each block is made of this many smaller ones. More would take fewer rounds, with looser bounds.
const block_growth = 8

// Each attempt has four times the slack of the one before. After about 75 of them, that's more than
// any trip can cost, so this limit is only here to make plain that the search ends.
const most_attempts = 100

// To save memory, only the costs before every so many fixes are kept for the way back.
const checkpoint_spacing = 256

type Search {
  line: read Polyline,
  reach: F64,
  noise: F64,
  // How much more than its bound the latest block cost. The next one is likely to be similar.
  excess: F64 = 0.0,
}

type Stage {
  step: Step,
  // The cost of the block that begins here, on its own, or 0 if none does.
  alone: F64,
  // A lower bound on the cost of the later fixes in this one's block.
  rest: F64 = 0.0,
}

// Returns how far along the line each fix goes. Of equally cheap placements, it's the earliest.
// `start` is the distance of the known start, if there is one.
pub fn place_trip(line: Polyline, steps: [Step], reach: F64, start: F64?) -> List<F64> {
  proved require if start is some(distance) { distance >= 0.0 }

  claim result.size == steps.size and never_falls(result)
  claim every distance in result { line.covers(distance) }
  claim every i in 1..steps.size { is_within_stride(result[i - 1], result[i], steps[i].stride) }

  var noise = line.noise
  for step in steps { noise = max(noise, line.noise_at(step.point)) }
  var search = Search { line, reach, noise }
  (from, to) = (start else 0.0, start else line.length())

  // At first, each fix is a block.
  var stages = steps.map(step => Stage { step, alone: step.gap * step.gap }), size = block_growth
  while size < stages.size {
    var farthest = to
    for first in 0..stages.size by size {
      invariant farthest >= 0.0

      edit block = stages[first..min(first + size, stages.size)]
      _ = search.join(edit block, Costs(from, min(farthest, line.length())))
      for stage in block { farthest += stage.step.stride }
    }

    size *= block_growth
  }

  attempt = search.join(edit stages, Costs(from, to))
  search.trace_back(stages, attempt)
}

// Makes one block out of several, and finds its least cost.
fn Search.join(edit self, edit stages: [Stage], initial: Costs) -> Attempt {
  claim result.covers(stages)
  claim every i, stage in stages { identical(stage.step, (old stages)[i].step) }

  var bound = 0.0
  for index in reverse 0..stages.size {
    stages[index].rest += bound
    bound += replace(edit stages[index].alone, 0.0)
  }

  attempt = @solve(stages, initial, bound)
  if not stages.is_empty() { stages[0].alone = attempt.cost }
  @excess = attempt.cost - bound
  attempt
}

// Tries larger budgets until one is enough. Any that is gives the same answer.
fn Search.solve(self, stages: [Stage], initial: Costs, bound: F64) -> Attempt {
  claim result.covers(stages)

  count = F64(stages.size + 1)
  var slack = 2.0 * (max(@excess, bound / count) + @margin(bound, count))
  for _ in 0..most_attempts {
    attempt = @attempt(stages, initial, bound + slack)
    if attempt.cost + @margin(attempt.cost, count) <= attempt.budget { return attempt }
    slack *= 4.0
  }

  @attempt(stages, initial, F64.infinity())
}

// At the edge of the budget, rounding could drop the earlier of two equal answers and keep the
// later one. So an answer only counts if it's this far inside.
fn Search.margin(self, cost: F64, count: F64) -> F64 {
  8.0 * @noise * ((count * cost.abs()).sqrt() + count * @noise) + count * rounding_noise(cost)
}

// The cost is infinite if nothing was within the budget.
type Attempt { budget: F64, cost: F64, checkpoints: List<Costs> }

spec fn Attempt.covers(self, stages: [Stage]) -> Bool {
  @checkpoints.size * checkpoint_spacing >= stages.size
}

fn Search.attempt(self, stages: [Stage], initial: Costs, budget: F64) -> Attempt {
  claim result.covers(stages)

  var costs = initial, checkpoints = List<Costs>()
  for index, stage in stages {
    if index % checkpoint_spacing == 0 { checkpoints.push(costs) }
    costs = @after(costs, stage, budget)
  }

  Attempt { budget, cost: costs.least, checkpoints }
}

fn Search.after(self, costs: Costs, stage: Stage, budget: F64) -> Costs {
  moved = costs.after_moving(stage.step.stride, @line.length())
  moved.after_fix(@line, stage.step.point, @reach, budget - stage.rest)
}

fn Search.trace_back(self, stages: [Stage], attempt: Attempt) -> List<F64> {
  proved require attempt.covers(stages)

  claim result.size == stages.size and never_falls(result)
  claim every distance in result { @line.covers(distance) }
  claim every i in 1..stages.size {
    is_within_stride(result[i - 1], result[i], stages[i].step.stride)
  }

  var distances = List.filled(stages.size, 0.0), history = List<Costs>()

  // The trip can end anywhere, as if it then had all the time it needed to reach the line's end.
  var next = @line.length(), stride = F64.infinity()
  for index in reverse 0..stages.size {
    invariant @line.covers(next) and stride >= 0.0
    invariant if index < stages.size {
      identical(next, distances[index]) and identical(stride, stages[index].step.stride)
    }

    invariant every i in index + 1..stages.size {
      is_within_stride(distances[i - 1], distances[i], stages[i].step.stride)
    }

    if history.is_empty() {
      var costs = attempt.checkpoints[index / checkpoint_spacing]
      for stage in stages[index - index % checkpoint_spacing..=index] {
        costs = @after(costs, stage, attempt.budget)
        history.push(costs)
      }
    }

    next = history.remove(history.size - 1).best_behind(next, stride, @noise)
    stride = stages[index].step.stride
    distances[index] = next
  }

  distances
}
