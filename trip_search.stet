// Places a trip's fixes along a line at the least cost. It works out the cost of every place after
// each fix, and then goes back from the last fix, choosing the best place that leads to the next
// one.
import ./plane { Point }
import ./polyline { Polyline }
import ./trip_costs { Costs }

// A fix's point, and the farthest that the trip can have moved since the fix or the start before
// it.
pub data Step { point: Point, stride: F64 }

// Returns how far along the line each fix goes. Of equally cheap placements, it's the earliest.
// `start` is the distance of the known start, if there is one.
pub fn place_trip(line: Polyline, steps: [Step], reach: F64, start: F64?) -> List<F64> {
  var noise = line.noise
  for step in steps { noise = max(noise, line.noise_at(step.point)) }

  var costs = Costs(start else 0.0, start else line.length())
  history = steps.map(step => {
    costs = costs.after_moving(step.stride, line.length()).after_fix(line, step.point, reach)
    costs
  })

  // The trip can end anywhere, as if it had all the time it needed to reach the line's end.
  var distances = List<F64>(), next = line.length(), stride = F64.infinity()
  for index, step in reverse steps {
    next = history[index].best_behind(next, stride, noise)
    stride = step.stride
    distances.push(next)
  }

  distances.reverse()
  distances
}
