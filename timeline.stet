// Where a trip was at each time. From one waypoint to the next, it moves evenly by distance.
import ./calibration { Calibration, calibration_keeps_order }
import ./errors { SpanError }
import ./numbers { nearest_in, never_falls, on_line }

// A place that a trip was at, and when. It's a placed fix or the known start.
pub data Waypoint { time: F64, distance: F64, measure: F64 }

pub type Timeline {
  pub readonly waypoints: List<Waypoint>,
  // The greatest measure that the trip has come within rounding of, by each waypoint.
  reached: List<F64>,
  calibration: Calibration,
  // The measures at the route's ends.
  pub readonly start_measure: F64,
  pub readonly end_measure: F64,
} where reached.size == waypoints.size
  claim are_in_order(@waypoints) and never_falls(@reached)
  claim every waypoint in @waypoints { @start_measure <= waypoint.measure <= @end_measure }
  claim every i, measure in @reached { is_reached_by(measure, @waypoints, i, @calibration) }
  claim every i, waypoint in @waypoints { waypoint.greatest_near(@calibration) <= @reached[i] }

spec fn is_reached_by(
  measure: F64,
  waypoints: [Waypoint],
  index: Int,
  calibration: Calibration,
) -> Bool {
  any i, waypoint in waypoints {
    i <= index and measure == waypoint.greatest_near(calibration)
  }
}

// These two return the least and the greatest measure that a waypoint is within rounding of.
fn Waypoint.least_near(self, calibration: Calibration) -> F64 {
  @measure.min_ignoring_nan(calibration.least_near(@distance))
}

fn Waypoint.greatest_near(self, calibration: Calibration) -> F64 {
  @measure.max_ignoring_nan(calibration.greatest_near(@distance))
}

// A trip never goes back, and doesn't move in no time.
pub spec fn can_follow(earlier: Waypoint, later: Waypoint) -> Bool {
  earlier.time <= later.time
    and earlier.distance <= later.distance
    and earlier.measure <= later.measure
    and if earlier.time == later.time {
      earlier.distance == later.distance and earlier.measure == later.measure
    }
}

pub spec fn are_in_order(waypoints: [Waypoint]) -> Bool {
  every j in 0..waypoints.size {
    every i in 0..=j { can_follow(waypoints[i], waypoints[j]) }
  }
}

pub fn Timeline.new(
  take waypoints: List<Waypoint>,
  take calibration: Calibration,
  start_measure: F64,
  end_measure: F64,
) -> Timeline {
  proved require are_in_order(waypoints)
  proved require every waypoint in waypoints { start_measure <= waypoint.measure <= end_measure }

  var reached = List<F64>()
  for index, waypoint in waypoints {
    invariant reached.size == index and never_falls(reached)
    invariant every i, measure in reached { is_reached_by(measure, waypoints, i, calibration) }
    invariant every i in 0..index { waypoints[i].greatest_near(calibration) <= reached[i] }

    own = waypoint.greatest_near(calibration)
    reached.push(max(own, reached.last() else own))
  }

  Timeline { waypoints, reached, calibration, start_measure, end_measure }
}

pub fn Timeline.measure_at(self, time: F64) -> F64 fails SpanError {
  claim succeeds
    == (not @waypoints.is_empty()
      and @waypoints[0].time <= time <= @waypoints[@waypoints.size - 1].time)

  // So at a waypoint's own time, it's exactly that waypoint's measure.
  claim if succeeds {
    every waypoint in @waypoints {
      (if waypoint.time <= time { waypoint.measure <= result })
        and (if time <= waypoint.time { result <= waypoint.measure })
    }
  }

  next = @waypoints.partition_point(waypoint => waypoint.time < time)
  to = @waypoints.get(next) else fail :time_outside(time)
  if to.time == time { return to.measure }
  from = @waypoints.get(next - 1) else fail :time_outside(time)
  distance =
    on_line(from.time, from.distance, to.time - from.time, to.distance - from.distance, time)

  // Rounding mustn't take the answer past either waypoint.
  nearest_in(from.measure, to.measure, @calibration.measure_at(distance))
}

// Returns the first time that the trip came within rounding of a measure.
pub fn Timeline.time_at(self, measure: F64) -> F64 fails SpanError {
  claim succeeds
    == (@start_measure <= measure <= @end_measure
      and (any waypoint in @waypoints { measure <= waypoint.greatest_near(@calibration) })
      and @waypoints[0].least_near(@calibration) <= measure)

  claim every waypoint in @waypoints {
    if measure == waypoint.measure { succeeds and result <= waypoint.time }
  }

  // It's no later than a waypoint that has reached the measure.
  claim if succeeds {
    every waypoint in @waypoints {
      if measure <= waypoint.greatest_near(@calibration) { result <= waypoint.time }
    }
  }

  // It's no earlier than a waypoint that's at or short of the measure, if none before had reached
  // it.
  claim if succeeds {
    every j, waypoint in @waypoints {
      if waypoint.least_near(@calibration) <= measure
          and every i in 0..j { @waypoints[i].greatest_near(@calibration) < measure } {
        waypoint.time <= result
      }
    }
  }

  if not (@start_measure <= measure <= @end_measure) { fail :measure_outside(measure) }
  next = @first_to_reach(measure)
  to = @waypoints.get(next) else fail :measure_outside(measure)
  if to.least_near(@calibration) <= measure { return to.time }
  from = @waypoints.get(next - 1) else fail :measure_outside(measure)
  time_between(from, to, @calibration.distance_at(measure))
}

fn Timeline.first_to_reach(self, measure: F64) -> Int {
  @reached.partition_point(reached => reached < measure)
}

fn time_between(from: Waypoint, to: Waypoint, distance: F64) -> F64 {
  if from.distance == to.distance { return to.time }
  time =
    on_line(from.distance, from.time, to.distance - from.distance, to.time - from.time, distance)
  nearest_in(from.time, to.time, time)
}

// However they round, a greater measure never gets an earlier time.
pub proof fn times_never_fall(timeline: Timeline, a: F64, b: F64) {
  require a <= b

  claim if timeline.time_at(a) returns earlier and timeline.time_at(b) returns later {
    earlier <= later
  }

  calibration_keeps_order(timeline.calibration, a, b)
  next = timeline.first_to_reach(a)
  if 0 < next < timeline.waypoints.size {
    moving_keeps_order(
      timeline.waypoints[next - 1],
      timeline.waypoints[next],
      timeline.calibration.distance_at(a),
      timeline.calibration.distance_at(b),
    )
  }
}

proof fn moving_keeps_order(from: Waypoint, to: Waypoint, a: F64, b: F64) {
  require can_follow(from, to), a <= b

  claim from.time <= time_between(from, to, a) <= time_between(from, to, b) <= to.time
}
