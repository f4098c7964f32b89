// Where a trip was at each time. From one waypoint to the next, it moves evenly by distance.
import ./calibration { Calibration, on_line }
import ./errors { SpanError }
import ./plane { nearest_in }

// A place that a trip was at, and when. It's a placed fix or the known start.
pub data Waypoint { time: F64, distance: F64, measure: F64 }

pub type Timeline { pub readonly waypoints: List<Waypoint>, calibration: Calibration }
  claim are_in_order(@waypoints)

// A trip never goes back, and doesn't move in no time.
pub spec fn can_follow(earlier: Waypoint, later: Waypoint) -> Bool {
  earlier.time <= later.time
    and earlier.distance <= later.distance
    and earlier.measure <= later.measure
    and if earlier.time == later.time {
      earlier.distance == later.distance and earlier.measure == later.measure
    }
}

pub spec fn are_in_order(waypoints: [Waypoint]) -> Bool {
  every j in 0..waypoints.size {
    every i in 0..=j { can_follow(waypoints[i], waypoints[j]) }
  }
}

pub fn Timeline.new(take waypoints: List<Waypoint>, take calibration: Calibration) -> Timeline {
  proved require are_in_order(waypoints)

  Timeline { waypoints, calibration }
}

pub fn Timeline.measure_at(self, time: F64) -> F64 fails SpanError {
  claim succeeds
    == (not @waypoints.is_empty()
      and @waypoints[0].time <= time <= @waypoints[@waypoints.size - 1].time)

  // So at a waypoint's own time, it's exactly that waypoint's measure.
  claim if succeeds {
    every waypoint in @waypoints {
      (if waypoint.time <= time { waypoint.measure <= result })
        and (if time <= waypoint.time { result <= waypoint.measure })
    }
  }

  next = @waypoints.partition_point(waypoint => waypoint.time < time)
  to = @waypoints.get(next) else fail :time_outside(time)
  if to.time == time { return to.measure }
  from = @waypoints.get(next - 1) else fail :time_outside(time)
  distance =
    on_line(from.time, from.distance, to.time - from.time, to.distance - from.distance, time)

  // Rounding mustn't take the answer past either waypoint.
  nearest_in(from.measure, to.measure, @calibration.measure_at(distance))
}

// Returns the first time that the trip reached a measure.
pub fn Timeline.time_at(self, measure: F64) -> F64 fails SpanError {
  claim succeeds
    == (not @waypoints.is_empty()
      and @waypoints[0].measure <= measure <= @waypoints[@waypoints.size - 1].measure)

  // It's no earlier than a waypoint that's short of the measure, and no later than any other.
  claim if succeeds {
    every waypoint in @waypoints {
      if waypoint.measure < measure { waypoint.time <= result } else { result <= waypoint.time }
    }
  }

  next = @waypoints.partition_point(waypoint => waypoint.measure < measure)
  to = @waypoints.get(next) else fail :measure_outside(measure)
  if to.measure == measure { return to.time }
  from = @waypoints.get(next - 1) else fail :measure_outside(measure)
  distance = @calibration.distance_at(measure)
  time =
    on_line(from.distance, from.time, to.distance - from.distance, to.time - from.time, distance)
  nearest_in(from.time, to.time, time)
}
