// Where a trip was at each time. From one waypoint to the next, it moves evenly by distance.
import ./calibration { Calibration, on_line }
import ./errors { SpanError }
import ./plane { nearest_in }

// A place that a trip was at, and when. It's a placed fix or the known start.
pub data Waypoint { time: F64, distance: F64, measure: F64 }

pub type Timeline { pub readonly waypoints: List<Waypoint>, calibration: Calibration }

pub fn Timeline.new(take waypoints: List<Waypoint>, take calibration: Calibration) -> Timeline {
  Timeline { waypoints, calibration }
}

pub fn Timeline.measure_at(self, time: F64) -> F64 fails SpanError {
  next = @waypoints.partition_point(waypoint => waypoint.time < time)
  to = @waypoints.get(next) else fail :time_outside(time)
  if to.time == time { return to.measure }
  from = @waypoints.get(next - 1) else fail :time_outside(time)
  distance =
    on_line(from.time, from.distance, to.time - from.time, to.distance - from.distance, time)

  // Rounding mustn't take the answer past either waypoint.
  nearest_in(from.measure, to.measure, @calibration.measure_at(distance))
}

// Returns the first time that the trip reached a measure.
pub fn Timeline.time_at(self, measure: F64) -> F64 fails SpanError {
  next = @waypoints.partition_point(waypoint => waypoint.measure < measure)
  to = @waypoints.get(next) else fail :measure_outside(measure)
  if to.measure == measure { return to.time }
  from = @waypoints.get(next - 1) else fail :measure_outside(measure)
  distance = @calibration.distance_at(measure)
  time =
    on_line(from.distance, from.time, to.distance - from.distance, to.time - from.time, distance)
  nearest_in(from.time, to.time, time)
}
