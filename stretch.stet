// A part of a line, and how its distances start again from 0.
import ./numbers { nearest_in }

// The distances along the whole line at which the part starts and ends.
pub data Stretch { start: F64, end: F64 }

pub fn Stretch.length(self) -> F64 { @end - @start }

// Returns the start, rounded as the length was. Subtracting this from a distance on the stretch
// never rounds, so places stay apart, and adding it back gives the very same distance.
pub fn Stretch.origin(self) -> F64 { @end - @length() }

// Converts a distance along the whole line to one along the stretch. A place that's off the
// stretch goes to its nearer end.
pub fn Stretch.distance_of(self, distance: F64) -> F64 {
  claim if @length() > 0.0 { 0.0 <= result <= @length() }

  if distance <= @start { return 0.0 }
  if distance >= @end { return @length() }
  nearest_in(0.0, @length(), distance - @origin())
}

pub proof fn stretch_keeps_order(stretch: Stretch, a: F64, b: F64) {
  require stretch.length() > 0.0, a <= b

  claim stretch.distance_of(a) <= stretch.distance_of(b)
}

pub proof fn stretch_is_in_range(stretch: Stretch) {
  require 0.0 <= stretch.start < stretch.end <= 1e300

  claim 0.0 < stretch.length() <= stretch.end and stretch.origin() >= 0.0
}
