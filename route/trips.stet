// Puts a trip together from the distances that were found for its fixes.
part of linref

fn Route.waypoint_of(self, start: Start) -> Waypoint fails TripError {
  if not is_usable(start.time) { fail :bad_start_time }
  distance = @distance_at(start.measure) catch _ { fail :start_off_path(start.measure) }

  // A start isn't carried ahead to a vertex, so that a later fix there gets the vertex's measure.
  is_carried = @calibration.measure_at(distance) > start.measure
  own = if is_carried { @calibration.distance_at(start.measure) } else { distance }
  Waypoint { time: start.time, distance: nearest_in(0.0, distance, own), measure: start.measure }
}

fn waypoint_at(fix: Fix, at: Placement) -> Waypoint {
  Waypoint { time: fix.time, distance: at.distance, measure: at.measure }
}

// Returns a fix's placement at the distance that was found for it, or none if it's left out.
fn Route.place_fix(self, fix: Fix, distance: F64?, reach: F64, latest: Waypoint?) -> Placement? {
  proved require if distance is some(found) { @line.covers(found) }
  proved require if latest is some(before) { @has_waypoint(before) and before.time <= fix.time }

  claim if result is some(at) {
    @has(at)
      and at.gap < reach
      and if latest is some(before) { can_follow(before, waypoint_at(fix, at)) }
  }

  at = @placement(fix.point, try distance)
  if not (at.gap < reach) { return none }
  before = latest else return at

  // A known start's measure rounds on its way to a distance and back, and a fix may snap to a
  // vertex or a mark. Neither may put the fix behind the start, or move it in no time.
  if fix.time == before.time or at.distance <= before.distance {
    offset = if at.measure == before.measure {
      at.offset
    } else {
      segment = @line.segments[@line.segment_at(at.distance)]
      @offset_of(fix.point, segment, at.distance, before.measure)
    }

    return Placement { ..at, distance: before.distance, measure: before.measure, offset }
  }

  Placement { ..at, measure: max(at.measure, before.measure) }
}
