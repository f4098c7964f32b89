// Puts a trip together, once its input has been checked.
part of linref

// The known start is just the first waypoint, and each placed fix adds another.
fn Route.follow(self, fixes: [Fix], top_speed: F64, reach: F64, start: Start?) -> Trip {
  proved require are_good_fixes(fixes, start?.time), 0.0 < top_speed <= 1e100
  proved require if start is some(known) { is_usable(known.time) and @covers(known.measure) }

  var placements = List<Placement?>(), waypoints = List<Waypoint>()
  if start is some(Start { measure, time }) {
    waypoints.push(Waypoint { time, distance: @distance_up_to(measure), measure })
  }

  distances = fix_distances(@line, fixes, top_speed, reach, waypoints.last())
  for index, fix in fixes {
    invariant are_in_order(waypoints) and are_waypoints(waypoints, start, fixes, placements)
    invariant never_goes_back(fixes, placements)  // This is the claim, for the fixes so far.
    invariant every waypoint in waypoints {
      @has_waypoint(waypoint) and every i in index..fixes.size { waypoint.time <= fixes[i].time }
    }

    placed = @place_fix(fix, distances[index], reach, waypoints.last())
    if placed is some(at) { waypoints.push(waypoint_at(fix, at)) }

    placements.push(placed)
  }

  timeline = Timeline(waypoints, @calibration, @start_measure(), @end_measure())
  Trip { placements, timeline }
}

fn waypoint_at(fix: Fix, at: Placement) -> Waypoint {
  Waypoint { time: fix.time, distance: at.distance, measure: at.measure }
}

// Returns a fix's placement at the distance that was found for it, or none if it's left out.
fn Route.place_fix(self, fix: Fix, distance: F64?, reach: F64, latest: Waypoint?) -> Placement? {
  proved require if distance is some(found) { @line.covers(found) }
  proved require if latest is some(before) { @has_waypoint(before) and before.time <= fix.time }

  claim if result is some(at) {
    @has(at)
      and at.gap < reach
      and if latest is some(before) { can_follow(before, waypoint_at(fix, at)) }
  }

  at = @placement(fix.point, try distance)
  if not (at.gap < reach) { return none }
  @keep_after(latest else return at, fix, at)
}

// Snapping, and the rounding between a distance and its measure, mustn't put a fix behind the
// waypoint before it or move it in no time. If they would, it shares that waypoint's place.
fn Route.keep_after(self, before: Waypoint, fix: Fix, at: Placement) -> Placement {
  proved require @has_waypoint(before)

  if fix.time != before.time and at.distance > before.distance {
    return Placement { ..at, measure: max(at.measure, before.measure) }
  }

  // The offset goes by the measure, so it only has to be worked out again if that changes.
  offset = if at.measure == before.measure {
    at.offset
  } else {
    segment = @line.segments[@line.segment_at(at.distance)]
    @offset_of(fix.point, segment, at.distance, before.measure)
  }

  Placement { ..at, distance: before.distance, measure: before.measure, offset }
}
