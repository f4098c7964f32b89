// The timed points of a trip, and finding where on a line they go.
import ./errors { TripError }
import ./numbers { is_usable }
import ./plane { Point, is_usable_point }
import ./polyline { Polyline }
import ./snapping { restore_order, snap_to_turn_or_vertex, snap_to_vertex }
import ./timeline { Waypoint }
import ./trip_search { Step, place_trip }

// Where something was seen, and when. Times can be in any unit.
pub data Fix { point: Point, time: F64 }

pub fn Fix.new(point: Point, time: F64) -> Fix { Fix { point, time } }

// Where a trip is known to have been, at or before its first fix.
pub data Start { measure: F64, time: F64 }

// Refuses the first fix that's unusable, or is earlier than the fix or the start before it.
pub fn check_fixes(fixes: [Fix], start: Start?) fails TripError {
  proved require if start is some(known) { is_usable(known.time) }

  claim succeeds == are_good_fixes(fixes, start?.time)

  for index, fix in fixes {
    if not is_usable_point(fix.point) { fail :bad_point(index) }
    if not is_usable(fix.time) { fail :bad_time(index) }
    previous = if index == 0 { start?.time } else { fixes[index - 1].time }
    if previous is some(time) and fix.time < time { fail :time_out_of_order(index) }
  }
}

pub spec fn are_good_fixes(fixes: [Fix], start_time: F64?) -> Bool {
  every j, fix in fixes {
    is_usable_point(fix.point)
      and fix.time.abs() <= 1e100
      and (if start_time is some(time) { time <= fix.time })
      and every i in 0..j { fixes[i].time <= fix.time }
  }
}

// Returns how far along the line each fix goes, or none for one that's out of reach of all of it.
// Those cost the same anywhere, so the search never sees them, and they can't affect the others.
pub fn fix_distances(
  line: Polyline,
  fixes: [Fix],
  top_speed: F64,
  reach: F64,
  start: Waypoint?,
) -> List<F64?> {
  proved require are_good_fixes(fixes, start?.time), 0.0 < top_speed <= 1e100
  proved require if start is some(known) { known.distance >= 0.0 and is_usable(known.time) }

  claim result.size == fixes.size
  claim every j, placed in result {
    if placed is some(later) {
      line.covers(later) and every i in 0..j {
        if result[i] is some(earlier) { earlier <= later }
      }
    }
  }

  var near = List<Int>(), steps = List<Step>(), since = start?.time
  for index, fix in fixes {
    invariant if since is some(time) {
      is_usable(time) and every i in index..fixes.size { time <= fixes[i].time }
    }

    invariant every j, later in near {
      0 <= later < index and every i in 0..j { near[i] < later }
    }

    gap = line.gap_to(fix.point)
    if gap >= reach { continue }
    elapsed = if since is some(time) { fix.time - time } else { 0.0 }
    near.push(index)
    steps.push(Step { point: fix.point, gap, stride: top_speed * elapsed })
    since = fix.time
  }

  cheapest = place_trip(line, steps, reach, start?.distance)
  snapped = List.filled_by(steps.size, index => {
    before = cheapest.get(index - 1) else start?.distance else F64.infinity()
    snap_within_stride(line, steps[index], cheapest[index], before)
  })

  found = restore_order(line, snapped)
  var distances = List<F64?>.filled(fixes.size, none)
  for index, distance in found {
    invariant every i, placed in distances {
      if placed is some(at) {
        any j in 0..index { near[j] == i and identical(at, found[j]) }
      }
    }

    distances[near[index]] = distance
  }

  distances
}

// A turn can draw a fix from much farther than a vertex can, but not if that would take it more
// than a stride from the place before it.
fn snap_within_stride(line: Polyline, step: Step, distance: F64, before: F64) -> F64 {
  claim if line.covers(distance) { line.covers(result) }

  snapped = snap_to_turn_or_vertex(line, step.point, distance)
  if snapped <= before + step.stride { snapped } else { snap_to_vertex(line, distance) }
}
