// The terms that linref's claims use. None of this is compiled.
part of linref

spec fn have_good_measures(line: Polyline, marks: [Mark]) -> Bool {
  (every mark in marks { mark.measure.abs() <= 1e100 })
    and (every i in 1..marks.size { marks[i - 1].measure < marks[i].measure })
    // A lone mark mustn't be so large that the whole route would share it.
    and (marks.size != 1
      or (marking.only_distance(line, marks[0].place) is some(at)
        and marks[0].measure + (0.0 - at) < marks[0].measure + (line.length() - at)))
}

// The first vertex that's at or after a measure. The route's end counts as its last vertex.
spec fn Route.first_reaching(self, measure: F64) -> Int {
  if measure == @end_measure() { return @measures.size - 1 }
  @measures.find_where(other => other >= measure) else @measures.size
}

// The same, but passing over a vertex that a slice from this measure would start on.
spec fn Route.first_beyond(self, measure: F64) -> Int {
  index = @first_reaching(measure)
  if @measures.get(index) == some(measure) { index + 1 } else { index }
}

// A slice is cut on a vertex if one has the measure. The cut is what `point_at` gives, except that
// a mark can send `point_at` to another vertex with the same measure.
spec fn Route.is_cut_point(self, measure: F64, point: Point) -> Bool {
  index = @first_reaching(measure)
  if @measures.get(index) == some(measure) {
    if not identical(point, @line.vertices[index]) { return false }
    if any mark in @marks { mark.measure == measure and mark.place is :vertex(_) } { return true }
  }

  @point_at(measure) returns found and identical(point, found)
}

// A placement is on the route, so the other calls accept its measure and its distance.
pub spec fn Route.has(self, at: Placement) -> Bool {
  @start_measure() <= at.measure <= @end_measure() and 0.0 <= at.distance <= @length()
}

spec fn Route.has_waypoint(self, at: Waypoint) -> Bool {
  @start_measure() <= at.measure <= @end_measure() and 0.0 <= at.distance <= @length()
}

spec fn never_goes_back(fixes: [Fix], placements: [Placement?]) -> Bool {
  placements.size <= fixes.size and every j, placed in placements {
    every i in 0..j {
      if placements[i] is some(earlier) and placed is some(later) {
        can_follow(waypoint_at(fixes[i], earlier), waypoint_at(fixes[j], later))
      }
    }
  }
}

// The waypoints are the known start and the placed fixes, and nothing else.
spec fn are_waypoints(
  waypoints: [Waypoint],
  start: Start?,
  fixes: [Fix],
  placements: [Placement?],
) -> Bool {
  (if start is some(known) {
    waypoints.size > 0 and waypoints[0].time == known.time and waypoints[0].measure == known.measure
  })
    and placements.size <= fixes.size
    and every i, placed in placements {
      if placed is some(at) {
        any waypoint in waypoints { identical(waypoint, waypoint_at(fixes[i], at)) }
      }
    }
    and every j, waypoint in waypoints {
      (j == 0 and start is not none) or any i, placed in placements {
        placed is some(at) and identical(waypoint, waypoint_at(fixes[i], at))
      }
    }
}

pub spec fn is_in_path_order(placements: [Placement]) -> Bool {
  every i in 1..placements.size {
    placements[i - 1].distance <= placements[i].distance
      and placements[i - 1].measure <= placements[i].measure
  }
}
