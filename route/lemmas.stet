// Proofs that a route keeps the order of its measures and distances. None of this is compiled.
part of linref

// A greater measure is never nearer the start.
pub proof fn distance_at_keeps_order(route: Route, a: F64, b: F64) {
  require route.start_measure() <= a <= b <= route.end_measure()

  claim route.distance_at(a) <= route.distance_at(b)

  calibration_keeps_order(route.calibration, a, b)
  is_between_vertices(route, a)
  is_between_vertices(route, b)
}

proof fn is_between_vertices(route: Route, measure: F64) {
  require route.start_measure() <= measure <= route.end_measure()

  claim every i, other in route.measures {
    (if other < measure { route.line.distances[i] <= route.distance_at(measure) })
      and (if other > measure { route.line.distances[i] >= route.distance_at(measure) })
  }

  distance = route.distance_at(measure)
  prove every other in route.line.distances {
    (if other <= distance {
      route.calibration.measure_at(other) <= route.calibration.measure_at(distance)
    })
      and (if other >= distance {
        route.calibration.measure_at(other) >= route.calibration.measure_at(distance)
      })
  } by {
    // The same law gives both halves, for the vertices before the place and those after it.
    if other <= distance { calibration_keeps_order(route.calibration, other, distance) }
    if other >= distance { calibration_keeps_order(route.calibration, distance, other) }
  }
}

// A place between a line's ends has a measure between theirs.
proof fn is_between_ends(line: Polyline, calibration: Calibration, distance: F64) {
  require line.covers(distance)

  claim calibration.measure_at(line.distances[0])
    <= calibration.measure_at(distance)
    <= calibration.measure_at(line.length())

  calibration_keeps_order(calibration, line.distances[0], distance)
  calibration_keeps_order(calibration, distance, line.length())
}

// Distances that are in order make placements that are in order.
proof fn placing_keeps_order(route: Route, distances: [F64]) {
  require never_falls(distances)

  claim every j in 0..distances.size {
    every i in 0..=j { route.keeps_order(distances[i], distances[j]) }
  } by {
    order_is_kept(route, distances[i], distances[j])
  }
}

spec fn Route.keeps_order(self, a: F64, b: F64) -> Bool {
  (first, second) = (snap_to_mark(@calibration, a), snap_to_mark(@calibration, b))
  first <= second and @calibration.measure_at(first) <= @calibration.measure_at(second)
}

proof fn order_is_kept(route: Route, a: F64, b: F64) {
  require a <= b

  claim route.keeps_order(a, b)

  // A placement's measure comes from two steps, and each of them keeps the order.
  snapping_keeps_order(route.calibration, a, b)
  calibration_keeps_order(
    route.calibration,
    snap_to_mark(route.calibration, a),
    snap_to_mark(route.calibration, b),
  )
}
