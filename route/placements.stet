// Makes the placement of a point, once its distance has been found.
part of linref

fn Route.placement(self, point: Point, distance: F64) -> Placement {
  proved require @line.covers(distance)

  claim identical(result.distance, snap_to_mark(@calibration, distance))
  claim identical(result.measure, @calibration.measure_at(result.distance))
  claim @has(result)

  index = @line.segment_at(distance)
  place = @line.point_on(index, distance)
  snapped = snap_to_mark(@calibration, distance)
  proof if @line.covers(snapped) { is_between_ends(@line, @calibration, snapped) }
  measure = @calibration.measure_at(snapped)
  Placement {
    measure,
    offset: @offset_of(point, @line.segments[index], distance, measure),
    gap: point.distance_to(place),
    distance: snapped,
    point: place,
  }
}

// Returns a point's placement at each of its passes. Passes on either side of a mark can be so near
// it that they both get its place, and those are listed once.
fn Route.place_passes(self, point: Point, distances: [F64]) -> List<Placement> {
  proved require not distances.is_empty(), never_falls(distances)
  proved require every distance in distances { @line.covers(distance) }

  claim not result.is_empty() and every at in result { @has(at) }
  claim every i in 1..result.size {
    result[i - 1].distance < result[i].distance and result[i - 1].measure <= result[i].measure
  }

  claim every i, distance in @calibration.marks.distances {
    if distances.has(distance) {
      any at in result { at.measure == @calibration.marks.measures[i] }
    }
  }

  proof placing_keeps_order(self, distances)
  var placements = distances.map(distance => @placement(point, distance))
  spec all = placements
  prove every j in 0..all.size {
    every i in 0..=j {
      all[i].distance <= all[j].distance and all[i].measure <= all[j].measure
    }
  }

  placements.dedup_by(at => at.distance)
  prove every at in all {
    any kept in placements { kept.distance == at.distance }
  }

  prove every kept in placements { kept.measure == @calibration.measure_at(kept.distance) }
  prove every distance in @calibration.marks.distances {
    if distances.has(distance) {
      any at in all { at.distance == distance }
    }
  }

  placements
}
