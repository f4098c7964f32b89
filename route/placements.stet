// Makes the placement of a point, once its distance has been found.
part of linref

fn Route.placement(self, point: Point, distance: F64) -> Placement {
  proved require @line.covers(distance)

  claim identical(result.distance, snap_to_mark(@calibration, distance))
  claim identical(result.measure, @calibration.measure_at(result.distance))
  claim @has(result)

  index = @line.segment_at(distance)
  place = @line.point_on(index, distance)
  snapped = snap_to_mark(@calibration, distance)
  proof if @line.covers(snapped) { is_between_ends(@line, @calibration, snapped) }
  measure = @calibration.measure_at(snapped)
  Placement {
    measure,
    offset: @offset_of(point, @line.segments[index], distance, measure),
    gap: point.distance_to(place),
    distance: snapped,
    point: place,
  }
}
