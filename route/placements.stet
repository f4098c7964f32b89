// Makes the placement of a point, once its distance has been found.
part of linref

fn Route.placement(self, point: Point, distance: F64) -> Placement {
  proved require @line.covers(distance)

  claim identical(result.distance, snap_to_mark(@calibration, distance))
  claim identical(result.measure, @calibration.measure_at(result.distance))
  claim @has(result)

  index = @line.segment_at(distance)
  place = @line.point_on(index, distance)
  snapped = snap_to_mark(@calibration, distance)

  // A place between the route's ends has a measure between theirs.
  proof if @line.covers(snapped) {
    calibration_keeps_order(@calibration, @line.distances[0], snapped)
    calibration_keeps_order(@calibration, snapped, @length())
  }

  measure = @calibration.measure_at(snapped)

  // Nearly every place is well clear of the vertices, and then its own segment gives the offset.
  (segment, margin) = (@line.segments[index], @calibration.widest_noise + point_noise(point))
  is_clear = segment.start + margin < distance < segment.end - margin
  Placement {
    measure,
    offset: if is_clear { segment.offset_of(point) } else { @offset_at(point, distance, measure) },
    gap: point.distance_to(place),
    distance: snapped,
    point: place,
  }
}

// Returns the offset of a point that's placed at a distance, and given a measure for it. It goes by
// the leg that `point_at` would use, so that the measure and the offset lead back to the point.
fn Route.offset_at(self, point: Point, distance: F64, measure: F64) -> F64 {
  proved require @start_measure() <= measure <= @end_measure()

  (_, facing) = @stance_at(measure) catch _ { never }
  @line.offset_of(point, distance, facing)
}

// Returns the point at a measure, and the distance whose heading an offset goes by.
fn Route.stance_at(self, measure: F64) -> (Point, F64) fails QueryError {
  // Of the vertices that share a measure, one with a mark is the one that's meant.
  if @marked_vertex(measure) is some(index) {
    return (@line.vertices[index], @line.distances[index])
  }

  cut = @cut_at(measure)
  if @line.distances.get(cut.before) != some(cut.distance) { return (cut.point, cut.distance) }

  // Vertices whose measures differ only by rounding make one corner, which is left from the last.
  greatest = @calibration.greatest_near(cut.distance)
  others = @measures[cut.before + 1..].partition_point(other => other <= greatest)
  (cut.point, @line.distances[cut.before + others])
}

// Returns the index of the vertex that a mark gives this measure to, if one does.
fn Route.marked_vertex(self, measure: F64) -> Int? {
  claim if result is some(index) { 0 <= index < @measures.size }

  marking.named_vertex(@line, @marks[try @calibration.marks.index_of(measure)].place)
}
