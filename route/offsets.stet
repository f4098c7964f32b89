// Which way is sideways. The measure alone chooses the leg, in `stance_at`, both to set off a point
// and to give a placement its offset. So a placement's measure and offset lead back to its point.
part of linref

// The point at a measure, and the distance whose leg an offset goes by there.
type Stance { point: Point, facing: F64 }

fn Route.stance_at(self, measure: F64) -> Stance fails QueryError {
  // Of the vertices that share a measure, one with a mark is the one that's meant.
  if @marked_vertex(measure) is some(index) {
    return Stance { point: @line.vertices[index], facing: @line.distances[index] }
  }

  cut = @cut_at(measure)
  if @line.distances.get(cut.before) != some(cut.distance) {
    return Stance { point: cut.point, facing: cut.distance }
  }

  // Vertices whose measures differ only by rounding make one corner, which is left from the last.
  greatest = @calibration.greatest_near(cut.distance)
  others = @measures[cut.before + 1..].partition_point(other => other <= greatest)
  Stance { point: cut.point, facing: @line.distances[cut.before + others] }
}

// Returns the index of the vertex that a mark gives this measure to, if one does.
fn Route.marked_vertex(self, measure: F64) -> Int? {
  claim if result is some(index) { 0 <= index < @measures.size }

  marking.named_vertex(@line, @marks[try @calibration.marks.index_of(measure)].place)
}

// A place that's within rounding of a vertex counts as the vertex. Where the line turns straight
// back, rounding would otherwise choose the side.
fn Stance.leg(self, line: Polyline) -> Segment {
  line.segments[line.segment_at(@facing + line.noise)]
}

// Returns the offset of a point that's placed at a distance on a segment, and given a measure.
fn Route.offset_of(self, point: Point, segment: Segment, distance: F64, measure: F64) -> F64 {
  proved require @covers(measure)

  // Nearly every place is so far from the vertices that its measure can only choose this segment.
  margin = @calibration.widest_noise + point_noise(point)
  if segment.start + margin < distance < segment.end - margin { return segment.offset_of(point) }

  stance = @stance_at(measure) catch _ { never }
  noise = @line.noise_at(point)
  near = Stretch {
    start: min(distance, stance.facing) - noise,
    end: max(distance, stance.facing) + noise,
  }

  corner_offset(@line, point, near) else stance.leg(@line).offset_of(point)
}

// A point that's outside a corner is abreast of neither segment, so its offset is its distance from
// the vertex. All the vertices on the stretch make one corner. Returns none if there aren't any, if
// the point isn't outside, or if the line goes straight on or straight back.
fn corner_offset(line: Polyline, point: Point, near: Stretch) -> F64? {
  index = line.segment_at(near.end)
  leaving = line.segments[index]
  if index == 0 or near.start > leaving.start { return none }

  entering = line.segments[min(line.segment_at(near.start), index - 1)]
  noise = near.length()
  if entering.abreast(point) < entering.end - noise
      or leaving.abreast(point) > leaving.start + noise {
    return none
  }

  turn = left_turn(entering, leaving, noise)
  if turn == 0.0 { return none }

  // To be left of a left turn, a point has to be left of both segments. At a right turn, one will
  // do.
  (a, b) = (entering.offset_of(point), leaving.offset_of(point))
  point.distance_to(leaving.from).copysign(if turn > 0.0 { min(a, b) } else { max(a, b) })
}
