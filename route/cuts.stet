// Finds the place on a route that a measure names.
part of linref

// Returns the measure of each vertex, which is what a cut searches.
fn vertex_measures(line: Polyline, calibration: Calibration) -> List<F64> {
  claim result.size == line.distances.size and never_falls(result)
  claim every i, measure in result { measure == calibration.measure_at(line.distances[i]) }

  // A mark that's on the line has a measure between those of its ends.
  claim every i, distance in calibration.marks.distances {
    if line.covers(distance) {
      result[0] <= calibration.marks.measures[i] <= result[result.size - 1]
    }
  } by {
    if line.covers(distance) { is_between_ends(line, calibration, distance) }
  }

  measures = line.distances.map(distance => calibration.measure_at(distance))
  prove every j in 0..measures.size {
    every i in 0..=j { measures[i] <= measures[j] }
  } by {
    calibration_keeps_order(calibration, line.distances[i], line.distances[j])
  }

  measures
}

fn Route.covers(self, measure: F64) -> Bool { @start_measure() <= measure <= @end_measure() }

// Returns a measure's distance, but doesn't carry it ahead to a vertex. So whatever is later found
// at that vertex is still farther along, and gets the vertex's own measure.
fn Route.distance_up_to(self, measure: F64) -> F64 {
  proved require @covers(measure)

  claim @line.covers(result)

  distance = @distance_at(measure) catch _ { never }
  is_carried = @calibration.measure_at(distance) > measure
  nearest_in(0.0, distance, if is_carried { @calibration.distance_at(measure) } else { distance })
}

// Where a measure divides the line. `vertices[..before]` come before the point, and
// `vertices[after..]` come after it. If that leaves a vertex out, it's the point itself.
type Cut { distance: F64, point: Point, before: Size, after: Size }

// Several vertices can share a measure. The cut is then at the first of them, except at the end of
// the route, so that a slice from start to end has them all.
fn Route.cut_at(self, measure: F64) -> Cut fails QueryError {
  claim succeeds == (@start_measure() <= measure <= @end_measure())
  claim if succeeds { @line.covers(result.distance) }
  claim if succeeds {
    result.before <= @measures.size and 1 <= result.after <= @measures.size
  }

  if not @covers(measure) { fail :off_path(measure) }
  if measure == @end_measure() { return @cut_at_vertex(@measures.size - 1) }
  next = @measures[..@measures.size - 1].partition_point(other => other < measure)
  if next == 0 or @measures[next] == measure { return @cut_at_vertex(next) }

  distance =
    snap_measure_to_vertex(@calibration, measure, @line.distances[next - 1], @line.distances[next])
  Cut { distance, point: @line.point_at(distance), before: next, after: next }
}

fn Route.cut_at_vertex(self, index: Int) -> Cut {
  require 0 <= index < @measures.size

  claim result.before == index

  Cut {
    distance: @line.distances[index],
    point: @line.vertices[index],
    before: index,
    after: index + 1,
  }
}

// Returns the cuts at the two ends of a slice.
fn Route.cuts_at(self, from: F64, to: F64) -> (Cut, Cut) fails QueryError {
  cuts = (@cut_at(from), @cut_at(to))
  if from > to { fail :backward }
  cuts
}

inline fn Route.points_between(self, first: Cut, last: Cut) -> List<Point> {
  require last.before <= @line.vertices.size

  var points: List<Point> = [first.point]
  if first.after < last.before { points.extend(@line.vertices[first.after..last.before]) }
  points.push(last.point)
  points
}
