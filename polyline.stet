// The shape of a path. It knows distances along the line, and nothing of official measures.
import ./box_tree { BoxTree }
import ./errors { RouteError }
import ./plane { Point, Segment, is_usable_point, never_falls, point_noise, rounding_noise }

// Far below this, the squares of distances would underflow.
const least_noise = 1e-100

pub type Polyline {
  pub readonly vertices: List<Point>,
  // How far along the line each vertex is.
  pub readonly distances: List<F64>,
  // A vertex that repeats the one before it, to within rounding, adds no segment. So every segment
  // has a heading that means something.
  pub readonly segments: List<Segment>,
  pub readonly tree: BoxTree,
  // Lengths on this line that differ by less than this may differ by rounding alone.
  pub readonly noise: F64,
}
  claim @distances.size == @vertices.size and @vertices.size > 0 and @segments.size > 0
  claim @distances[0] == 0.0 and never_falls(@distances) and are_in_order(@segments)
  claim every segment in @segments {
    0.0 <= segment.start and segment.end <= @distances[@distances.size - 1]
  }

spec fn are_in_order(segments: [Segment]) -> Bool {
  every j, segment in segments {
    segment.start < segment.end and every i in 0..j { segments[i].end <= segment.start }
  }
}

pub fn Polyline.new(vertices: [Point]) -> Polyline fails RouteError {
  claim if succeeds { identical(result.vertices, vertices) }

  if vertices.find_where(vertex => not is_usable_point(vertex)) is some(index) {
    fail :bad_vertex(index)
  }

  var from = vertices.first() else fail :no_length
  var noise = least_noise
  for vertex in vertices { noise = max(noise, point_noise(vertex)) }

  var distances: List<F64> = [0.0], segments = List<Segment>(), start = 0.0
  for index in 1..vertices.size {
    invariant distances.size == index and never_falls(distances) and start >= 0.0
    invariant every distance in distances { distance <= start }
    invariant distances[0] == 0.0 and distances[index - 1] == start
    invariant are_in_order(segments)
      and every segment in segments { 0.0 <= segment.start and segment.end <= start }

    to = vertices[index]
    length = from.distance_to(to)
    end = start + length
    if length > noise and end > start {
      heading = Point((to.x - from.x) / length, (to.y - from.y) / length)
      segments.push(Segment { from, to, start, end, heading })
      from = to
      start = end
    }

    distances.push(start)
  }

  if segments.is_empty() { fail :no_length }
  tree = BoxTree(segments)
  Polyline { vertices, distances, segments, tree, noise: max(noise, rounding_noise(start)) }
}

pub fn Polyline.length(self) -> F64 { @distances[@distances.size - 1] }

pub fn Polyline.covers(self, distance: F64) -> Bool { 0.0 <= distance <= @length() }

// Returns the index of the segment at a distance. A vertex belongs to the segment that leaves it,
// if one does.
pub fn Polyline.segment_at(self, distance: F64) -> Int {
  @segments[..@segments.size - 1].partition_point(segment => segment.end <= distance)
}

pub fn Polyline.point_at(self, distance: F64) -> Point {
  @segments[@segment_at(distance)].point_at(distance)
}

// Returns the noise in lengths that are measured between the line and a point.
pub fn Polyline.noise_at(self, point: Point) -> F64 { max(@noise, point_noise(point)) }

// Returns the distance from a point to the nearest place on the line.
pub fn Polyline.gap_to(self, point: Point) -> F64 { @tree.gap_to(@segments, point) }

// Returns how far a point is to the left of the line, as seen from a distance along it.
pub fn Polyline.offset_of(self, point: Point, distance: F64) -> F64 {
  // A place that's within rounding of a vertex counts as the vertex. Where the line turns straight
  // back, rounding would otherwise choose the offset's sign.
  noise = @noise_at(point)
  index = @segment_at(distance + noise)
  segment = @segments[index]
  sideways = segment.offset_of(point)
  if index == 0 or distance > segment.start + noise { return sideways }
  corner_offset(@segments[index - 1], segment, point, 2.0 * noise) else sideways
}

// A point that's outside a corner is abreast of neither segment, so its offset is its distance
// from the vertex. Returns none for any other point, or if the line goes straight on or straight
// back.
fn corner_offset(entering: Segment, leaving: Segment, point: Point, noise: F64) -> F64? {
  corner = leaving.start
  if entering.abreast(point) < corner - noise or leaving.abreast(point) > corner + noise {
    return none
  }

  left_turn = entering.heading.x * leaving.heading.y - entering.heading.y * leaving.heading.x
  shorter = min(corner - entering.start, leaving.end - corner)
  if left_turn.abs() * shorter <= noise { return none }

  // To be left of a left turn, a point has to be left of both segments. At a right turn, one will
  // do.
  (a, b) = (entering.offset_of(point), leaving.offset_of(point))
  point.distance_to(leaving.from).copysign(if left_turn > 0.0 { min(a, b) } else { max(a, b) })
}
