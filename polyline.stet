// The shape of a path. It knows distances along the line, and nothing of official measures.
import ./errors { RouteError }
import ./plane { Point, Segment, is_usable_point, point_noise, rounding_noise }

// Far below this, the squares of distances would underflow.
const least_noise = 1e-100

pub type Polyline {
  pub readonly vertices: List<Point>,
  // How far along the line each vertex is.
  pub readonly distances: List<F64>,
  // A vertex that repeats the one before it, to within rounding, adds no segment. So every segment
  // has a heading that means something.
  pub readonly segments: List<Segment>,
  // Lengths on this line that differ by less than this may differ by rounding alone.
  pub readonly noise: F64,
}

pub fn Polyline.new(vertices: [Point]) -> Polyline fails RouteError {
  if vertices.find_where(vertex => not is_usable_point(vertex)) is some(index) {
    fail :bad_vertex(index)
  }

  var from = vertices.first() else fail :no_length
  var noise = least_noise
  for vertex in vertices { noise = max(noise, point_noise(vertex)) }

  var distances = List<F64>(), segments = List<Segment>(), start = 0.0
  for to in vertices {
    length = from.distance_to(to)
    end = start + length
    if length > noise and end > start {
      heading = Point((to.x - from.x) / length, (to.y - from.y) / length)
      segments.push(Segment { from, to, start, end, heading })
      from = to
      start = end
    }

    distances.push(start)
  }

  if segments.is_empty() { fail :no_length }
  Polyline { vertices, distances, segments, noise: max(noise, rounding_noise(start)) }
}

pub fn Polyline.length(self) -> F64 { @distances[@distances.size - 1] }

pub fn Polyline.covers(self, distance: F64) -> Bool { 0.0 <= distance <= @length() }

// Returns the index of the segment at a distance. A vertex belongs to the segment that leaves it,
// if one does.
pub fn Polyline.segment_at(self, distance: F64) -> Int {
  @segments[..@segments.size - 1].partition_point(segment => segment.end <= distance)
}
