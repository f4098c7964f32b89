// The shape of a path. It knows distances along the line, and nothing of official measures.
import ./errors { RouteError }
import ./plane { Point, Segment, is_usable_point, point_noise, rounding_noise }

// The squares of distances on a shorter line would underflow.
const shortest_length = 1e-100

pub type Polyline {
  pub readonly vertices: List<Point>,
  // How far along the line each vertex is.
  pub readonly distances: List<F64>,
  // A vertex that repeats the one before it adds no segment, so every segment has a heading.
  pub readonly segments: List<Segment>,
  // Lengths on this line that differ by less than this may differ by rounding alone.
  pub readonly noise: F64,
}

pub fn Polyline.new(vertices: [Point]) -> Polyline fails RouteError {
  if vertices.find_where(vertex => not is_usable_point(vertex)) is some(index) {
    fail :bad_vertex(index)
  }

  var distances: List<F64> = [0.0], segments = List<Segment>(), start = 0.0
  for index in 1..vertices.size {
    from = vertices[index - 1]
    to = vertices[index]
    length = from.distance_to(to)
    end = start + length
    if end > start {
      heading = Point((to.x - from.x) / length, (to.y - from.y) / length)
      segments.push(Segment { from, to, start, end, heading })
      start = end
    }

    distances.push(start)
  }

  if start < shortest_length { fail :no_length }
  var noise = rounding_noise(start)
  for vertex in vertices { noise = max(noise, point_noise(vertex)) }
  Polyline { vertices, distances, segments, noise }
}

pub fn Polyline.length(self) -> F64 { @distances[@distances.size - 1] }

pub fn Polyline.covers(self, distance: F64) -> Bool { 0.0 <= distance <= @length() }

// Returns the index of the segment at a distance. A vertex belongs to the segment that leaves it,
// if one does.
pub fn Polyline.segment_at(self, distance: F64) -> Int {
  @segments[..@segments.size - 1].partition_point(segment => segment.end <= distance)
}
