// The shape of a path. It knows distances along the line, and nothing of official measures.
import ./box_tree { BoxTree }
import ./errors { RouteError }
import ./numbers { nearest_in, never_falls }
import ./plane { Point, Segment, is_usable_point }
import ./rounding {
  least_noise, noise_is_bounded, point_noise, rounding_error, stated_noise, sum_noise,
}
import ./stretch { Stretch, stretch_is_in_range, stretch_keeps_order }

// No list could hold enough usable vertices to make a line this long.
const longest = 1e300

pub type Polyline {
  pub readonly vertices: List<Point>,
  // How far along the line each vertex is.
  pub readonly distances: List<F64>,
  // A vertex that repeats the one before it, to within rounding, adds no segment. So every segment
  // has a heading that means something.
  pub readonly segments: List<Segment>,
  pub readonly tree: BoxTree,
  // Lengths on this line that differ by less than this may differ by rounding alone.
  pub readonly noise: F64,
}
  where distances.size == vertices.size
    and vertices.size > 0
    and 0 < segments.size <= tree.first_leaf
  claim @distances[0] == 0.0 and never_falls(@distances) and are_in_order(@segments)
  claim @noise >= least_noise and @distances[@distances.size - 1] <= longest
  claim every segment in @segments {
    0.0 <= segment.start and segment.end <= @distances[@distances.size - 1]
  }

spec fn are_in_order(segments: [Segment]) -> Bool {
  every j, segment in segments {
    segment.start < segment.end and every i in 0..j { segments[i].end <= segment.start }
  }
}

pub spec fn fits_within(vertices: [Point], size: F64) -> Bool {
  every vertex in vertices { vertex.x.abs() <= size and vertex.y.abs() <= size }
}

pub fn Polyline.new(vertices: [Point]) -> Polyline fails RouteError {
  claim if succeeds { identical(result.vertices, vertices) }

  // Any usable vertices will do, if one of them is more than rounding away from the first.
  claim every size: F64 {
    if fits_within(vertices, size) and size <= 1e100 and any i in 1..vertices.size {
      vertices[0].distance_to(vertices[i]) > stated_noise(size)
    } {
      succeeds
    }
  }

  // Rounding is never taken to be more than it says in NOTES.md.
  claim if succeeds {
    every size: F64 {
      if fits_within(vertices, size) and result.length() <= size {
        result.noise <= stated_noise(size)
      }
    }
  }

  if vertices.find_where(vertex => not is_usable_point(vertex)) is some(index) {
    fail :bad_vertex(index)
  }

  var from = vertices.first() else fail :no_length
  var noise = least_noise
  for index, vertex in vertices {
    invariant noise >= least_noise
    invariant every size: F64 {
      if fits_within(vertices, size) { noise <= stated_noise(size) }
    }

    proof noise_is_bounded(max(vertex.x.abs(), vertex.y.abs()))
    noise = max(noise, point_noise(vertex))
  }

  var distances: List<F64> = [0.0], segments = List<Segment>(), start = 0.0, lost = 0.0
  for index in 1..vertices.size {
    invariant distances.size == index and never_falls(distances) and start >= 0.0
    invariant distances[0] == 0.0 and distances[index - 1] == start
    invariant are_in_order(segments)
      and every segment in segments { 0.0 <= segment.start and segment.end <= start }
    invariant if segments.is_empty() {
      start == 0.0
        and identical(from, vertices[0])
        and every i in 1..index { not (from.distance_to(vertices[i]) > noise) }
    }

    to = vertices[index]
    length = from.distance_to(to)
    end = if segments.is_empty() {
      length
    } else {
      start + (length + making_up(lost, sum_noise(start, noise)))
    }

    if length > noise and end > start {
      heading = Point((to.x - from.x) / length, (to.y - from.y) / length)
      segments.push(Segment { from, to, start, end, heading })
      lost += length - (end - start)
      from = to
      start = end
    }

    distances.push(start)
  }

  if segments.is_empty() { fail :no_length }
  if not (start <= longest) { panic("usable vertices made a line of unusable length") }
  proof noise_is_bounded(start)
  tree = BoxTree(segments)
  Polyline { vertices, distances, segments, tree, noise: max(noise, rounding_error(start)) }
}

// What's lost in adding up lengths would grow with the number of vertices. Returns how much of it
// to add back now, to leave no more than is allowed.
fn making_up(lost: F64, allowed: F64) -> F64 { lost - nearest_in(-allowed, allowed, lost) }

// Returns a stretch as a line of its own. Its vertices are the stretch's two ends, and between them
// those of this line from `first_inner` on. Its segments are cut from this line's, and not measured
// again, so they keep their lengths and headings.
pub fn Polyline.section(
  self,
  stretch: Stretch,
  take vertices: List<Point>,
  first_inner: Size,
) -> Polyline {
  require vertices.size >= 2, first_inner + vertices.size - 2 <= @vertices.size
  proved require 0.0 <= stretch.start < stretch.end <= @length()

  claim identical(result.vertices, vertices) and result.length() == stretch.length()
  claim result.noise == @noise

  proof stretch_is_in_range(stretch)
  var distances: List<F64> = [0.0]
  inner = @distances[first_inner..first_inner + vertices.size - 2]
  prove every j in 0..inner.size {
    every i in 0..=j {
      stretch.distance_of(inner[i]) <= stretch.distance_of(inner[j])
    }
  } by {
    stretch_keeps_order(stretch, inner[i], inner[j])
  }

  distances.append(inner.map(distance => stretch.distance_of(distance)))
  distances.push(stretch.length())
  segments = @segments_of(stretch, vertices[vertices.size - 1])
  tree = BoxTree(segments)
  Polyline { vertices, distances, segments, tree, noise: @noise }
}

fn Polyline.segments_of(self, stretch: Stretch, end_point: Point) -> List<Segment> {
  proved require stretch.length() > 0.0

  claim not result.is_empty() and are_in_order(result)
  claim every segment in result { 0.0 <= segment.start and segment.end <= stretch.length() }

  // If an end is only rounding beyond a corner, the leg on that side isn't part of the shape.
  first = @segment_at(stretch.start + @noise)
  last = max(@segment_at(stretch.end - @noise), first)
  var segments = List<Segment>(), start = 0.0
  for index in first..last + 1 {
    invariant 0.0 <= start <= stretch.length()
    invariant if segments.is_empty() { start == 0.0 and index <= last }
    invariant are_in_order(segments)
      and every segment in segments { 0.0 <= segment.start and segment.end <= start }

    leg = @segments[index]
    end = if index == last { stretch.length() } else { stretch.distance_of(leg.end) }
    if end > start {
      to = if leg.end > stretch.end { end_point } else { leg.to }
      skipped = if index == first { stretch.origin() - (leg.start - leg.skipped) } else { 0.0 }
      segments.push(Segment { ..leg, to, start, end, skipped })
      start = end
    }
  }

  segments
}

pub fn Polyline.length(self) -> F64 { @distances[@distances.size - 1] }

pub fn Polyline.covers(self, distance: F64) -> Bool { 0.0 <= distance <= @length() }

// Returns the index of the segment at a distance. A vertex belongs to the segment that leaves it,
// if one does.
pub fn Polyline.segment_at(self, distance: F64) -> Int {
  claim 0 <= result < @segments.size

  @segments[..@segments.size - 1].partition_point(segment => segment.end <= distance)
}

pub fn Polyline.point_at(self, distance: F64) -> Point {
  @point_on(@segment_at(distance), distance)
}

// The same, where the distance's segment is already known.
pub fn Polyline.point_on(self, index: Int, distance: F64) -> Point {
  require 0 <= index < @segments.size

  // A section's first segment may only come within rounding of the point where it was cut.
  if distance == 0.0 and @segments[0].skipped != 0.0 { return @vertices[0] }
  @segments[index].point_at(distance)
}

// Returns the noise in lengths that are measured between the line and a point.
pub fn Polyline.noise_at(self, point: Point) -> F64 { max(@noise, point_noise(point)) }

// The same, for the farthest of several points.
pub fn Polyline.noise_among(self, points: [Point]) -> F64 {
  var noise = @noise
  for point in points { noise = max(noise, point_noise(point)) }
  noise
}

// Returns the distance from a point to the nearest place on the line.
pub fn Polyline.gap_to(self, point: Point) -> F64 { @tree.gap_to(@segments, point) }
