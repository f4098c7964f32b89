// Finds the passes that a line makes by a point. A pass is a place where the line stops getting
// nearer to the point, and then moves away or ends.
import ./numbers { always_rises }
import ./plane { Point }
import ./polyline { Polyline }
import ./rounding { pass_noise }
import ./snapping { restore_order, snap_to_turn_or_vertex }

type Pass { segment: Int, distance: F64, gap: F64 }

// Returns how far along the line each pass is, in path order. It includes those that are no more
// than `tolerance` farther from the point than the nearest one is.
pub fn nearest_passes(line: Polyline, point: Point, tolerance: F64) -> List<F64> {
  claim not result.is_empty() and always_rises(result)
  claim every distance in result { line.covers(distance) }

  noise = line.noise_at(point)
  radius = line.gap_to(point) + tolerance + noise
  var passes = List<Pass>(), from = 0
  while line.tree.next_near(point, radius, from, line.segments.size) is some(index) {
    invariant every pass in passes { 0 <= pass.segment < from }
    invariant every pass in passes { 0.0 <= pass.distance <= line.segments[pass.segment].end }

    from = index + 1
    gap = line.segments[index].gap_to(point)
    if gap > radius { continue }
    distance = closest_approach(line, index, point) else continue
    pass = Pass { segment: index, distance, gap }
    if is_on_the_way(line, point, pass) { continue }
    if passes.last() is some(previous) and is_same_pass(line, point, previous, pass) {
      if gap < previous.gap { passes[passes.size - 1] = pass }
    } else {
      passes.push(pass)
    }
  }

  // Only rounding could hide every pass, and no input is known where it does.
  if passes.is_empty() { return [nearest_by_scan(line, point)] }
  snapped = passes.map(pass => snap_to_turn_or_vertex(line, point, pass.distance))
  var distances = restore_order(line, snapped)
  distances.dedup()
  distances
}

// Returns how far along the line one of its nearest places is, without asking if it's a pass.
fn nearest_by_scan(line: Polyline, point: Point) -> F64 {
  claim line.covers(result)

  var segment = line.segments[0]
  for other in line.segments {
    invariant 0.0 <= segment.start < segment.end <= line.length()

    if other.gap_to(point) < segment.gap_to(point) { segment = other }
  }

  segment.abreast(point).max_ignoring_nan(segment.start).min_ignoring_nan(segment.end)
}

// Returns where on a segment the line stops getting nearer to the point, if it does. A vertex
// counts for the segment that reaches it, so that it's found only once.
fn closest_approach(line: Polyline, index: Int, point: Point) -> F64? {
  require 0 <= index < line.segments.size

  segment = line.segments[index]
  abreast = segment.abreast(point)
  if abreast <= segment.start {
    return if index == 0 { segment.start } else { none }
  }

  if abreast < segment.end { return abreast }
  next = line.segments.get(index + 1) else return segment.end
  if next.abreast(point) <= next.start { segment.end } else { none }
}

// If a point is abreast of a corner, rounding can find a pass just beside it, though the line is
// nearer on the corner's other side. Returns true for such a pass.
fn is_on_the_way(line: Polyline, point: Point, pass: Pass) -> Bool {
  require 0 <= pass.segment < line.segments.size

  noise = line.noise_at(point)
  segment = line.segments[pass.segment]
  slack = pass_noise(segment, pass.gap, noise)
  as_near = pass.gap + noise / 2.0
  if segment.end - pass.distance <= slack
      and line.segments.get(pass.segment + 1) is some(next)
      and next.abreast(point) > next.start
      and next.gap_to(point) <= as_near {
    return true
  }

  // A pass at the very end of the previous segment may have given way to this one, so it's not
  // counted.
  pass.distance - segment.start <= slack
    and line.segments.get(pass.segment - 1) is some(previous)
    and previous.end - previous.abreast(point) > pass_noise(previous, previous.gap_to(point), noise)
    and previous.gap_to(point) <= as_near
}

// Rounding can find a pass on both sides of a vertex. They're really two if they're farther apart
// than rounding explains, or if the line moves away from the point between them.
fn is_same_pass(line: Polyline, point: Point, earlier: Pass, later: Pass) -> Bool {
  require 0 <= earlier.segment <= later.segment < line.segments.size

  noise = line.noise_at(point)
  spread = pass_noise(line.segments[earlier.segment], earlier.gap, noise)
    + pass_noise(line.segments[later.segment], later.gap, noise)
  if later.distance - earlier.distance > spread { return false }
  radius = max(earlier.gap, later.gap) + noise
  between = line.segments[earlier.segment..later.segment]
  between.all(segment => point.distance_to(segment.to) <= radius)
}
