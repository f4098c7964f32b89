// An index of a polyline's segments by place. Each node bounds a run of consecutive segments, so
// searches come out in path order, and can start and stop at any segment.
import ./plane { Point, Segment }

data Bounds { low: Point, high: Point }

const far = F64.infinity()
const nothing = Bounds { low: Point(far, far), high: Point(-far, -far) }

fn Bounds.union(self, other: Bounds) -> Bounds {
  Bounds {
    low: Point(min(@low.x, other.low.x), min(@low.y, other.low.y)),
    high: Point(max(@high.x, other.high.x), max(@high.y, other.high.y)),
  }
}

fn Bounds.squared_gap_to(self, point: Point) -> F64 {
  dx = max(max(@low.x - point.x, point.x - @high.x), 0.0)
  dy = max(max(@low.y - point.y, point.y - @high.y), 0.0)
  dx * dx + dy * dy
}

// Node 1 is the root, and node n's children are 2n and 2n + 1. Segment i is node `first_leaf + i`.
// So there are `first_leaf` leaves, and any beyond the last segment are empty.
pub type BoxTree { nodes: List<Bounds>, pub readonly first_leaf: Size }
  where first_leaf >= 1 and nodes.size == 2 * first_leaf

pub fn BoxTree.new(segments: [Segment]) -> BoxTree {
  claim result.first_leaf >= segments.size

  var first_leaf = 1
  while first_leaf < segments.size { first_leaf *= 2 }

  var nodes = List.filled(2 * first_leaf, nothing)
  for index, segment in segments {
    start = segment.start_point()
    from = Bounds { low: start, high: start }
    nodes[first_leaf + index] = from.union(Bounds { low: segment.to, high: segment.to })
  }

  for node in reverse 1..first_leaf { nodes[node] = nodes[2 * node].union(nodes[2 * node + 1]) }
  BoxTree { nodes, first_leaf }
}

// Returns the distance from a point to the nearest of the segments that the tree was made from.
pub fn BoxTree.gap_to(self, segments: [Segment], point: Point) -> F64 {
  @gap_below(1, segments, point, far)
}

fn BoxTree.gap_below(self, node: Int, segments: [Segment], point: Point, best: F64) -> F64 {
  require node >= 1
  decreases u64(node).leading_zeros()

  if node >= @first_leaf {
    segment = segments.get(node - @first_leaf) else return best
    return min(best, segment.gap_to(point))
  }

  // Trying the nearer child first usually rules out the other.
  left = (2 * node, @nodes[2 * node].squared_gap_to(point))
  right = (2 * node + 1, @nodes[2 * node + 1].squared_gap_to(point))
  var gap = best
  for (child, squared_gap) in if left.1 <= right.1 { [left, right] } else { [right, left] } {
    if squared_gap < gap * gap { gap = @gap_below(child, segments, point, gap) }
  }

  gap
}

// Returns the first segment in `from..until` whose bounds are within a radius of the point.
pub fn BoxTree.next_near(self, point: Point, radius: F64, from: Int, until: Int) -> Int? {
  require 0 <= from <= until <= @first_leaf

  claim if result is some(found) { from <= found < until }

  // The node covers `width` segments, starting at `index`.
  var node = @first_leaf + from, index = from, width = 1
  while index < until {
    invariant index >= from and node >= 1 and width >= 1 and node * width <= @first_leaf + index
    decreases (max(until - index, 0), width)

    if @nodes[node].squared_gap_to(point) <= radius * radius {
      if width == 1 { return index }
      node *= 2
      width /= 2
    } else {
      index += width
      node += 1
      if node % 2 == 0 {
        node /= 2
        width *= 2
      }
    }
  }

  none
}
