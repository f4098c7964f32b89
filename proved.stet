// Laws about several calls. This file has no `pub module` line, so users can't import it.
import ./linref { Mark, Point, Route }

// A mark's measure leads to its place, and its place gives that measure back.
pub fn mark_is_exact(vertices: [Point], marks: [Mark], which: Int) -> ProofOnly<Bool> {
  require 0 <= which < marks.size

  claim succeeds and result

  route = Route(vertices, marks) catch _ { return proof_only(true) }
  mark = marks[which]
  distance = route.distance_at(mark.measure)
  measure = route.measure_at(distance)
  point = route.point_at(mark.measure)
  passes = if mark.place is :point(post) { route.locate(post) } else { [] }
  proof_only(
    measure == mark.measure and match mark.place {
      :vertex(index) => identical(point, vertices[index])
      :distance(stated) => distance == stated
      :point(_) => any pass in passes { pass.measure == mark.measure }
    }
  )
}

// Slices that adjoin meet at one point.
pub fn slices_meet(route: Route, from: F64, cut: F64, to: F64) -> ProofOnly<Bool> {
  claim if succeeds { result }

  first = route.slice(from, cut)
  second = route.slice(cut, to)
  proof_only(first.size >= 2 and second.size >= 2 and identical(first[first.size - 1], second[0]))
}

// Cutting a route in two and joining the halves gives every vertex once, in order, with at most the
// cut's own point added.
pub fn halves_join(route: Route, cut: F64) -> ProofOnly<Bool> {
  require route.start_measure() < cut < route.end_measure()

  claim succeeds and result

  first = route.slice(route.start_measure(), cut)
  second = route.slice(cut, route.end_measure())
  at = first.size - 1
  proof_only(
    identical(first + second[1..], route.vertices())
      or identical(first[..at] + second[1..], route.vertices())
  )
}

// The same goes for any stretch: cutting it in two adds at most the cut's own point.
pub fn slices_join(route: Route, from: F64, cut: F64, to: F64) -> ProofOnly<Bool> {
  require route.start_measure() <= from < cut < to <= route.end_measure()

  claim succeeds and result

  whole = route.slice(from, to)
  first = route.slice(from, cut)
  second = route.slice(cut, to)
  at = first.size - 1
  proof_only(identical(first + second[1..], whole) or identical(first[..at] + second[1..], whole))
}
