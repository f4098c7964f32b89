// Laws about several calls. This file has no `pub module` line, so users can't import it.
import ./linref { Fix, Mark, Point, Route, Start }

// A mark's measure leads to its place, and its place gives that measure back.
pub fn mark_is_exact(vertices: [Point], marks: [Mark], which: Int) -> ProofOnly<Bool> {
  require 0 <= which < marks.size

  claim succeeds and result

  route = Route(vertices, marks) catch _ { return proof_only(true) }
  mark = marks[which]
  distance = route.distance_at(mark.measure)
  measure = route.measure_at(distance)
  point = route.point_at(mark.measure)
  passes = if mark.place is :point(post) { route.locate(post) } else { [] }
  proof_only(
    measure == mark.measure and match mark.place {
      :vertex(index) => identical(point, vertices[index])
      :distance(stated) => distance == stated
      :point(_) => any pass in passes { pass.measure == mark.measure }
    }
  )
}

// Slices that adjoin meet at one point.
pub fn slices_meet(route: Route, from: F64, cut: F64, to: F64) -> ProofOnly<Bool> {
  claim if succeeds { result }

  first = route.slice(from, cut)
  second = route.slice(cut, to)
  proof_only(first.size >= 2 and second.size >= 2 and identical(first[first.size - 1], second[0]))
}

// Cutting a route in two and joining the halves gives every vertex once, in order, with at most the
// cut's own point added.
pub fn halves_join(route: Route, cut: F64) -> ProofOnly<Bool> {
  require route.start_measure() < cut < route.end_measure()

  claim succeeds and result

  first = route.slice(route.start_measure(), cut)
  second = route.slice(cut, route.end_measure())
  at = first.size - 1
  proof_only(
    identical(first + second[1..], route.vertices())
      or identical(first[..at] + second[1..], route.vertices())
  )
}

// The same goes for any stretch: cutting it in two adds at most the cut's own point.
pub fn slices_join(route: Route, from: F64, cut: F64, to: F64) -> ProofOnly<Bool> {
  require route.start_measure() <= from < cut < to <= route.end_measure()

  claim succeeds and result

  whole = route.slice(from, to)
  first = route.slice(from, cut)
  second = route.slice(cut, to)
  at = first.size - 1
  proof_only(identical(first + second[1..], whole) or identical(first[..at] + second[1..], whole))
}

// A section's slice from its start to its end is the same slice of the route that it came from.
pub fn section_is_its_slice(route: Route, from: F64, to: F64) -> ProofOnly<Bool> {
  claim succeeds and result

  section = route.section(from, to) catch _ { return proof_only(true) }
  whole = section.slice(section.start_measure(), section.end_measure())
  shape = route.slice(from, to)
  proof_only(identical(whole, shape))
}

// However near a mark a section is cut, neither its end nor the mark gives way to the other.
pub fn section_keeps_mark(
  vertices: [Point],
  marks: [Mark],
  which: Int,
  from: F64,
  to: F64,
) -> ProofOnly<Bool> {
  require 0 <= which < marks.size, from <= marks[which].measure <= to

  claim succeeds and result

  section = Route(vertices, marks).section(from, to) catch _ { return proof_only(true) }
  measure = section.measure_at(section.distance_at(marks[which].measure))
  (first, last) = (section.measure_at(0.0), section.measure_at(section.length()))
  proof_only(measure == marks[which].measure and first == from and last == to)
}

// At a placed fix's time, a trip gives exactly that fix's measure, which it had reached by then.
pub fn fix_is_exact(
  route: Route,
  fixes: [Fix],
  top_speed: F64,
  reach: F64,
  start: Start?,
  which: Int,
) -> ProofOnly<Bool> {
  require 0 <= which < fixes.size

  claim succeeds and result

  trip = route.locate_trip(fixes, top_speed, reach, start) catch _ { return proof_only(true) }
  at = trip.placements[which] else return proof_only(true)
  measure = trip.measure_at(fixes[which].time)
  time = trip.time_at(at.measure)
  proof_only(measure == at.measure and time <= fixes[which].time)
}

// A known start never moves, and no fix is placed behind it.
pub fn start_is_exact(
  route: Route,
  fixes: [Fix],
  top_speed: F64,
  reach: F64,
  start: Start,
) -> ProofOnly<Bool> {
  claim succeeds and result

  trip = route.locate_trip(fixes, top_speed, reach, start) catch _ { return proof_only(true) }
  measure = trip.measure_at(start.time)
  time = trip.time_at(start.measure)
  proof_only(
    measure == start.measure and time == start.time and every placed in trip.placements {
      if placed is some(at) { at.measure >= start.measure }
    }
  )
}
