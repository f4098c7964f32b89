// Positions along a path: converts between coordinates and measures along a polyline.
//
// Coordinates are flat. An offset is positive to the left of the direction of travel, when x points
// right and y points up.

pub module

must only panic explicitly
must terminate

part route/cuts, route/lemmas, route/offsets, route/placements, route/terms, route/trips

import ./calibration { Calibration, calibration_keeps_order }
import ./errors
import ./fixes as fixing { are_good_fixes, check_fixes, fix_distances }
import ./marks as marking
import ./numbers { is_usable, nearest_in, never_falls }
import ./passes { nearest_passes }
import ./plane { Segment, is_usable_point, left_turn }
import ./polyline { Polyline }
import ./rounding { point_noise }
import ./series { place_in_order, series_limit }
import ./snapping {
  clear_of_marks, restore_order, snap_measure_to_vertex, snap_to_mark, snap_to_turn_or_vertex,
  snap_to_vertex, snapping_keeps_order,
}
import ./stretch { Stretch }
import ./timeline { Timeline, Waypoint, are_in_order, can_follow }

pub type Point = plane.Point
pub type Mark = marking.Mark
pub type Place = marking.Place
pub type Fix = fixing.Fix
pub type Start = fixing.Start
pub type RouteError = errors.RouteError
pub type QueryError = errors.QueryError
pub type SectionError = errors.SectionError
pub type TripError = errors.TripError
pub type SpanError = errors.SpanError

// Where a point lies, as seen from one place on a route. Only `measure` is in the marks' units.
pub data Placement {
  measure: F64,
  // How far to the left the point is, or to the right if this is negative.
  offset: F64,
  // How far the point is from this place. That's more than the offset's size if the point is also
  // ahead or behind, as it is beyond either end of the route.
  gap: F64,
  // How far this place is from the route's start.
  distance: F64,
  // The place itself, on the route.
  point: Point,
}

// A polyline with a measure at each of its places. It never changes once it's made.
pub type Route {
  line: Polyline,
  marks: List<Mark>,
  calibration: Calibration,
  // The measure of each vertex.
  measures: List<F64>,
  // The largest coordinate that a series' points may have. A section keeps its route's, as it does
  // its rounding.
  series_limit: F64,
} where measures.size == line.vertices.size and marks.size == calibration.marks.distances.size
  claim never_falls(@measures)
  claim @measures[0] < @measures[@measures.size - 1]
  claim every i, measure in @measures { measure == @calibration.measure_at(@line.distances[i]) }
  claim every i, mark in @marks {
    marking.is_at(@line, mark.place, @calibration.marks.distances[i])
      and mark.measure == @calibration.marks.measures[i]
      and @measures[0] <= mark.measure <= @measures[@measures.size - 1]
  }

// Makes a route through the vertices, which may repeat. The marks have to be in path order, with
// rising measures. Measures run evenly from each mark to the next, and keep the nearest such rate
// beyond the first and the last. One mark only shifts them, and with none, a measure is the
// distance from the start.
pub fn Route.new(vertices: [Point], marks: [Mark] = []) -> Route fails RouteError {
  claim if succeeds {
    identical(result.line.vertices, vertices) and identical(result.marks, marks)
  }

  // Every mark is kept, at the place that it names, and gives exactly its measure there.
  claim if succeeds {
    result.calibration.marks.distances.size == marks.size and every i, mark in marks {
      marking.is_at(result.line, mark.place, result.calibration.marks.distances[i])
        and result.calibration.measure_at(result.calibration.marks.distances[i]) == mark.measure
    }
  }

  claim if succeeds {
    every mark in marks {
      if mark.place is :vertex(index) { result.measures[index] == mark.measure }
    }
  }

  // Marks that are out of order, in either place or measure, are refused.
  claim if succeeds {
    every i in 1..marks.size {
      result.calibration.marks.distances[i - 1] < result.calibration.marks.distances[i]
        and marks[i - 1].measure < marks[i].measure
    }
  }

  // Marks that are in order are accepted.
  claim if Polyline(vertices) returns line
      and marking.are_ahead(line, marks)
      and have_good_measures(line, marks) {
    succeeds
  }

  line = Polyline(vertices)
  stated = marks.map(mark => mark.measure)
  calibration = Calibration(marking.mark_distances(line, marks), stated, line.noise)
  measures = vertex_measures(line, calibration)

  // Good marks leave the route's end with a greater measure than its start.
  prove if marks.is_empty() { measures[0] < measures[measures.size - 1] }
  prove if marks.size >= 2 {
    measures[0] <= stated[0] < stated[1] <= measures[measures.size - 1]
  }

  prove if marks.size == 1 and have_good_measures(line, marks) {
    measures[0] < measures[measures.size - 1]
  }

  // A lone mark's measure can be so large that adding the path's length doesn't change it.
  if not (measures[0] < measures[measures.size - 1]) { fail :bad_mark(0) }
  limit = series_limit(line)
  Route { line, marks, calibration, measures, series_limit: limit }
}

// Returns the length in the coordinates' own units.
pub fn Route.length(self) -> F64 { @line.length() }

pub spec fn Route.vertices(self) -> [Point] { @line.vertices }

pub fn Route.start_measure(self) -> F64 { @measures[0] }

pub fn Route.end_measure(self) -> F64 { @measures[@measures.size - 1] }

// Returns the measure at a distance from the start, which is from 0 to `length()`.
pub fn Route.measure_at(self, distance: F64) -> F64 fails QueryError {
  claim succeeds == (0.0 <= distance <= @length())
  claim if succeeds { identical(result, @calibration.measure_at(distance)) }

  if not @line.covers(distance) { fail :off_path(distance) }
  @calibration.measure_at(distance)
}

// Returns how far from the start a measure is, in the coordinates' own units.
pub fn Route.distance_at(self, measure: F64) -> F64 fails QueryError {
  claim succeeds == (@start_measure() <= measure <= @end_measure())
  claim if succeeds { 0.0 <= result <= @length() }
  claim every i, mark in @marks {
    if measure == mark.measure { succeeds and result == @calibration.marks.distances[i] }
  }

  // A vertex beside a mark can round to the mark's measure, and then the cut is at that vertex.
  if @calibration.marks.index_of(measure) is some(mark) {
    return @calibration.marks.distances[mark]
  }

  @cut_at(measure).distance
}

// Returns the point at a measure, moved sideways by the offset, which is in the coordinates' own
// units. At a corner, sideways is at right angles to the segment that leaves it.
pub fn Route.point_at(self, measure: F64, offset: F64 = 0.0) -> Point fails QueryError {
  claim succeeds == (@start_measure() <= measure <= @end_measure() and offset.abs() <= 1e100)
  claim every mark in @marks {
    if mark.place is :vertex(index) and measure == mark.measure and offset == 0.0 {
      succeeds and identical(result, @line.vertices[index])
    }
  }

  stance = @stance_at(measure)
  if not is_usable(offset) { fail :bad_offset }
  if offset == 0.0 { stance.point } else { stance.leg(@line).shift(stance.point, offset) }
}

// Returns the stretch between two measures: the point at `from`, the original vertices in between,
// and the point at `to`. If the measures are equal, that's the same point twice.
pub fn Route.slice(self, from: F64, to: F64) -> List<Point> fails QueryError {
  claim succeeds == (@start_measure() <= from <= to <= @end_measure())

  // A slice has every vertex from its start up to its end, and the route's last slice has the rest.
  claim if succeeds and from < to {
    every i, measure in @measures {
      if from <= measure and (measure < to or to == @end_measure()) {
        any kept in result { identical(kept, @line.vertices[i]) }
      }
    }
  }

  // Between its two ends, it has just those vertices, once each and in order.
  claim if succeeds and from < to {
    identical(result[1..result.size - 1], @line.vertices[@first_beyond(from)..@first_reaching(to)])
  }

  claim if succeeds { result.size >= 2 and (from < to or result.size == 2) }
  claim if succeeds {
    @is_cut_point(from, result[0]) and @is_cut_point(to, result[result.size - 1])
  }

  (first, last) = @cuts_at(from, to)
  @points_between(first, last)
}

// Returns the slice between two measures as a route of its own. It has the same measures and marks
// as that part of this route, but its distances start from 0, and it knows nothing of the rest.
pub fn Route.section(self, from: F64, to: F64) -> Route fails QueryError | SectionError {
  claim if succeeds {
    result.start_measure() == from and result.end_measure() == to
  }

  claim if succeeds {
    @slice(from, to) returns shape and identical(result.line.vertices, shape)
  }

  // It's refused just where the slice is, or where the slice's ends are only rounding apart.
  claim succeeds
    == (@start_measure() <= from < to <= @end_measure()
      and snap_to_vertex(@line, @cut_at(to).distance)
          - snap_to_vertex(@line, @cut_at(from).distance)
        > @line.noise)
  claim if @slice(from, to) fails QueryError.backward { fails QueryError.backward }
  claim if @slice(from, to) fails QueryError.off_path(_) { fails QueryError.off_path(_) }

  // No mark that it spans is lost.
  claim if succeeds {
    every mark in @marks {
      if from <= mark.measure <= to {
        any kept in result.marks { kept.measure == mark.measure }
      }
    }
  }

  (first, last) = @cuts_at(from, to)
  vertices = @points_between(first, last)

  // A cut stops at a mark that's within rounding of a corner, but the shape has to reach the
  // corner.
  between = Stretch {
    start: snap_to_vertex(@line, first.distance),
    end: snap_to_vertex(@line, last.distance),
  }

  if from == to or not (between.length() > @line.noise) { fail SectionError.no_length }
  prove between.start < between.end
  stretch = clear_of_marks(@calibration, between, from, to, @length())
  line = @line.section(stretch, vertices, first.after)
  calibration = @calibration.of_section(stretch, from, to)
  (first_mark, _) = @calibration.marks.indexes_within(from, to)
  marks = List.filled_by(calibration.marks.distances.size, index => {
    marking.on_section(
      @marks[first_mark + index],
      line,
      first.after - 1,
      calibration.marks.distances[index],
    )
  })

  measures = vertex_measures(line, calibration)
  Route { line, marks, calibration, measures, series_limit: @series_limit }
}

// Returns the nearest place to a point. If the route makes several passes that are equally near,
// to within rounding, it returns one placement for each, in path order. A tolerance also admits
// passes that are up to that much farther from the point than the nearest is.
pub fn Route.locate(self, point: Point, tolerance: F64 = 0.0) -> List<Placement> fails QueryError {
  claim succeeds == (is_usable_point(point) and tolerance >= 0.0)
  claim if succeeds { is_in_path_order(result) }
  claim if succeeds {
    every at in result { @has(at) }
  }

  // There's always a pass, and no place is listed twice.
  claim if succeeds {
    not result.is_empty()
      and every i in 1..result.size { result[i - 1].distance < result[i].distance }
  }

  // The point of a mark gives exactly its measure.
  claim if succeeds and identical(tolerance, 0.0) {
    every mark in @marks {
      if mark.place is :point(post) and identical(post, point) {
        any pass in result { pass.measure == mark.measure }
      }
    }
  }

  if not is_usable_point(point) { fail :bad_point(0) }
  if not (tolerance >= 0.0) { fail :bad_tolerance }
  @place_passes(point, nearest_passes(@line, point, tolerance))
}

// Returns one placement for each point of a series, such as a vehicle's positions over time. They
// never move backward, and have the least sum of squared gaps that allows. So a point that falls
// behind shares a place with those just before it. If several answers are equally close, this is
// the earliest. A point that's very far away would spoil the rest, so it's refused as `too_far`.
pub fn Route.locate_series(self, points: [Point]) -> List<Placement> fails QueryError {
  claim succeeds == points.all(point => is_usable_point(point) and not @is_too_far(point))
  claim if succeeds { result.size == points.size and is_in_path_order(result) }
  claim if succeeds {
    every at in result { @has(at) }
  }

  if points.find_where(point => not is_usable_point(point)) is some(index) {
    fail :bad_point(index)
  }

  if points.find_where(point => @is_too_far(point)) is some(index) { fail :too_far(index) }

  closest = place_in_order(@line, points)
  snapped = List.filled_by(points.size, i => snap_to_turn_or_vertex(@line, points[i], closest[i]))
  distances = restore_order(@line, snapped)
  proof placing_keeps_order(self, distances)
  List.filled_by(points.size, index => @placement(points[index], distances[index]))
}

fn Route.is_too_far(self, point: Point) -> Bool { point.size() > @series_limit }

// Timed fixes that have been placed on a route. It never changes once it's made.
pub type Trip {
  // Each fix's placement, in order, or none if it was left out.
  pub readonly placements: List<Placement?>,
  timeline: Timeline,
}

// Places timed fixes, such as a vehicle's position log, so that they never move backward or faster
// than the top speed. A fix costs its squared gap, or the squared reach if that's less, and this is
// the earliest answer with the least total cost. A fix whose gap is then the reach or more is left
// out. The speed and the reach are in the coordinates' own units, whatever the marks use.
pub fn Route.locate_trip(
  self,
  fixes: [Fix],
  top_speed: F64,
  reach: F64,
  start: Start? = none,
) -> Trip fails TripError {
  claim succeeds
    == (0.0 < top_speed <= 1e100
      and 0.0 < reach <= 1e100
      and are_good_fixes(fixes, start?.time)
      and if start is some(known) {
        known.time.abs() <= 1e100 and @start_measure() <= known.measure <= @end_measure()
      })

  claim if succeeds {
    result.placements.size == fixes.size and every placed in result.placements {
      if placed is some(at) { @has(at) and at.gap < reach }
    }
  }

  claim if succeeds { never_goes_back(fixes, result.placements) }
  claim if succeeds {
    are_waypoints(result.timeline.waypoints, start, fixes, result.placements)
      and result.timeline.start_measure == @start_measure()
      and result.timeline.end_measure == @end_measure()
  }

  if not (top_speed > 0.0 and is_usable(top_speed)) { fail :bad_speed }
  if not (reach > 0.0 and is_usable(reach)) { fail :bad_reach }
  if start is some(known) {
    if not is_usable(known.time) { fail :bad_start_time }
    if not @covers(known.measure) { fail :start_off_path(known.measure) }
  }

  check_fixes(fixes, start)
  @follow(fixes, top_speed, reach, start)
}

// Returns the trip's measure at a time. Only the placed fixes and the known start count, and
// between them it moves evenly by distance.
pub fn Trip.measure_at(self, time: F64) -> F64 fails SpanError { @timeline.measure_at(time) }

// Returns the first time that the trip reached a measure. A placed fix or the known start has
// reached any measure that it's within rounding of.
pub fn Trip.time_at(self, measure: F64) -> F64 fails SpanError { @timeline.time_at(measure) }
