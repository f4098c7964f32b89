// Points in a flat plane, and the straight segments between them.
import ./numbers { is_usable }

pub data Point { x: F64, y: F64 }

pub fn Point.new(x: F64, y: F64) -> Point { Point { x, y } }

pub fn Point.distance_to(self, other: Point) -> F64 { (other.x - @x).hypot(other.y - @y) }

// Returns the larger coordinate, without its sign.
pub fn Point.size(self) -> F64 { max(@x.abs(), @y.abs()) }

pub fn is_usable_point(point: Point) -> Bool {
  claim result == (-1e100 <= point.x <= 1e100 and -1e100 <= point.y <= 1e100)

  is_usable(point.x) and is_usable(point.y)
}

// One leg of a polyline. `start` and `end` are the distances along the whole polyline at which it
// leaves `from` and reaches `to`, and `heading` is a unit vector.
pub data Segment {
  from: Point,
  to: Point,
  start: F64,
  end: F64,
  heading: Point,
  // If a section begins partway along the leg, `from` is this far before `start`. Working from the
  // leg's own vertex keeps the cut's rounding out of the answers, however often it's cut again.
  skipped: F64 = 0.0,
}

pub fn Segment.start_point(self) -> Point {
  if @skipped == 0.0 { @from } else { @point_at(@start) }
}

// Returns the point at a distance along the polyline. The segment's own ends come back exactly.
pub fn Segment.point_at(self, distance: F64) -> Point {
  if distance == @end { return @to }
  along = distance - (@start - @skipped)
  Point(@from.x + @heading.x * along, @from.y + @heading.y * along)
}

// Moves a point at right angles to the segment, to the left if the offset is positive.
pub fn Segment.shift(self, point: Point, offset: F64) -> Point {
  Point(point.x - @heading.y * offset, point.y + @heading.x * offset)
}

// Returns the distance along the polyline that's abreast of a point, as if the segment had no ends.
pub fn Segment.abreast(self, point: Point) -> F64 {
  @start - @skipped + ((point.x - @from.x) * @heading.x + (point.y - @from.y) * @heading.y)
}

// Returns how far a point is to the left of the segment, as if it had no ends.
pub fn Segment.offset_of(self, point: Point) -> F64 {
  (point.y - @from.y) * @heading.x - (point.x - @from.x) * @heading.y
}

// Returns the distance from a point to the nearest place on the segment.
pub fn Segment.gap_to(self, point: Point) -> F64 {
  abreast = @abreast(point)
  if abreast <= @start { return point.distance_to(@start_point()) }
  if abreast >= @end { return point.distance_to(@to) }
  @offset_of(point).abs()
}

// Rounding could tilt a tiny segment any way at all, but a turn of more than this many radians is
// always taken to be real.
const most_tilt = 1e-3

// Returns the sine of a turn, or 0 if the line goes straight on or straight back, to within
// rounding.
pub fn left_turn(entering: Segment, leaving: Segment, noise: F64) -> F64 {
  sine = entering.heading.x * leaving.heading.y - entering.heading.y * leaving.heading.x
  shorter = min(entering.end - entering.start, leaving.end - leaving.start)
  if sine.abs() <= min(noise / shorter, most_tilt) { 0.0 } else { sine }
}
