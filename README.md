# linref
Positions along a path. It converts between coordinates and measures along a polyline, with sideways
offsets and calibration marks, and gives every answer where the path passes the same place twice.

Add it to a program with `stet add PATH/TO/THIS/FOLDER geo/linref`, and then:

```stet
import geo/linref { Mark, Point, Route }

fn main() {
  // 1,000 m east and back again. The official measure runs from km 10 to km 12.
  vertices = [Point(0.0, 0.0), Point(1000.0, 0.0), Point(0.0, 0.0)]
  route = Route(vertices, [Mark(:vertex(0), 10.0), Mark(:vertex(2), 12.0)])

  sign = route.point_at(10.25, offset: 5.0)
  Console.print("{sign.x} {sign.y}")  // 250 5

  stretch = route.slice(10.5, 11.25)
  Console.print("{stretch.map(point => point.x)}")  // [500, 1000, 750]

  // The route passes the sign twice, so there are two answers.
  passes = route.locate(sign)
  Console.print("{passes.map(pass => (pass.measure, pass.offset))}")  // [(10.25, 5), (11.75, -5)]

  // In a series, the order decides which pass is meant.
  series = route.locate_series([sign, Point(750.0, 2.0), sign])
  Console.print("{series.map(at => at.measure)}")  // [10.25, 10.75, 11.75]
}
```

demo/main.stet is a longer example, with a progress bar. `stet build demo/main.stet -o tmp/demo`
builds it.

## Following a timed trip
Use a trip for a position log. It never moves backward or faster than a top speed, and it leaves out
any fix that's then not within a reach.

```stet
import geo/linref { Fix, Point, Route, Start }

fn main() {
  route = Route([Point(0.0, 0.0), Point(1000.0, 0.0), Point(0.0, 0.0)])
  fixes = [
    Fix(Point(100.0, 0.0), 10.0),
    Fix(Point(200.0, 0.0), 20.0),
    Fix(Point(900.0, 0.0), 21.0),  // This one is wild.
    Fix(Point(199.0, 0.0), 30.0),  // The bus is waiting, and isn't on its way back.
  ]

  start = Start { measure: 0.0, time: 0.0 }
  trip = route.locate_trip(fixes, top_speed: 20.0, reach: 50.0, start: start)
  for placed in trip.placements {
    // 100, 199.5, left out, 199.5
    Console.print(if placed is some(at) { "{at.measure}" } else { "left out" })
  }

  Console.print("{trip.measure_at(5.0)} {trip.time_at(199.5)}")  // 50 20
}
```

The top speed and the reach are in the coordinates' units, whatever the marks use, and times can be
in any unit. A fix costs its squared gap, or the squared reach if that's less. The answer has the
least total cost, and is the earliest of those that do. Fixes with equal times share a place.

Only the placed fixes and the known start count for `measure_at` and `time_at`, and between them the
trip moves evenly by distance. One that's within rounding of a measure has reached it, so `time_at`
gives the arrival at a stop. A time outside what they span fails with a `SpanError`, and so does a
measure that's off the route, or outside what they span by more than rounding.

## Calls
| Call | What it returns |
|-|-|
| `Route(vertices, marks = [])` | A route. It fails with a `RouteError`, which names any vertex or mark at fault. |
| `point_at(measure, offset = 0.0)` | The point at a measure, moved sideways. |
| `slice(from, to)` | The points at two measures, with the original vertices between them. |
| `section(from, to)` | That slice as a route of its own. It fails with the slice's `QueryError`, or with `SectionError.no_length` if its ends are at one place, to within rounding. |
| `locate(point, tolerance = 0.0)` | A `Placement` for each pass that's nearest, in path order. There's always at least one. A tolerance also admits passes that are up to that much farther away. |
| `locate_series(points)` | A `Placement` for each point, never moving backward, with the least sum of squared gaps. Of equally close answers, it's the earliest. It fails with `QueryError.too_far` if a point is beyond the limit below. |
| `locate_trip(fixes, top_speed, reach, start = none)` | A `Trip`, whose `placements` has each fix's `Placement`, or none if it was left out. It fails with a `TripError`, which names any fix at fault, if a number is unusable, a time is out of order or the start is off the route. |
| `trip.measure_at(time)`, `trip.time_at(measure)` | The trip's measure at a time, and the first time that it reached a measure. |
| `measure_at(distance)`, `distance_at(measure)` | The official measure at a distance from the start, and the reverse. |
| `length()`, `start_measure()`, `end_measure()` | The route's extent. |

A `Placement` has the `measure`, the sideways `offset`, the whole `gap` between your point and the
route, the `distance` from the start, and the `point` on the route. Only a series refuses a point
for being far away, and only if it's very far, so test `gap` for what you count as nearby. A call fails
with a `QueryError` if a measure is off the route, a slice runs backward, or a number is unusable.

- **Coordinates** are flat, so project longitudes and latitudes first. Only measures are in the
  marks' units. Offsets are positive to the left, when x points right and y points up.
- **A mark's place** is `:vertex(index)`, `:distance(d)` or `:point(p)`, where the point may be beside
  the path. Marks go in path order, with rising measures. If the order doesn't settle which pass a
  point is on, it's refused as ambiguous, and `locate` shows the distances to choose from.
- **A mark's point may be any distance from the path,** so mistaken coordinates would fix the measure
  of whatever place is nearest. To check that distance first, make the route without marks:
  `Route(vertices).locate(point)[0].gap`.
- **Measures** run evenly from mark to mark, and keep the nearest such rate beyond the first and the
  last. One mark only shifts them. With none, a measure is the distance from the start.
- **At a corner,** an offset goes by the leg that leaves it. A measure that differs from a corner's only
  by rounding, its own included, is at that corner, however many vertices the route has. So a section
  that's cut there has its pass at that end. But a measure beyond the route's end is refused, however
  slightly. A placement's offset goes by the same leg as its measure, so where the path turns straight
  back, `point_at` of the two is on your point's side.
- **A section** keeps its route's measures and marks, so it runs from `from` to `to`, but its distances
  start again from 0. It answers every call that a route does, and knows nothing of the rest of the
  path. In the first example, `route.section(11.0, 12.0)` is the way back, and passes the sign once.
- **A series goes by closeness alone,** and knows nothing of speed. A wild point pulls its neighbors
  toward it, so drop those first. If the route has laps to spare, a point that falls behind skips to
  the next lap, so give it only the laps that were driven, with `section`:
  `route.section(from, to).locate_series(points)`. If you have times, use a trip instead.
- **A series has one limit.** No coordinate of a point may be larger, without its sign, than 100,000
  times the route's length plus twice the route's largest coordinate. So a stray (0, 0) always gets
  through, and a section has its route's limit. The refusal names the first point beyond it, since the
  farthest point sets the rounding for all, and a stand-in such as 1e30 would spoil the rest.

## Speed
On a winding road with a million vertices, making the route takes 0.2 s, `locate` takes 3 µs, and a
series of a million noisy points takes 7 s. That grows with the number of passes by each point, and
is about two minutes on a track of 100 laps. A series that doesn't follow the route can take time in
proportion to points times vertices: 10,000 of each, run the wrong way, take 5 to 10 s.
test/large.stet times these.

Taking a section costs about as much as making a route of that many vertices, however large the rest
of the route is.

One wild point is enough to slow a whole series. 100,000 points take 0.3 s, but 10 s if one of them
is 5,000 km away, and the difference grows with the series.

A trip of 86,400 noisy fixes, one in a hundred of them wild, takes 0.6 s on a winding road of 100,000
vertices. That's with a vertex every 10 m, 5 m of noise and a reach of 50 m, and test/large.stet
times it too. It takes 3 s with a vertex every meter, and about a minute on a track of 100 laps.

A log that the trip can't follow is slower. That day's log takes 17 s if it leaps 5 km ahead four
times, 40 s if it runs the wrong way, and two minutes if it's over the top speed all day. It can take
longer still if it drives the route twice, or if the reach is so large that wild fixes are trusted.

Some other days can take minutes: a parked trip whose position drifts smoothly, a trip on 100 round
trips of one road or with all its times equal, and a series that turns back halfway, even on a road of
two vertices. Each trip also keeps its own copy of its route's marks.

## What's proved
These hold exactly, for the floating-point numbers themselves. They're about order, exact measures and
what's refused. The geometry is only tested: lengths, offsets and gaps, which places are nearest to a
point, and that a series or a trip gets the best answer.

**Marks**
- Every mark is kept, and is exact both ways: `measure_at` of its place is its stated measure, and
  `distance_at` of that measure is its place.
- `point_at` of a `:vertex` mark's measure is that very vertex.
- `locate` of a `:point` mark's point, with no tolerance, lists the mark's measure.
- Marks that are out of order, by place or by measure, are refused.
- Marks are accepted if each has just one place on the path, their measures rise and are within
  ±1e100, and each is farther along than the one before by more than rounding. NOTES.md says how
  much that is, and when a lone mark is too large. Choosing among several passes is only tested.
- Vertices are accepted if they're within ±1e100, and one is more than rounding away from the first.
- A place that's farther along never has a smaller measure, and a greater measure is never nearer the
  start.

**Slices**
- A slice is its two ends, with exactly the vertices between them, once each and in order. Its ends
  are the points that `point_at` gives, unless a marked vertex shares its measure with another
  (NOTES.md). Then the end is one of those vertices.
- Adjoining slices meet at one point. Any stretch that's cut in two joins back into itself, with at
  most the cut added, and the halves of a whole route join back into its vertices.

**Sections**

A section's exact ends and marks rely on a check that's made on every call. That it always passes is
only tested (see "What's checked at run time").
- A section starts and ends at exactly the two measures that were given.
- Its slice from start to end is exactly the same slice of the route that it came from.
- It's refused exactly when that slice is, or when the slice's ends are no more than rounding apart
  along the path, once each has gone to any vertex that it's within rounding of. If the slice is
  refused as backward or as off the route, so is the section.
- It keeps each mark whose measure it spans, so `distance_at` and then `measure_at` give that measure
  back exactly. That the mark is still at the same place is only tested.
- Its measures never fall, and all that's said here of slices, locating, trips and every call holds
  for it too.

**Locating**
- `locate` returns at least one placement, and each is farther along than the one before. So no place
  is listed twice.
- A series has as many placements as points, and their measures and distances never fall.
- Every placement's measure and distance are on the route.

**Trips**
- There's one result for each fix. A placed fix's measure and distance are on the route, and its `gap`
  is less than the reach. Which fixes are placed, and that they keep to the top speed, is only tested.
- Placed fixes' measures and distances never fall, and are equal if their times are. None has a
  smaller measure than the known start.
- `measure_at` of a placed fix's time is exactly that fix's measure. At any other time, it's between
  the measures of the placed fixes before and after. Here and in the next two rules, the known start
  counts as a placed fix.
- `time_at` of a measure is between the times of the last placed fix that's short of it and the first
  that has reached it. If that one is within rounding of the measure, it's exactly that one's time.
  How much counts as rounding is only tested.
- A greater measure never gets an earlier time.
- `measure_at` fails exactly when the time is outside what the placed fixes span. `time_at` fails
  exactly when the measure is off the route, or outside what they span by more than rounding.
- `locate_trip` fails exactly when a point, a time, the speed or the reach is out of range, a time is
  out of order, or the start is off the route.

**Every call**
- `point_at`, `slice`, `measure_at`, `distance_at`, `locate` and `locate_series` fail exactly when a
  measure or a distance is off the route, a slice runs backward, a point, offset or tolerance is out
  of range, or a series' point is beyond the route's limit. The size of that limit is only tested.
- Every call ends, and no index or integer in the package goes out of range. That doesn't limit time
  or memory.

## What's checked at run time
`Route` panics if the path's length comes to more than 1e300. No list has room for enough vertices to
do that, but the prover can't follow `hypot`.

`section` checks on every call that no two of its marks and ends have one distance but different
measures, and panics if they do. It keeps them apart by more than its arithmetic can lose, so no input
should do that, but the prover can't follow why. It's tested with cuts at and beside marks that are a
hair from a vertex, at very uneven rates. These are the package's only two panics.

## What's only tested
- That `locate` finds all the nearest passes and no others, and that rounding doesn't split a pass
  into two that are a hair apart. It's compared with exact integer arithmetic, with and without a
  tolerance, also after moving the path to coordinates where everything rounds.
- That a series is the closest one, and the earliest of those. Short ones are compared with a search
  of every way to place them. Longer ones are compared with a search that goes leg by leg
  (test/models/closest.stet): random ones of up to 80 points, and six of 600 points on 300 vertices.
  Beyond that, a series is only checked to be as close as the places that it was made from.
- That far points at a series' start don't make the rest less close, and that on a straight road, no
  one point that's let through does.
- That a trip costs the least, and is the earliest of those, and so which fixes it leaves out. Trips
  of up to five fixes are compared with an exact search (test/models/cheapest.stet), and those of up
  to 60 with a search of sampled places. Up to 900, they're compared with the package's own search
  when it drops no places. Beyond that, a trip is only checked to cost no more than the places that
  it was made from.
- That a trip keeps to its top speed. That's proved of each step that the search takes from one fix
  to the next, but not of the step from the known start, or of the placements that are made from them.
- That a fix that's out of reach of the whole route changes no other fix's result.
- That a trip with limits too large to matter is a series.
- That a trip moves evenly by distance between its placed fixes.
- That a measure within rounding of a corner's finds the corner, for an offset, a section's ends and
  a known start, and that one that's 0.01 mm from it doesn't.
- That where the path turns straight back, a point that's abreast of the turn goes by the leg that
  leaves, and that a placement's measure and offset lead back to a point that's at or near it.
- That a section has the stretch's length, and its route's measures at the same places, exactly so at
  the vertices that are more than rounding from its ends. That `point_at` and `locate` are still
  exact at its marks.
- That a section places points, series and trips as a route that's made from its slice does.
- That a vertex's coordinates give exactly that vertex, as a `:point` mark, in `locate` and in a
  series.
- That `locate` of the point at a `:vertex` or `:distance` mark gives exactly its measure, and that a
  series through the marks does.
- That a `:point` mark on several passes is accepted just when the order settles which is meant.
- The lengths, coordinates, offsets and gaps that are returned, and the measures between marks.
- Which error a refusal gives, and the vertex, mark, point or fix that it names.
