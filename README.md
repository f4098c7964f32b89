# linref
linref is a Stet package that finds positions along a path, such as a bus route, a pipeline or a
railway. You give it the path's vertices, and any marks that fix its official measure, such as
kilometer posts. It finds the point at a measure, cuts out a stretch, and turns a nearby point into a
measure and a sideways offset. Where the path passes the same place twice, it gives both answers.

## Getting started
Make a program, and add this folder to it:

```sh
stet new app tool empty
cd app
stet add PATH/TO/THIS/FOLDER geo/linref
```

Put this in src/main.stet, and run it with `stet run`. The comments show what it prints.

```stet
import geo/linref { Mark, Point, Route }

fn main() {
  // 1,000 m east and back again. The official measure runs from km 10 to km 12.
  vertices = [Point(0.0, 0.0), Point(1000.0, 0.0), Point(0.0, 0.0)]
  route = Route(vertices, [Mark(:vertex(0), 10.0), Mark(:vertex(2), 12.0)])

  sign = route.point_at(10.25, offset: 5.0)
  Console.print("{sign.x} {sign.y}")  // 250 5

  stretch = route.slice(10.5, 11.25)
  Console.print("{stretch.map(point => point.x)}")  // [500, 1000, 750]

  // The route passes the sign twice, so there are two answers.
  passes = route.locate(sign)
  Console.print("{passes.map(pass => (pass.measure, pass.offset))}")  // [(10.25, 5), (11.75, -5)]

  // In a series, the order decides which pass is meant.
  series = route.locate_series([sign, Point(750.0, 2.0), sign])
  Console.print("{series.map(at => at.measure)}")  // [10.25, 10.75, 11.75]
}
```

There's a longer example in this folder, which you can run with `stet run demo/main.stet`.

## Following a timed trip
If your points have times, as in a position log, use a trip. It never moves backward or faster than a
top speed, and it leaves out any fix that's then not within a distance called the reach.

```stet
import geo/linref { Fix, Point, Route, Start }

fn main() {
  route = Route([Point(0.0, 0.0), Point(1000.0, 0.0), Point(0.0, 0.0)])
  fixes = [
    Fix(Point(100.0, 0.0), 10.0),
    Fix(Point(200.0, 0.0), 20.0),
    Fix(Point(900.0, 0.0), 21.0),  // This one is wild.
    Fix(Point(199.0, 0.0), 30.0),  // The bus is waiting, and isn't on its way back.
  ]

  start = Start { measure: 0.0, time: 0.0 }
  trip = route.locate_trip(fixes, top_speed: 20.0, reach: 50.0, start: start)
  for placed in trip.placements {
    // 100, 199.5, left out, 199.5
    Console.print(if placed is some(at) { "{at.measure}" } else { "left out" })
  }

  Console.print("{trip.measure_at(5.0)} {trip.time_at(199.5)}")  // 50 20
}
```

A fix costs its squared gap, or the squared reach if that's less, and you get the earliest answer with
the least total cost. Between the placed fixes and the known start, the trip moves evenly by distance.

## Calls
| Call | What it returns |
|-|-|
| `Route(vertices, marks = [])` | A route. |
| `point_at(measure, offset = 0.0)` | The point at a measure, moved sideways. |
| `slice(from, to)` | The points at two measures, with the original vertices between them. |
| `section(from, to)` | That slice as a route of its own. It keeps the measures and marks, but its distances start again from 0. |
| `locate(point, tolerance = 0.0)` | A `Placement` for each nearest pass, in path order. A tolerance admits passes that are up to that much farther away. |
| `locate_series(points)` | A `Placement` for each point, never moving backward, with the least sum of squared gaps. Of equally close answers, it's the earliest. |
| `locate_trip(fixes, top_speed, reach, start = none)` | A `Trip`, whose `placements` has each fix's `Placement`, or none if it was left out. |
| `trip.measure_at(time)`, `trip.time_at(measure)` | The trip's measure at a time, and the first time that it reached a measure. |
| `measure_at(distance)`, `distance_at(measure)` | The measure at a distance from the start, and the reverse. |
| `length()`, `start_measure()`, `end_measure()` | The route's extent. |

A `Placement` has the `measure`, the sideways `offset`, the whole `gap` between your point and the
route, the `distance` from the start, and the `point` on the route. A call refuses bad input with an
error that names any vertex, mark, point or fix at fault, and errors.stet lists them all.

## Things to know
- **Coordinates are flat,** so project longitudes and latitudes first. Offsets are positive to the
  left, when x points right and y points up. Only measures are in the marks' units, and times can be
  in any unit.
- **A mark's place** is `:vertex(index)`, `:distance(d)` or `:point(p)`. Marks go in path order, with
  rising measures. If the order doesn't settle which pass a point is on, it's refused as ambiguous.
- **Measures run evenly** from mark to mark, and keep the nearest such rate beyond the first and the
  last. One mark only shifts them. With none, a measure is the distance from the start.
- **A point may be far from the path,** even a mark's, and still gets the nearest place. Test the `gap`
  from `locate` for what you count as nearby.
- **A route's end can be a hair short of the number that you work out,** and anything beyond it is
  refused. An end that you expect at 10.3 may be at 10.299999999999999, and your own sum of many steps
  may exceed the length. Use `end_measure()` and `length()`, and mark an end with `:vertex`.
- **A series goes by closeness alone.** A wild point pulls its neighbors toward it, so drop those
  first. A point that falls behind can skip to a spare lap, so take a `section` of the laps that were
  driven.
- **A series has one limit.** No coordinate, without its sign, may be larger than 100,000 times the
  route's length plus twice the route's largest coordinate, since such a point would spoil the rest.
  The first that is fails with `QueryError.too_far`. A stray (0, 0) always gets through, and a section
  has its route's limit.

NOTES.md has the fine points of rounding, corners and ties.

## Speed and memory
On a winding road with a million vertices, making the route takes 0.2 s, `locate` takes 3 µs, and a
series of a million noisy points takes 7 s. A section costs about as much as a route of its size. A
day's trip of 86,400 noisy fixes takes 0.6 s with a vertex every 10 m, or 3 s with one every meter.
test/large.stet times the main calls.

These cases are much slower:
- One wild point slows a whole series. In map coordinates, 100,000 points take 0.4 s, but they took
  31 s with (0, 0) in the middle and 46 s with it at the end. It varies with the road and the
  point, and other runs have taken from 4 s to 72 s.
- A series that runs the wrong way takes time in proportion to points times vertices, which is 5 to
  10 s for 10,000 of each. A day's series that turns back halfway takes minutes, even on two vertices.
- On a track of 100 laps, a million points take about two minutes, and a day's trip about one.
- A day's trip takes 17 s if it leaps 5 km ahead four times, 40 s if it runs the wrong way, and two
  minutes if it's always over the top speed.
- A day's trip can take many minutes if it drives the route twice, is parked and drifts smoothly, is on
  100 round trips of one road, has all its times equal, or has a reach so large that wild fixes count.

Each trip keeps its own copy of its route's marks, so many trips on a route with many marks take a lot
of memory.

## What's proved
These rules hold exactly, for the floating-point numbers themselves.

- **Routes.** Vertices are accepted if they're within ±1e100 and one is more than rounding from the
  first. A place that's farther along never has a smaller measure, and a greater measure is never
  nearer the start.
- **Marks.** Each mark's place gives exactly its measure, and that measure leads back to its place.
  Marks that are out of order are refused. They're accepted if each has just one place on the path, and
  they rise within the limits in NOTES.md.
- **Slices.** A slice is its two ends, with exactly the vertices between them, in order. Adjoining
  slices meet at one point, and join back into the whole with at most that point added.
- **Sections.** A section starts and ends at exactly the measures that you gave, has the same points as
  its slice, and keeps the measure of each mark that it spans. It's refused only if the slice is, or has
  no length to within rounding.
- **Locating.** `locate` lists at least one place, in path order and never twice. A series has a
  placement for each point, and never moves backward. Every placement's measure and distance are on
  the route.
- **Trips.** There's one result for each fix. A placed fix's `gap` is less than the reach. Its measure
  is never behind the start's or an earlier fix's, and is shared with any that has the same time.
- **A trip's times.** `measure_at` is exact at the placed fixes and the start, and both it and `time_at`
  stay between those on either side. A greater measure never gets an earlier time.
- **Refusals.** Apart from making a route or a section, a call fails exactly when a number is out of
  range, off the route or out of order, a series' point is beyond the limit, or a trip doesn't span
  the time or, to within rounding, the measure.
- **Every call ends,** and no index or integer goes out of range. That doesn't limit time or memory.

The package has two panics, for things that the prover can't follow. `Route` panics if its length is
over 1e300, which would take more vertices than a list can hold. `section` checks on every call that it
hasn't given one place two measures, and panics if it has. Its exact ends and marks rely on that check,
and that it always passes is only tested.

## What's only tested
- The geometry is only tested. That covers lengths, points, offsets and gaps, the measures between
  marks, which leg a corner goes by, and how much counts as rounding.
- That `locate` finds every nearest pass and no others is compared with exact integer arithmetic.
  Which pass a `:point` mark is on is compared with every way to choose.
- That a series or a trip gets the best answer, and the earliest of those, is compared with slow
  searches in test/models, for series of up to 600 points and trips of up to 60 fixes. The largest are
  only checked to be as good as the places that they were made from.
- Tests alone check that a trip keeps to its top speed and moves evenly, which fixes it leaves out, and
  that one that's out of reach changes no other.
- Tests alone check that a section has its route's measures and marks at the same places, the size of a
  series' limit, and which error a refusal gives.

To run the proofs and the tests, use `stet prove --thorough` and `stet test --thorough --scripts`.
