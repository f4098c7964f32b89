# Reviews
Each review is of the commit that it names. Since then, bugs 1, 2, 3 and 6 have been fixed, and so have
the arrival times and the stand-in for a missing point. The owner has settled the rest: the slow cases
and a trip's memory may stay as they are, and a measure beyond the route's end is still refused.

## 2027-01-08, of f78dec7
Two bugs, both to do with how measures round. Each was seen through a caller that isn't committed.

### Bugs
**1. A corner's own measure can miss the corner. An offset then goes to the wrong side, and a section
loses a pass, or puts a trip on the wrong lap.** It takes measures that are large for the route's
size, such as kilometer posts on a route in local meters, and no mark at that corner.

- The route is (0, 0), (100, 0), (0, 0), with the measures 16.1 and 16.3 at its ends.
  `point_at(16.2, offset: 5.0)` should be (100, -5), since NOTES.md says that at a vertex, or within
  rounding of one, an offset goes by the segment that leaves it. It's (99.99999999999822, 5), across
  the road. The return leg, `section(16.2, 16.3)`, gives the same, though its end should go by the leg
  that's on it. With 15.1, 15.2 and 15.3, both are right. Of the 100 starts from 10.0 to 19.9, eight
  are wrong.
- The track goes three times around (0, 0), (100, 0), (100, 100), (0, 100), and ends at (0, 0), with
  the measures 1000.3 and 1001.5 at its ends. Take its last two laps, `section(1000.7, 1001.5)`.
  - `locate` of (-3, -4) should list 1000.7, 1001.1 and 1001.5, since SPEC.md asks for every pass
    that's equally near. It leaves out 1000.7.
  - The series (-3, -4), (30, 0), (100, 20) should get the earliest answer: 1000.7, 1000.73 and
    1000.82. It gets 1001.1, 1001.13 and 1001.22, a lap late. So does a trip of those points, at the
    times 0, 10 and 40, with a top speed of 20 and a reach of 50.
  - With measures from 10.3, all three are right. With measures from 50.3, `section(50.7, 51.1)`
    locates (0, 0) at its end alone.

NOTES.md's figure for rounding counts only coordinates and length, and these cuts miss by more than
that. I count it as a bug because the measure is the corner's to within its last binary digit, and the
answer is 10 m or a lap out, with no warning.

**2. `section` can panic when it's cut at a mark and a hair beside it.** The route is (0, 0), (1000, 0),
(2000, 0), and its marks are 99.9 at `:vertex(0)`, 100 at `:distance(1000.00000000005)` and 1100 at
`:vertex(2)`. `section(100.0, 100.00000000000001)` should return a section or fail with `no_length`,
as the ticket says, since that slice is accepted. It panics with "a section gave one place two
measures", which README.md said that rounding couldn't cause.

It happens at the other end too. On the same vertices, with 249 at `:vertex(0)`, 249.95 at
`:distance(999.99)`, 250 at `:distance(999.99999999999)` and 251 at `:vertex(2)`,
`section(249.99999999999997, 250.0)` panics. Such input is rare: these have a mark a hair from a
vertex, with very different rates on its two sides.

### For the owner to decide
These follow README.md and NOTES.md as they're written, but could hurt a user.
- **An arrival time can be the departure time.** On the road from (500000, 5000000) to
  (500600, 5000800), a bus waits at `point_at(6.0)` from time 60 to 660, and then drives on. It's placed
  at 5.999999999837, so `time_at(6.0)` is 660. That happens at 318 of 795 whole measures there. With a
  mark at the stop, it's 60. Should coming within rounding count as reaching a measure?
- **A day's log can take many minutes.** I stopped two logs of 86,400 fixes after five minutes: one that
  drives a one-way road twice, and one with a reach of 1e100 and one fix in a hundred at (0, 0). A log
  whose times are rounded down to the minute took 36 s.
- **One wild point costs a series more than README.md's 10 s.** On a winding road of 100,000 vertices
  near (500000, 5000000), 100,000 points took 0.5 s. With one of them at (0, 0), they took 4 s if it
  was the first, 63 s if it was in the middle, and 72 s if it was the last.
- **A stand-in for a missing point spoils a whole series.** On the road from (0, 0) to (1000, 0), the
  series (100, 0), (200, 0), (300, 0), (1e30, 1e30) is all placed at 0, since the farthest point sets
  the rounding. Least squares would give 100, 200, 300 and 1000.
- **An end's round measure can be refused.** The route (0, 0), (100, 0), (200, 0), (300, 0), with 10.1
  and 10.2 at its inner vertices, ends at 10.299999999999999, so `section(10.0, 10.3)` is off the path.

### Tried, with nothing more found
- 430,000 trips of up to 300 fixes on small grids, full of ties, equal times and known starts, against
  a separate search of finely spaced places. About half were turned, scaled or moved far from (0, 0).
  62 left out different fixes at the same cost. In the six that I read, the package's was the earlier.
- 200,000 routes with marks and up to three nested sections: their passes, offsets and series, and
  trips on 90,000 of them, against separate searches. A few dozen differed, and those that I read were
  cuts that rounding had moved, as in bug 1.
- 7,000 trips and series on irregular roads and laps, with tiny steps and extreme speeds and reaches.
  Each cost the same when run backward on the reversed route, and no trip broke its top speed.
- 900,000 cuts at and beside marks, with very uneven rates, which found bug 2. Every section that was
  returned gave its route's slice.
- 30 versions of the day's log, changing the reach, speed, noise, waits and kind of wild fix. All but
  the one with rounded times took 12 s or less.
- README.md's two examples print what they say.

## 2027-01-08, second review, of fa0de93
Four more bugs: two wrong answers from rounding, and two slow cases. Each was seen through a caller
that isn't committed. The code hasn't changed since the review above, so its two bugs are still open.
The times are from single runs, with up to four going at once on four cores.

### Bugs
**3. On a route with many vertices, a corner's measure misses the corner, even with small measures. A
series or a trip is then a lap late, or an offset goes to the wrong side.** It looks like bug 1, but
the measures here are small whole numbers, and the miss grows with the number of vertices.

- A lap goes around (0, 0), (100, 100), (0, 200), (-100, 100), with a vertex at each whole x, so 400 in
  all. The track has ten laps and ends at (0, 0), with the measures 0 and 10 at its ends. Take its last
  three laps, `section(7.0, 10.0)`.
  - `locate` of (0, -5) should list 7, 8, 9 and 10, since they're equally near. It leaves out 7.
  - The series (0, -5), (50, 50), (50, 150) should get the earliest answer: 7, 7.125 and 7.375. It gets
    8, 8.125 and 8.375. So does a trip of those points, at the times 0, 10 and 30, with a top speed of
    20 and a reach of 50.
  - With only the corners as vertices, or a mark on every lap, all three are right. As it is,
    `point_at(7.0)` is 2.5e-10 from (0, 0), which is 11 times NOTES.md's figure for rounding.
- A road goes from (0, 0) to (10000, 10000) in steps of (10, 10), and back through the same vertices,
  with no marks. `point_at(length() / 2.0, offset: 5.0)` should be (10003.54, 9996.46), by the leg that
  leaves the turn. It's (9996.46, 10003.54), across the road.

**4. A vehicle that's parked all day can take four minutes as a trip, if its position drifts smoothly.**
The road is (0, 0) to (1000, 0), the top speed is 20 and the reach is 50. At each second t from 0 to
86,399, the fix is (500 + 5 sin(t / 10000), 2), as a receiver that smooths its output might give.
Every fix is within a few meters of its place, so this should take seconds, as the trip ticket asks of
a day's log. It took 238 s and 610 MB. The same curve in half as many fixes took 39 s.

With unrelated noise of 5 m on each fix, the day takes 0.4 s. With 5 m of noise that wanders over about
1,000 s, on a winding road, it took 33 s. The smooth log took 10 s when rounded to centimeters, and
52 s as a series.

**5. A series that turns back takes minutes, even on a road of two vertices.** The road is (0, 0) to
(86400, 0), and for each i from 0 to 86,399, the point is (min(i, 86400 - i), 0). That's a log which
includes the way home. README.md gives the slow case as points times vertices, by which this should
take well under a second, and pooling neighbors solves it in 0.07 s in Python. It took 153 s, and half
as many points took 32 s.

**6. Where the path turns straight back, `locate` can give the turn's measure with the other leg's
offset.** The route is (0, 0), (309.9, 929.7), (310, 930), (0, 0), with the measures 0, 1 and 2 at
vertices 0, 2 and 3. The point (250, 950) is abreast of the turn. It should be located at 1 with an
offset of -63.25, since NOTES.md says that an offset at a vertex goes by the segment that leaves it.
It gets exactly the turn's measure and distance, but +63.25. So `point_at` of that measure and offset
is (370, 910), which is 126 m from the point. Without the second vertex, it's right. This is rare: it
takes a point that's just abreast of the turn, and a last step that's far shorter than its gap.

### For the owner to decide
- **Each trip takes memory for all of its route's marks.** On a route of 100,000 vertices with a mark
  at each, keeping 2,000 trips of two fixes took 3 GB. With two marks, it took 22 MB.
- **Routes with repeats can be slower than README.md's "about a minute" for 100 laps.** On 100 round
  trips of a 5 km road, a day's log with 5 m of noise took 148 s if it drove half of them, and 363 s if
  it was parked. On 20 round trips of 25 km, all driven, it took 27 s.
- **A log whose times are all the same,** as when a clock is missing, is accepted. I stopped a day's
  drive of that kind after 400 s.

### Tried, with nothing more found
- 290,000 calls of `locate`, with no tolerance and a huge one, against exact fractions. The routes had
  decimal coordinates, laps, return legs and very uneven steps. No pass was missed or listed twice.
  242 had the other sign at a turn, which led to bug 6, and 15 were a hair out on steps of 0.01 mm.
- 78,000 routes with `:point` marks, against every way to choose their passes. Each was accepted or
  refused rightly. Marks were exact in `locate`, and slices that were cut at them kept every vertex.
- Series and trips through the marks of 8,000 of those. Three missed a mark. The two that I read had
  steps of a few centimeters and a point 20 m off, and missed by 2 mm or less.
- 150 trips of 3,000 fixes at exactly the top speed, with waits, known starts and Unix times. None was
  too fast, or cost more than the places that it was made from.
- Day-long logs that walk, creep, have no noise, drift while driving or have a wrong known start. Each
  took 10 s or less.
- A million `:point` marks take 3.5 s, and the demo builds and runs as README.md says.
