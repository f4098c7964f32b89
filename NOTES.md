# Notes

## Open questions about the spec
None.

## Rules that must always hold
1. A calibration mark gives back exactly the measure that I stated for it, and that measure leads
   back to the mark's place.
2. Marks that are out of order are refused, and never sorted or dropped for me. Good ones are
   accepted.
3. If several passes are equally near my point, I get all of them, once each, in path order.
4. My series never moves backward, and no other placement that keeps its order is closer.
5. Adjoining slices meet at one point, and together keep every vertex that I gave.
6. A measure that's off the path, or a number that isn't one, is refused and never clamped.
7. My trip never moves backward or, beyond rounding, faster than my top speed, and every placed fix
   is within reach.
8. No other way to place a trip's fixes under its rules costs less, beyond rounding.
9. A fix that's out of reach of the whole route, however far, changes no other fix's result beyond
   rounding.
10. A section starts and ends at exactly the two measures that I gave.
11. Slicing a section from its start to its end gives exactly the points that the same slice of the
    first route gives.
12. I'm told when my trip first came within rounding of a measure, and a greater measure never gets an
    earlier time.
13. Taking a section never crashes, and every section that I get keeps all of its rules.
14. Rounding alone never puts an offset on the wrong side at a corner, or loses the pass at a section's
    end.

## Other rules that a user would notice
- Coordinates, offsets and marks' measures have to be within ±1e100, so that squares can't overflow.
- "Equally near" means to within rounding: about 4e-15 of the largest coordinate or of the route's
  length, whichever is more, and at least 1e-100. In a series, the farthest point sets this for all,
  which is why README.md gives a limit. A point that's unusable is named before one that's too far.
- A measure is within rounding of a place if it's that near, give or take about 1e-15 of the measure
  itself. Beyond the outermost marks, each further span of the nearest two adds half as much again,
  up to 10,000 times in all.
- Such a measure goes to the nearer vertex that it's within rounding of, but is never carried past a
  mark. A slice that's cut there lists the vertex too if the vertex's own measure is inside it.
- Vertices are taken as exact, and their distances are right to within rounding. So on a route of many
  vertices, a distance can differ from a plain running sum of the lengths.
- Two ways to place a series are equally close if the roots of their summed squared gaps are within
  rounding. The sums start at the first group of points with one place that they treat differently.
  So where a point that's 1e7 away could go on either of two passes, a gain of less than about 1 in
  the sum counts as a tie, and it takes the earlier.
- A point that's located within rounding of a vertex is exactly at that vertex, and so is a `:point`
  mark. A `:distance` mark stays where it's stated.
- A place that's within four times that of a mark gets the mark's measure, and two passes that both
  do are listed as one. Two marks within eight times that count as one place, and are refused as out
  of order, even if their measures are equal.
- A vertex that repeats the one before it, to within rounding, adds no length, and slices keep it.
  A path with no length at all is refused.
- Any step that's longer than rounding is part of the shape. So a stray step of a micrometer can flip
  the side of a point that's located at it, and at the route's end it sets which way an offset goes.
- A lone mark is refused if its measure is so large that the whole route would share it.
- Vertices that are close together can round to one measure. A slice is then cut at the first of
  them, or at the last if they end the route. So is `point_at`, unless one of them has a `:vertex`
  mark, which it goes to instead. `distance_at` of any mark's measure is that mark's own distance.
- Vertices whose measures differ only by rounding make one corner, where an offset goes by the segment
  that leaves the last. But a `:vertex` mark's measure goes by the one that leaves its own vertex.
- A pass is a place where the path stops nearing the point. So a point that's inside a corner, and
  equally near both sides, has two.
- At a vertex, or within rounding of one, an offset goes by the segment that leaves it. But a point
  that's outside a corner is located at the vertex, with its whole distance as the offset.
- Where the path turns straight back, a point that's abreast of the turn is placed at it. Rounding
  tilts a short last step, so that allows for rounding times the point's gap over the step's length.
  But a fix isn't moved there if that would pass the top speed.
- A point that's beyond an end is located at that end. Its offset is only the sideways part of its
  gap, as it is beyond a vertex where the path turns straight back, and for a point that a series
  holds back.
- A slice from a measure to itself is that point twice.
- Two ways to place a trip are equal if changing each gap by rounding would make up the difference,
  counting from the first fix that they treat differently. A fix that's left out counts as the reach.
  The farthest fix that's within reach of the route sets the rounding for all.
- That differs a little from a series' rule, so at the very edge of a tie they may choose differently.
- A fix that gains no more than rounding by being placed may be left out, as any fix may be if the
  reach itself is as small as rounding.
- A fix that's at the known start's time or place gets exactly the start's measure. But a later one
  goes to a mark or a vertex that's within rounding ahead.
- A trip with a known start and no placed fix answers for just the start's time and, to within
  rounding, its measure.
- If a trip has several faults, the refusal is for the first of these: the speed, the reach, the
  start's time, its measure, and then each fix in turn, with its point before its time.
- A section keeps the rounding of the route that it came from, since that's where its ends were worked
  out. It has no length if its ends are no more than that far apart along the path, or both go to one
  vertex.
- If a section is cut within rounding of a corner, it ends at the corner, and that end goes by the leg
  that's on the section.
- A section keeps every mark whose measure it spans, however near an end. If rounding leaves the
  place of a mark with an end's measure outside the slice, the mark is at that end.
