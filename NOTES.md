# Notes

## Open questions about the spec
None.

## Rules that must always hold
1. A calibration mark gives back exactly the measure that I stated for it, and that measure leads
   back to the mark's place.
2. Marks that are out of order are refused, and never sorted or dropped for me. Good ones are
   accepted.
3. If several passes are equally near my point, I get all of them, once each, in path order.
4. My series never moves backward, and no other placement that keeps its order is closer.
5. Adjoining slices meet at one point, and together keep every vertex that I gave.
6. A measure that's off the path, or a number that isn't one, is refused and never clamped.
7. My trip never moves backward or, beyond rounding, faster than my top speed, and every placed fix
   is within reach. No other way to place its fixes under those rules costs less, beyond rounding.
8. A fix that's out of reach of the whole route, however far, changes no other fix's result beyond
   rounding.
9. I'm told when my trip first came within rounding of a measure, and a greater measure never gets an
   earlier time.
10. Taking a section never crashes. It starts and ends at exactly the two measures that I gave, and
    its slice from start to end has exactly the points of the same slice of the first route.
11. Rounding alone never puts an offset on the wrong side at a corner, or loses the pass at a
    section's end.

## Other rules that a user would notice

### Refusals
- Coordinates, offsets, times, top speeds, reaches and marks' measures have to be within ±1e100, so
  that squares can't overflow.
- A path with no length is refused, and so is a lone mark whose measure is so large that the whole
  route would share it. A section has no length if its ends are within rounding along the path, or
  both go to one vertex.
- In a series, a point that's unusable is named before one that's too far. A trip names the first of
  these faults: the speed, the reach, the start's time, its measure, and then each fix in turn, with
  its point before its time.

### Rounding
- "Within rounding" and "equally near" allow about 4e-15 of the largest coordinate or of the route's
  length, whichever is more, and at least 1e-100. A section keeps its route's figure. In a series the
  farthest point sets it for all, and in a trip, the farthest fix that's within reach of the route.
- A measure is allowed about 1e-15 of itself as well. Beyond the outermost marks, each further span of
  the nearest two adds half as much again, up to 10,000 times in all.
- Vertices are taken as exact, and their distances are right to within rounding. One that's within
  rounding of the vertex before it adds no length, though slices keep it. Any longer step is part of
  the shape, so a stray micrometer can flip a point's side, or set the offset's heading at the end.
- A located point, a `:point` mark or a measure that's within rounding of a vertex goes to that
  vertex, or for a measure, to the nearer of two. But a `:distance` mark stays where it's stated, and
  no measure is carried past a mark.
- A place that's within four times rounding of a mark gets the mark's measure, and two passes that
  both do are listed as one. Two marks within eight times rounding are one place, and are refused as
  out of order, even if their measures are equal.
- If several vertices round to one measure, a slice is cut at the first of them, or at the last if they
  end the route. `point_at` goes there too, or to the one with a `:vertex` mark. `distance_at` of a
  mark's measure is always that mark's own distance.

### Offsets and passes
- At a vertex, an offset goes by the leg that leaves it. Vertices whose measures differ only by
  rounding make one corner, which is left from the last of them, but a `:vertex` mark's measure goes by
  its own vertex. A placement's offset goes by the same leg as its measure, so where the path turns
  straight back, `point_at` of the two is on the point's side.
- A pass is a place where the path stops nearing the point. So a point that's inside a corner, and
  equally near both sides, has two. One that's outside a corner is located at the vertex, with its
  whole gap as the offset.
- A point that's beyond an end, or beyond a turn straight back, is located there. Its offset is only the
  sideways part of its gap, as it is for a point that a series holds back.
- A point that's abreast of a turn straight back is placed at the turn. Rounding tilts a short last
  step, so that allows for rounding times the point's gap over the step's length. But a fix isn't moved
  there if that would pass the top speed.

### Slices and sections
- A slice from a measure to itself is that point twice. A slice's ends are the points that `point_at`
  gives, unless a `:vertex` mark sends that to another vertex with the same measure.
- A section answers every call that a route does, and knows nothing of the rest of the path. It's
  refused with its slice's error, or else with `SectionError.no_length`.
- A slice that's cut within rounding of a vertex lists the vertex too, if the vertex's own measure is
  inside it. A section that's cut there ends at the vertex, by the leg that's on the section.
- A section keeps every mark whose measure it spans, however near an end. If rounding leaves the
  place of a mark with an end's measure outside the slice, the mark is at that end.

### Series and trips
- Two ways to place a series are equally close if the roots of their summed squared gaps are within
  rounding, counting from the first group of points with one place that they treat differently. So
  for a point that's 1e7 away, a gain of less than about 1 in the sum is a tie.
- Two ways to place a trip are equal if changing each gap by rounding would make up the difference,
  counting from the first fix that they treat differently, and taking the reach for one that's left
  out. So at the very edge of a tie, a trip and a series may choose differently.
- A fix that gains no more than rounding by being placed may be left out, as any fix may be if the
  reach itself is as small as rounding.
- A fix that's at the known start's time or place gets exactly the start's measure. But a later one
  goes to a mark or a vertex that's within rounding ahead.
- A trip answers for the times that its placed fixes and known start span, even if that's the start
  alone, and for their measures to within rounding. A measure that's off the route is always refused.
