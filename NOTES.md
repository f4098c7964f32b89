# Notes

## Open questions about the spec
- **What does "closest" mean for a series?** Here it's the least sum of squared distances, over every
  place on the path. So a point that falls behind pulls its neighbors back to meet it.
- **How do measures run before the first mark and after the last?** Here they keep the rate between
  the two nearest marks, so that marks may be in other units than the coordinates. The path's start
  is then not always measure 0.
- **May measures fall along the path?** Here they may not: such marks count as out of order.
- **Are coordinates flat?** Here they are. Longitudes and latitudes have to be projected first.

## Rules that must always hold
1. A calibration mark gives back exactly the measure that I stated for it.
2. Marks that are out of order are refused, and never sorted or dropped for me.
3. If several passes are equally near my point, I get all of them, once each, in path order.
4. My series never moves backward, and no other placement that keeps its order is closer.
5. Adjoining slices meet at one point, and together keep every vertex that I gave.
6. A measure that's off the path, or a number that isn't one, is refused and never clamped.
