import random

test "a distance on a stretch comes back exactly, whatever the sizes" (seed: u32) {
  var rng = random.new(seed)
  for _ in 0..1000 {
    drawn = List.filled_by(3, _ => (rng.float() / 3.0).ldexp(rng.below(8))).sorted()
    stretch = Stretch { start: drawn[0], end: drawn[2] }
    expect stretch.distance_of(drawn[0]) == 0.0
    expect stretch.distance_of(drawn[1]) + stretch.origin() == drawn[1]
    expect stretch.distance_of(drawn[2]) + stretch.origin() == drawn[2]
  }
}
