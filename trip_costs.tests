import random

// The least cost anywhere in `from..=to`.
fn TripCosts.least_in(self, from: F64, to: F64) -> F64 {
  var least = F64.infinity()
  for piece in @pieces {
    (low, high) = (max(from, piece.curve.from), min(to, piece.curve.to))
    if low <= high { least = min(least, piece.curve.between(low, high).least) }
  }

  @least + least
}

fn scatter(edit rng: random.Rng) -> Point { Point(5.0 * rng.float(), 5.0 * rng.float()) }

test "each step changes the cost of every place as it should" (seed: u32) {
  var rng = random.new(seed)
  line = Polyline(List.filled_by(rng.between(2, 12), _ => scatter(edit rng)))
  reach = 0.1 + 4.0 * rng.float()
  var costs = TripCosts(0.0, line.length())
  for _ in 0..12 {
    stride = if rng.chance(0.2) { 0.0 } else { 20.0 * rng.float().powi(3) }
    point = scatter(edit rng)
    moved = costs.after_moving(stride, line.length())
    charged = moved.after_fix(line, point, reach, F64.infinity())
    for _ in 0..20 {
      at = line.length() * (1.2 * rng.float() - 0.1).clamp(0.0, 1.0)
      before = costs.least_in(at - stride, at)
      gap = min(point.distance_to(line.point_at(at)), reach)
      expect moved.least_in(at, at).is_near(before, 1e-9)
      expect charged.least_in(at, at).is_near(before + gap * gap, 1e-9)

      behind = costs.best_behind(at, stride, line.noise)
      expect at - stride - 1e-12 <= behind <= at
      expect costs.least_in(behind, behind).is_near(before, 1e-9)
    }

    costs = charged
  }
}
