// Pieces of parabolas. Along one segment, a point's squared gap is one, and so is a sum of them.
import ./numbers { nearest_in }

// A cost for each distance in `from..=to`. It's counted from its lowest place in that range, and
// not from its center, so that no large numbers are subtracted even if the center is far away.
pub data Parabola {
  from: F64,
  to: F64,
  // The earliest place where the cost is least, and the cost and its slope there.
  low: F64,
  least: F64,
  slope: F64,
  // How many squared gaps it adds up. With none, it's level.
  weight: F64,
}

pub fn Parabola.level(from: F64, to: F64, cost: F64) -> Parabola {
  Parabola { from, to, low: from, least: cost, slope: 0.0, weight: 0.0 }
}

// The squared gap of a point that's `offset` to the side of the distance `abreast`.
pub fn Parabola.squared_gap(from: F64, to: F64, abreast: F64, offset: F64) -> Parabola {
  whole = Parabola { from, to, low: abreast, least: offset * offset, slope: 0.0, weight: 1.0 }
  whole.between(from, to)
}

pub fn Parabola.is_level(self) -> Bool { @weight == 0.0 }

pub fn Parabola.cost_at(self, distance: F64) -> F64 {
  @least + (distance - @low) * (@slope + @weight * (distance - @low))
}

fn Parabola.slope_at(self, distance: F64) -> F64 { @slope + 2.0 * @weight * (distance - @low) }

pub fn Parabola.between(self, from: F64, to: F64) -> Parabola {
  low = nearest_in(from, to, @low)
  Parabola { from, to, low, least: @cost_at(low), slope: @slope_at(low), weight: @weight }
}

pub fn Parabola.moved_by(self, step: F64) -> Parabola {
  Parabola { ..self, from: @from + step, to: @to + step, low: @low + step }
}

// Returns the sum of two parabolas, where they overlap.
pub fn Parabola.plus(self, other: Parabola) -> Parabola {
  (from, to) = (max(@from, other.from), min(@to, other.to))
  weight = @weight + other.weight
  center = if other.is_level() {
    @low
  } else {
    other.low - (@slope_at(other.low) + other.slope) / (2.0 * weight)
  }

  low = nearest_in(from, to, center)
  least = @cost_at(low) + other.cost_at(low)
  Parabola { from, to, low, least, slope: @slope_at(low) + other.slope_at(low), weight }
}

pub fn Parabola.is_below(self, other: Parabola, distance: F64) -> Bool {
  @cost_at(distance) < other.cost_at(distance)
}

// Returns where this parabola drops below another, or the end of their overlap if it never does.
// This one mustn't rise there, and the other mustn't fall.
pub fn Parabola.crossing(self, other: Parabola) -> F64 {
  (from, to) = (max(@from, other.from), min(@to, other.to))
  if @is_below(other, from) { return from }
  if not @is_below(other, to) { return to }

  // From this end, both terms under the root are positive, so they can't cancel.
  bend = @weight - other.weight
  end = if bend > 0.0 { to } else { from }
  lead = @cost_at(end) - other.cost_at(end)
  fall = other.slope_at(end) - @slope_at(end)
  nearest_in(from, to, end + 2.0 * lead / (fall + (fall * fall - 4.0 * bend * lead).sqrt()))
}
