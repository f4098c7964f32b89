// A slow way to place a series, for checking `locate_series`. It shares no code with the package,
// and works the other way around: it goes leg by leg, and tries every run of points on each. That
// takes time in proportion to the legs times the square of the points.
import linref { Point }

pub data Closest { cost: F64, distances: List<F64> }

// Costs that differ by less than this are a tie.
const tie = 1e-9

// Returns the least sum of squared gaps, and the earliest placement that has it.
pub fn closest_placement(vertices: [Point], series: [Point]) -> Closest {
  legs = legs_of(vertices)

  // `least[n]` is the least cost of putting the first n points on the legs so far, and
  // `firsts[leg][n]` is the first of them that's then on that leg.
  var least =
    List.filled_by(series.size + 1, count => if count == 0 { 0.0 } else { F64.infinity() })
  var firsts = List<List<Int>>()
  for leg in legs {
    before = copy least
    var first_of = List.filled(series.size + 1, 0)
    for first in 0..=series.size {
      var run = Run { leg }
      for until in first..=series.size {
        if until > first { run.add(series[until - 1]) }
        cost = before[first] + run.cost()
        least[until] = min(least[until], cost)
        if cost <= least[until] + tie { first_of[until] = first }
      }
    }

    firsts.push(first_of)
  }

  var distances = List<F64>(), left = series.size
  for index, leg in reverse legs {
    var run = Run { leg }
    for point in series[firsts[index][left]..left] { run.add(point) }
    distances = run.distances() + distances
    left = firsts[index][left]
  }

  Closest { cost: least[series.size], distances }
}

pub data Leg { from: Point, to: Point, start: F64, length: F64 }

pub fn legs_of(vertices: [Point]) -> List<Leg> {
  var legs = List<Leg>(), start = 0.0
  for index in 1..vertices.size {
    (from, to) = (vertices[index - 1], vertices[index])
    length = ((to.x - from.x).powi(2) + (to.y - from.y).powi(2)).sqrt()
    if length > 0.0 { legs.push(Leg { from, to, start, length }) }
    start += length
  }

  legs
}

// Points that are all on one leg. A point that's behind the pool before it joins that pool, and
// each pool goes to the mean of its points, or as near as the leg reaches.
type Run { leg: Leg, pools: List<Pool> = [] }

// `along` adds up how far the points are along the leg, and `squares` their squared distances from
// its start. `cost` covers the earlier pools too.
type Pool { size: Int, along: F64, squares: F64, cost: F64 }

fn Pool.mean(self) -> F64 { @along / F64(@size) }

fn Run.add(edit self, point: Point) {
  (x, y) = (point.x - @leg.from.x, point.y - @leg.from.y)
  along = (x * (@leg.to.x - @leg.from.x) + y * (@leg.to.y - @leg.from.y)) / @leg.length
  var pool = Pool { size: 1, along, squares: x * x + y * y, cost: 0.0 }
  while @pools.last() is some(last) and last.mean() > pool.mean() {
    pool.size += last.size
    pool.along += last.along
    pool.squares += last.squares
    _ = @pools.pop()
  }

  place = pool.mean().clamp(0.0, @leg.length)
  pool.cost = @cost() + pool.squares - 2.0 * place * pool.along + F64(pool.size) * place * place
  @pools.push(pool)
}

fn Run.cost(self) -> F64 { @pools.last()?.cost else 0.0 }

fn Run.distances(self) -> List<F64> {
  @pools.flat_map(pool => List.filled(pool.size, @leg.start + pool.mean().clamp(0.0, @leg.length)))
}
