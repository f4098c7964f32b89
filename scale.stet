// The distances and measures of some marks, and the measures that they give to the places around
// them.
import ./interpolation { are_knots, interpolate, interpolating_keeps_order, knots_up_to }

// Both lists are in path order.
pub type Scale { pub readonly distances: List<F64>, pub readonly measures: List<F64> }
  where distances.size == measures.size
  claim are_knots(@distances) and are_knots(@measures)

pub fn Scale.new(take distances: List<F64>, take measures: List<F64>) -> Scale {
  require distances.size == measures.size
  proved require are_knots(distances), are_knots(measures)

  Scale { distances, measures }
}

pub fn Scale.measure_at(self, distance: F64) -> F64 { interpolate(@distances, @measures, distance) }

pub fn Scale.distance_at(self, measure: F64) -> F64 { interpolate(@measures, @distances, measure) }

// Returns the index of the mark that states this measure, if one does.
pub fn Scale.index_of(self, measure: F64) -> Int? {
  claim every i, stated in @measures { (stated == measure) == (result == some(i)) }
  claim if result is some(index) { 0 <= index < @measures.size }

  index = knots_up_to(@measures, measure) - 1
  if index >= 0 and @measures[index] == measure { index } else { none }
}

// Returns the indexes, as `first..until`, of the marks whose measures are in `from..=to`.
pub fn Scale.indexes_within(self, from: F64, to: F64) -> (Int, Int) {
  proved require from <= to

  claim 0 <= result.0 <= result.1 <= @measures.size
  claim every i, measure in @measures { (result.0 <= i < result.1) == (from <= measure <= to) }

  until = knots_up_to(@measures, to)
  (@measures[..until].partition_point(measure => measure < from), until)
}

// Keeps just the marks that bear on the measures in `from..=to`. Beyond a route's first or last
// mark, it takes two to set the rate.
pub fn Scale.around(self, from: F64, to: F64) -> Scale {
  until = min(knots_up_to(@measures, to) + 2, @measures.size)
  first = max(knots_up_to(@measures[..until], from) - 2, 0)
  Scale { distances: @distances[first..until], measures: @measures[first..until] }
}

pub proof fn scale_keeps_order(scale: Scale, a: F64, b: F64) {
  require a <= b

  claim scale.measure_at(a) <= scale.measure_at(b)
  claim scale.distance_at(a) <= scale.distance_at(b)

  interpolating_keeps_order(scale.distances, scale.measures, a, b)
  interpolating_keeps_order(scale.measures, scale.distances, a, b)  // The columns are swapped.
}
