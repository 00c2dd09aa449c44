// The arithmetic of the local outlier factor (Breunig, Kriegel, Ng and Sander, 2000).
//
// The paper works with density. This works with its reciprocal, sparseness, because that's a mean
// of distances and so is finite whenever they are.

import ./definition {
  defined_mean, defined_ratio, defined_score, defined_sparseness, ratios, reaches, sum_of_shares,
  weight, weighted_sum,
}
import ./nearest { Distance }
import ./neighborhood { Neighbor, Neighborhood }

// A value outside this range, or outside Distance's, would cause a panic. So the `never panics`
// claims below say that no result is infinite or undefined.
pub type Score = F64 where 0.0 <= it <= F64.max_value()

// The mean reachability distance of the neighbors. Each counts as at least its own radius away,
// which steadies the estimate inside a cluster. radii has an entry for each site.
pub fn sparseness_of(around: Neighborhood, radii: [Distance]) -> Distance {
  require around.neighbors.all(neighbor => neighbor.site < radii.size)

  claim never panics
  claim result == defined_sparseness(around, radii)

  // A pile's mean is 0, which would give an infinite score to anything that has it as a neighbor.
  if around.pile_spread is some(spread) { return spread }

  mean(
    around.neighbors,
    proof_only(reaches(around.neighbors, radii)),
    neighbor => max(neighbor.distance, radii[neighbor.site]),
  ) else 0.0
}

// An item that has no neighbors has nothing to differ from, so it scores 1.
pub fn score_of(own: Distance, neighbors: [Neighbor], sparseness: [Distance]) -> Score {
  require neighbors.all(neighbor => neighbor.site < sparseness.size)

  claim never panics
  claim result == defined_score(own, neighbors, sparseness)

  mean(
    neighbors,
    proof_only(ratios(own, neighbors, sparseness)),
    neighbor => density_ratio(own, sparseness[neighbor.site]),
  ) else 1.0
}

// How many times denser a neighbor's surroundings are than an item's, given the sparseness of each.
// A ratio that's too large for an F64 is given as the largest one.
pub fn density_ratio(own: Distance, neighbor: Distance) -> Score {
  claim never panics
  claim if own == neighbor { result == 1.0 }
  claim identical(result, defined_ratio(own, neighbor))

  if own == neighbor { return 1.0 }  // That includes 0 and 0.
  if neighbor == 0.0 { return F64.max_value() }
  min(own / neighbor, F64.max_value())
}

// The mean of a value over all of the neighbors' items, or none if there are none. Proofs
// are also given the values as a list.
inline fn mean(
  neighbors: [Neighbor],
  values: ProofOnly<List<F64>>,
  value: fn(Neighbor) -> Score,
) -> Score? {
  proved require values.size == neighbors.size
  proved require every at, neighbor in neighbors { identical(value(neighbor), values[at]) }

  claim identical(result, defined_mean(neighbors, values))

  var sum = 0.0, item_count = 0.0
  for at, neighbor in neighbors {
    invariant sum >= 0.0 and item_count >= 0.0
    invariant identical(sum, weighted_sum(neighbors, values, at))
    invariant identical(item_count, weight(neighbors, at))

    sum += times(neighbor.count, value(neighbor))
    item_count += F64(neighbor.count)
  }

  if item_count < 1.0 { return none }
  if sum.is_finite() { return share(sum, item_count) }

  // The sum overflowed, so divide first. That rounds more, and may end just past the largest F64.
  var shares = 0.0
  for at, neighbor in neighbors {
    invariant shares >= 0.0
    invariant identical(shares, sum_of_shares(neighbors, values, item_count, at))

    shares += times(neighbor.count, share(value(neighbor), item_count))
  }

  min(shares, F64.max_value())
}

fn times(count: Size, value: Score) -> F64 {
  claim result >= 0.0

  F64(count) * value
}

fn share(total: Score, parts: F64) -> Score {
  require parts >= 1.0

  total / parts
}
