// The arithmetic of the local outlier factor (Breunig, Kriegel, Ng and Sander, 2000).
//
// The paper works with density. This works with its reciprocal, sparseness, because that's a mean
// of distances and so is finite whenever they are.

import ./definition {
  Sparseness, defined_mean, defined_ratio, defined_reach, defined_score, is_sparseness,
  magnification, ratios, reaches, sum_of_shares, value_at, weight, weighted_sum,
}
import ./nearest { Distance, Site }
import ./neighborhood { NeighborSite, Neighborhood }
import ./radii { RevisedRadii }

// A value outside this range, or outside Distance's, would cause a panic. So the `never panics`
// claims below say that no result is infinite or undefined.
pub type Score = F64 where 0.0 <= it <= F64.max_value()

// radii has an entry for each site.
pub fn sparseness_from_radii(
  around: Neighborhood,
  radii: [Distance],
  smallest_distance: Distance,
) -> Sparseness {
  require around.neighbors.all(neighbor => neighbor.site < radii.size)

  claim never panics
  claim is_sparseness(result, around, radii, smallest_distance)

  sparseness_from_lookup(around, smallest_distance, proof_only(radii), site => radii[site])
}

// The same, for the radii that a newcomer would leave.
pub fn sparseness_from_revised_radii(
  around: Neighborhood,
  radii: RevisedRadii,
  smallest_distance: Distance,
) -> Sparseness {
  require around.neighbors.all(neighbor => radii.has(neighbor.site))

  claim never panics
  claim is_sparseness(result, around, radii.for_proofs, smallest_distance)

  sparseness_from_lookup(around, smallest_distance, radii.for_proofs, site => radii.at(site))
}

// What those two share. radius_of looks up a radius, and proofs are also given them all as a list.
inline fn sparseness_from_lookup(
  around: Neighborhood,
  smallest_distance: Distance,
  radii: ProofOnly<List<Distance>>,
  radius_of: fn(Site) -> Distance,
) -> Sparseness {
  proved require every neighbor in around.neighbors {
    identical(radius_of(neighbor.site), value_at(radii, neighbor.site))
  }

  claim is_sparseness(result, around, radii, smallest_distance)

  amount = mean_reach(around, smallest_distance, is_magnified: false, radii, radius_of)
  if amount >= F64.smallest_normal() { return Sparseness { amount } }
  Sparseness {
    amount: mean_reach(around, smallest_distance, is_magnified: true, radii, radius_of),
    is_magnified: true,
  }
}

// The mean reachability distance of the neighbors. Each counts as at least its own radius away,
// which steadies the estimate inside a cluster, and at least the smallest distance.
inline fn mean_reach(
  around: Neighborhood,
  smallest_distance: Distance,
  is_magnified: Bool,
  radii: ProofOnly<List<Distance>>,
  radius_of: fn(Site) -> Distance,
) -> Distance {
  proved require every neighbor in around.neighbors {
    identical(radius_of(neighbor.site), value_at(radii, neighbor.site))
  }

  claim result == defined_reach(around, radii, smallest_distance, is_magnified)

  // A pile's mean is 0, which would give an infinite score to anything that has it as a neighbor.
  if around.pile_spread is some(spread) {
    return length(spread.gap, is_magnified) * spread.fraction
  }

  // If they all count as the smallest distance, as a pile's do, then that's their mean. Adding them
  // up would round differently for each number of them, which would look like a change of density.
  if around.neighbors.all(neighbor => reach(neighbor, radius_of) < smallest_distance) {
    return length(smallest_distance, is_magnified)
  }

  mean(
    around.neighbors,
    proof_only(reaches(around.neighbors, radii, smallest_distance, is_magnified)),
    (_, neighbor) => length(max(reach(neighbor, radius_of), smallest_distance), is_magnified),
  ) else 0.0
}

inline fn reach(neighbor: NeighborSite, radius_of: fn(Site) -> Distance) -> Distance {
  max(neighbor.distance, radius_of(neighbor.site))
}

// Only the parts of a tiny mean are magnified, so the limit is never reached. It lets the proof
// that nothing overflows do without that fact.
fn length(distance: Distance, is_magnified: Bool) -> Distance {
  if is_magnified { min(distance * magnification, F64.max_value()) } else { distance }
}

// An item that has no neighbors has nothing to differ from, so it scores 1.
pub fn score_of(own: Sparseness, neighbors: [NeighborSite], sparseness: [Sparseness]) -> Score {
  require neighbors.all(neighbor => neighbor.site < sparseness.size)

  claim never panics
  claim result == defined_score(own, neighbors, sparseness)

  mean(
    neighbors,
    proof_only(ratios(own, neighbors, sparseness)),
    (_, neighbor) => density_ratio(own, sparseness[neighbor.site]),
  ) else 1.0
}

// The same score, for a caller that already has each neighbor's density ratio.
pub fn mean_ratio(neighbors: [NeighborSite], density_ratios: [Score]) -> Score {
  require density_ratios.size == neighbors.size

  claim never panics
  claim result == (defined_mean(neighbors, density_ratios) else 1.0)

  mean(neighbors, proof_only(density_ratios), (at, _) => density_ratios[at]) else 1.0
}

// How many times denser a neighbor's surroundings are than an item's, given the sparseness of each.
// A ratio that's too large for an F64 is given as the largest one.
pub fn density_ratio(own: Sparseness, neighbor: Sparseness) -> Score {
  claim never panics
  claim if own == neighbor { result == 1.0 }
  claim identical(result, defined_ratio(own, neighbor))

  if own == neighbor { return 1.0 }  // That includes 0 and 0.
  if neighbor.amount == 0.0 { return F64.max_value() }

  var ratio = own.amount / neighbor.amount
  if own.is_magnified and not neighbor.is_magnified { ratio /= magnification }
  if neighbor.is_magnified and not own.is_magnified { ratio *= magnification }
  min(ratio, F64.max_value())
}

// The mean of a value over all of the neighbors' items, or none if there are none. Proofs
// are also given the values as a list.
inline fn mean(
  neighbors: [NeighborSite],
  values: ProofOnly<List<F64>>,
  value: fn(Size, NeighborSite) -> Score,
) -> Score? {
  proved require values.size == neighbors.size
  proved require every at, neighbor in neighbors { identical(value(at, neighbor), values[at]) }

  claim identical(result, defined_mean(neighbors, values))

  var sum = 0.0, item_count = 0.0
  for at, neighbor in neighbors {
    invariant sum >= 0.0 and item_count >= 0.0
    invariant identical(sum, weighted_sum(neighbors, values, at))
    invariant identical(item_count, weight(neighbors, at))

    sum += times(neighbor.count, value(at, neighbor))
    item_count += F64(neighbor.count)
  }

  if item_count < 1.0 { return none }
  if sum.is_finite() { return share(sum, item_count) }

  // The sum overflowed, so divide first. That rounds more, and may end just past the largest F64.
  var shares = 0.0
  for at, neighbor in neighbors {
    invariant shares >= 0.0
    invariant identical(shares, sum_of_shares(neighbors, values, item_count, at))

    shares += times(neighbor.count, share(value(at, neighbor), item_count))
  }

  min(shares, F64.max_value())
}

fn times(count: Size, value: Score) -> F64 {
  claim result >= 0.0

  F64(count) * value
}

fn share(total: Score, parts: F64) -> Score {
  require parts >= 1.0

  // Otherwise each caller's proof has to find this, in a search that's close to its limit.
  prove 0.0 <= total / parts <= F64.max_value()
  total / parts
}
