// What a sparseness and a score are, for claims to use. Floats round here as they do in code.

import ./nearest { Distance, Site }
import ./neighborhood { NeighborSite, Neighborhood }

// An F64 loses precision below smallest_normal, and then rounds to 0. So a mean of distances that's
// that small is worked out again with each of them magnified.
pub data Sparseness { amount: Distance = 0.0, is_magnified: Bool = false }

// A power of two, so that multiplying by it is exact. It's enough for the smallest F64 divided by
// the largest count.
pub const magnification = 1.0.ldexp(128)

pub spec fn is_sparseness(
  found: Sparseness,
  around: Neighborhood,
  radii: [Distance],
  smallest_distance: Distance,
) -> Bool {
  found.is_magnified
      == (defined_reach(around, radii, smallest_distance, false) < F64.smallest_normal())
    and found.amount == defined_reach(around, radii, smallest_distance, found.is_magnified)
}

// The mean reachability distance of the neighbors, or a pile's spread.
pub spec fn defined_reach(
  around: Neighborhood,
  radii: [Distance],
  smallest_distance: Distance,
  is_magnified: Bool,
) -> F64 {
  if around.pile_spread is some(spread) {
    return defined_length(spread.gap, is_magnified) * spread.fraction
  }

  // The mean of values that are all the smallest distance isn't rounded.
  if every neighbor in around.neighbors {
    neighbor.distance < smallest_distance and value_at(radii, neighbor.site) < smallest_distance
  } {
    return defined_length(smallest_distance, is_magnified)
  }

  defined_mean(around.neighbors, reaches(around.neighbors, radii, smallest_distance, is_magnified))
    else 0.0
}

pub spec fn reaches(
  neighbors: [NeighborSite],
  radii: [Distance],
  smallest_distance: Distance,
  is_magnified: Bool,
) -> [F64] {
  neighbors.map(neighbor => {
    greatest = max(max(neighbor.distance, value_at(radii, neighbor.site)), smallest_distance)
    defined_length(greatest, is_magnified)
  })
}

pub spec fn defined_length(distance: F64, is_magnified: Bool) -> F64 {
  if is_magnified { min(distance * magnification, F64.max_value()) } else { distance }
}

// The mean of the neighbors' density ratios.
pub spec fn defined_score(
  own: Sparseness,
  neighbors: [NeighborSite],
  sparseness: [Sparseness],
) -> F64 {
  defined_mean(neighbors, ratios(own, neighbors, sparseness)) else 1.0
}

pub spec fn ratios(own: Sparseness, neighbors: [NeighborSite], sparseness: [Sparseness]) -> [F64] {
  neighbors.map(neighbor => defined_ratio(own, sparseness_at(sparseness, neighbor.site)))
}

pub spec fn defined_ratio(own: Sparseness, neighbor: Sparseness) -> F64 {
  if own == neighbor { return 1.0 }
  if neighbor.amount == 0.0 { return F64.max_value() }
  quotient = own.amount / neighbor.amount
  if own.is_magnified == neighbor.is_magnified { return min(quotient, F64.max_value()) }
  min(
    if own.is_magnified { quotient / magnification } else { quotient * magnification },
    F64.max_value(),
  )
}

// Each neighbor's value counts once for each of its items.
pub spec fn defined_mean(neighbors: [NeighborSite], values: [F64]) -> F64? {
  items = weight(neighbors, neighbors.size)
  sum = weighted_sum(neighbors, values, neighbors.size)
  if items < 1.0 { return none }
  if sum.is_finite() { return sum / items }
  min(sum_of_shares(neighbors, values, items, neighbors.size), F64.max_value())
}

// This and the next two add up the first n neighbors.
pub spec fn weight(neighbors: [NeighborSite], n: Int) -> F64 {
  if not 0 < n <= neighbors.size { return 0.0 }
  weight(neighbors, n - 1) + F64(neighbors[n - 1].count)
}

pub spec fn weighted_sum(neighbors: [NeighborSite], values: [F64], n: Int) -> F64 {
  if not 0 < n <= min(neighbors.size, values.size) { return 0.0 }
  weighted_sum(neighbors, values, n - 1) + F64(neighbors[n - 1].count) * values[n - 1]
}

pub spec fn sum_of_shares(neighbors: [NeighborSite], values: [F64], items: F64, n: Int) -> F64 {
  if not 0 < n <= min(neighbors.size, values.size) { return 0.0 }
  sum_of_shares(neighbors, values, items, n - 1)
    + F64(neighbors[n - 1].count) * (values[n - 1] / items)
}

pub spec fn value_at(values: [Distance], site: Site) -> F64 { values.get(site) else 0.0 }

pub spec fn sparseness_at(values: [Sparseness], site: Site) -> Sparseness {
  values.get(site) else Sparseness {}
}

// The two lists have the same value for each of these neighbors.
pub spec fn agree_on<T>(neighbors: [NeighborSite], a: [T], b: [T]) -> Bool {
  every neighbor in neighbors { identical(a.get(neighbor.site), b.get(neighbor.site)) }
}

pub proof fn only_neighbors_radii_matter(
  around: Neighborhood,
  a: [Distance],
  b: [Distance],
  smallest_distance: Distance,
) {
  claim if agree_on(around.neighbors, a, b) {
    identical(
      defined_reach(around, a, smallest_distance, false),
      defined_reach(around, b, smallest_distance, false),
    )
      and identical(
        defined_reach(around, a, smallest_distance, true),
        defined_reach(around, b, smallest_distance, true),
      )
  }
}

pub proof fn only_neighbors_sparseness_matters(
  own: Sparseness,
  neighbors: [NeighborSite],
  a: [Sparseness],
  b: [Sparseness],
) {
  claim if agree_on(neighbors, a, b) {
    identical(defined_score(own, neighbors, a), defined_score(own, neighbors, b))
  }
}

pub proof fn only_a_greater_smallest_distance_matters(
  around: Neighborhood,
  radii: [Distance],
  smallest_distance: Distance,
) {
  require around.neighbors.size > 0, smallest_distance > 0.0
  require every neighbor in around.neighbors { value_at(radii, neighbor.site) >= smallest_distance }

  claim identical(
    defined_reach(around, radii, smallest_distance, false),
    defined_reach(around, radii, 0.0, false),
  )
  claim identical(
    defined_reach(around, radii, smallest_distance, true),
    defined_reach(around, radii, 0.0, true),
  )
}

pub proof fn a_lone_equal_neighbor_scores_1(
  own: Sparseness,
  neighbors: [NeighborSite],
  sparseness: [Sparseness],
) {
  require neighbors.size == 1, sparseness_at(sparseness, neighbors[0].site) == own

  claim defined_score(own, neighbors, sparseness) == 1.0

  spec values = ratios(own, neighbors, sparseness)
  prove values[0] == 1.0
  prove weight(neighbors, 1) == F64(neighbors[0].count)
  prove weighted_sum(neighbors, values, 1) == F64(neighbors[0].count)
}

// The next three say that equal inputs give equal results, which isn't obvious to the prover, since
// 0 and -0 are equal without being the same.
pub proof fn equal_means(a: [NeighborSite], b: [NeighborSite], xs: [F64], ys: [F64]) {
  require a == b, xs == ys, every x in xs { 0.0 <= x <= F64.max_value() }

  claim defined_mean(a, xs) == defined_mean(b, ys)

  equal_sums(a, b, xs, ys, max(weight(a, a.size), 1.0), a.size)
}

proof fn equal_sums(
  a: [NeighborSite],
  b: [NeighborSite],
  xs: [F64],
  ys: [F64],
  items: F64,
  n: Int,
) {
  require a == b, xs == ys, every x in xs { 0.0 <= x <= F64.max_value() }

  claim identical(weight(a, n), weight(b, n)) and weight(a, n) >= 0.0
  claim weighted_sum(a, xs, n) == weighted_sum(b, ys, n) >= 0.0
  claim if items >= 1.0 {
    sum_of_shares(a, xs, items, n) == sum_of_shares(b, ys, items, n) >= 0.0
  }

  if 0 < n <= a.size { equal_sums(a, b, xs, ys, items, n - 1) }
}

pub proof fn equal_reaches(
  a: Neighborhood,
  b: Neighborhood,
  radii_a: [Distance],
  radii_b: [Distance],
  smallest_distance: Distance,
  is_magnified: Bool,
) {
  require a == b
  require every near in a.neighbors { value_at(radii_a, near.site) == value_at(radii_b, near.site) }

  claim defined_reach(a, radii_a, smallest_distance, is_magnified)
    == defined_reach(b, radii_b, smallest_distance, is_magnified)

  spec xs = reaches(a.neighbors, radii_a, smallest_distance, is_magnified)
  spec ys = reaches(b.neighbors, radii_b, smallest_distance, is_magnified)
  prove every i in 0..xs.size { xs[i] == ys[i] and 0.0 <= xs[i] <= F64.max_value() } by {
    prove a.neighbors[i] == b.neighbors[i]
  }

  equal_means(a.neighbors, b.neighbors, xs, ys)
}

pub proof fn equal_ratios(own_a: Sparseness, a: Sparseness, own_b: Sparseness, b: Sparseness) {
  require own_a == own_b, a == b

  claim defined_ratio(own_a, a) == defined_ratio(own_b, b)
}
