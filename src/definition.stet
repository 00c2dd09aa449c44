// What a sparseness and a score are, for claims to use. Floats round here as they do in code.

import ./nearest { Distance, Site }
import ./neighborhood { Neighbor, Neighborhood }

// The mean reachability distance of the neighbors, or a pile's spread.
pub spec fn defined_sparseness(around: Neighborhood, radii: [Distance]) -> F64 {
  around.pile_spread
    else (defined_mean(around.neighbors, reaches(around.neighbors, radii)) else 0.0)
}

pub spec fn reaches(neighbors: [Neighbor], radii: [Distance]) -> [F64] {
  neighbors.map(neighbor => max(neighbor.distance, value_at(radii, neighbor.site)))
}

// The mean of the neighbors' density ratios.
pub spec fn defined_score(own: Distance, neighbors: [Neighbor], sparseness: [Distance]) -> F64 {
  defined_mean(neighbors, ratios(own, neighbors, sparseness)) else 1.0
}

pub spec fn ratios(own: Distance, neighbors: [Neighbor], sparseness: [Distance]) -> [F64] {
  neighbors.map(neighbor => defined_ratio(own, value_at(sparseness, neighbor.site)))
}

pub spec fn defined_ratio(own: F64, neighbor: F64) -> F64 {
  if own == neighbor { return 1.0 }
  if neighbor == 0.0 { F64.max_value() } else { min(own / neighbor, F64.max_value()) }
}

// Each neighbor's value counts once for each of its items.
pub spec fn defined_mean(neighbors: [Neighbor], values: [F64]) -> F64? {
  items = weight(neighbors, neighbors.size)
  sum = weighted_sum(neighbors, values, neighbors.size)
  if items < 1.0 { return none }
  if sum.is_finite() { return sum / items }
  min(sum_of_shares(neighbors, values, items, neighbors.size), F64.max_value())
}

// This and the next two add up the first n neighbors.
pub spec fn weight(neighbors: [Neighbor], n: Int) -> F64 {
  if not 0 < n <= neighbors.size { return 0.0 }
  weight(neighbors, n - 1) + F64(neighbors[n - 1].count)
}

pub spec fn weighted_sum(neighbors: [Neighbor], values: [F64], n: Int) -> F64 {
  if not 0 < n <= min(neighbors.size, values.size) { return 0.0 }
  weighted_sum(neighbors, values, n - 1) + F64(neighbors[n - 1].count) * values[n - 1]
}

pub spec fn sum_of_shares(neighbors: [Neighbor], values: [F64], items: F64, n: Int) -> F64 {
  if not 0 < n <= min(neighbors.size, values.size) { return 0.0 }
  sum_of_shares(neighbors, values, items, n - 1)
    + F64(neighbors[n - 1].count) * (values[n - 1] / items)
}

pub spec fn value_at(values: [Distance], site: Site) -> F64 { values.get(site) else 0.0 }

// The two lists have the same value for each of these neighbors.
pub spec fn agree_on(neighbors: [Neighbor], a: [Distance], b: [Distance]) -> Bool {
  every neighbor in neighbors {
    identical(value_at(a, neighbor.site), value_at(b, neighbor.site))
  }
}

pub proof fn only_neighbors_radii_matter(around: Neighborhood, a: [Distance], b: [Distance]) {
  claim if agree_on(around.neighbors, a, b) {
    identical(defined_sparseness(around, a), defined_sparseness(around, b))
  }
}

pub proof fn only_neighbors_sparseness_matters(
  own: Distance,
  neighbors: [Neighbor],
  a: [Distance],
  b: [Distance],
) {
  claim if agree_on(neighbors, a, b) {
    identical(defined_score(own, neighbors, a), defined_score(own, neighbors, b))
  }
}
