// The order of a ranking and of an item's neighbors.

part of lof

spec fn is_above(shown: Outlier, id: Id, score: Score) -> Bool {
  shown.score > score or (shown.score == score and shown.id.number < id.number)
}

// No distance is NaN, which has no place in the order.
spec fn are_measured(neighbors: [Neighbor]) -> Bool {
  every neighbor in neighbors { not neighbor.distance.is_nan() }
}

spec fn is_arranged(shown: [Neighbor], neighbors: [Neighbor]) -> Bool {
  is_permutation(shown, neighbors)
    and every i in 1..shown.size { is_in_order(shown[i - 1], shown[i]) }
}

// The greatest density ratio goes first, then the nearest, and then the oldest.
spec fn is_in_order(a: Neighbor, b: Neighbor) -> Bool {
  if a.density_ratio != b.density_ratio { return a.density_ratio > b.density_ratio }
  if a.distance != b.distance { a.distance < b.distance } else { a.id.number <= b.id.number }
}

proof fn there_is_one_arrangement(a: [Neighbor], b: [Neighbor], xs: [Neighbor], ys: [Neighbor]) {
  require is_arranged(a, xs), is_arranged(b, ys), xs == ys, xs.all_distinct(near => near.id)

  claim a == b

  same_members_are_equal(a, b)
}

spec fn is_strictly_in_order(shown: [Neighbor]) -> Bool {
  every j in 0..shown.size {
    every i in 0..j { not is_in_order(shown[j], shown[i]) }
  }
}

proof fn same_members_are_equal(a: [Neighbor], b: [Neighbor]) {
  require is_strictly_in_order(a), is_strictly_in_order(b)
  require every x in a { b.has(x) }, every y in b { a.has(y) }

  claim a == b

  if a.size > 0 and b.size > 0 {
    prove b.has(a[a.size - 1]) and a.has(b[b.size - 1])
    same_members_are_equal(a[..a.size - 1], b[..b.size - 1])
  }
}
