// A fresh calculation, straight from the paper's definitions and README.md's rules for piles and
// for a smallest distance. It shares no code with the package, and treats each duplicate as an item
// of its own.

// Each list has an entry for each item, and an item is named by its position.
pub data Fresh {
  neighbors: List<List<Int>>,
  k_distance: List<F64>,
  // The distance from a pile to the nearest different item, if its density depends on that.
  pile_gap: List<F64?>,
  density: List<F64>,
  scores: List<F64>,
}

pub fn calculate<T>(items: [T], k: Int, smallest: F64, distance: fn(T, T) -> F64) -> Fresh {
  n = items.size
  apart = items.map(a => items.map(b => distance(a, b)))
  others = List.filled_by(n, p => List.filled_by(n, o => o).filter(o => o != p))
  k_distance = List.filled_by(n, p => {
    others[p].map(o => apart[p][o]).sorted_by(d => d).first_items(k).last() else 0.0
  })

  neighbors = List.filled_by(n, p => others[p].filter(o => apart[p][o] <= k_distance[p]))

  pile_gap = List.filled_by(n, p => {
    if k_distance[p] == 0.0 and smallest == 0.0 {
      apart[p].filter(d => d > 0.0).min_by(d => d)
    } else {
      none
    }
  })

  density = List.filled_by(n, p => {
    if k_distance[p] == 0.0 and smallest > 0.0 { return 1.0 / smallest }
    if pile_gap[p] is some(gap) { return F64(apart[p].count(d => d == 0.0)) / (F64(k) * gap) }

    // With no different item to measure against, any density will do.
    if k_distance[p] == 0.0 { return 1.0 }
    1.0 / average(neighbors[p].map(o => max(max(k_distance[o], apart[p][o]), smallest)))
  })

  scores = List.filled_by(n, p => {
    if n == 1 { 1.0 } else { average(neighbors[p].map(o => density[o])) / density[p] }
  })

  Fresh { neighbors, k_distance, pile_gap, density, scores }
}

fn average(values: [F64]) -> F64 {
  var total = 0.0
  for value in values { total += value }
  total / F64(values.size)
}
