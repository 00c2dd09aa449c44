// The data that the benchmarks use. A point is an array of n coordinates.

import random

// How many items a detector holds, and its k.
pub const size = 20_000
pub const k = 20

// Each kind of data stresses a different part of the detector.
pub type Shape =
  // The repair.
  | scattered
  // Ties.
  | lattice
  // The choice of a new item's neighbors, since each older item is nearer than the one before.
  | marching
  // Removals that measure again, since old items are each other's neighbors.
  | drifting
  // Duplicates.
  | mostly_a_pile
  | only_a_pile

// `at` is the number of points that came before this one.
pub fn Shape.point<n>(self, at: Int, edit rng: random.Rng) -> [F64; n] {
  var point = [0.0; n]
  match self {
    :scattered => {
      for edit x in point { x = rng.float() }
    }
    :lattice => {
      // In two dimensions or four, this gives a few more spots than there are items.
      side = if n == 2 { 150 } else { 12 }
      for edit x in point { x = F64(rng.below(side)) }
    }
    :marching => {
      point[0] = F64(at) + rng.float()
      point[1] = rng.float()
    }
    :drifting => point[0] = F64(at) / 2000.0 + 0.1 * rng.float()
    :mostly_a_pile => if rng.below(100) == 0 { point[0] = rng.float() }
    :only_a_pile => {}
  }

  point
}
