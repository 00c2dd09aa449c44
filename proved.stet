// This file is only here for its proofs. A function that takes a closure is proved for the closures
// that the package passes it, so these pass one that may give any number, or fail, for any pair.

import ./lof { Detector, Id }

pub data Unmeasured {}

fn look_up(a: Int, b: Int, distances: Map<(Int, Int), F64>) -> F64 {
  distances.get((a, b)) else fail Unmeasured {}
}

pub fn insert(edit detector: Detector<Int>, item: Int, distances: Map<(Int, Int), F64>) -> Id {
  detector.insert(item, (a, b) => look_up(a, b, distances))
}

pub fn remove(edit detector: Detector<Int>, id: Id, distances: Map<(Int, Int), F64>) -> Int? {
  detector.remove(id, (a, b) => look_up(a, b, distances))
}
