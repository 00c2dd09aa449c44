// What the tests in this folder share. Most of them use numbers as their items.

import lof { Detector, Id }

pub fn apart(a: F64, b: F64) -> F64 { (a - b).abs() }

// The same distance, which also notes each pair that it's given.
pub fn recorded(a: F64, b: F64, edit calls: List<(F64, F64)>) -> F64 {
  calls.push((a, b))
  apart(a, b)
}

// A distance function's own failure.
pub data NoRoute {}

// An item that can't be copied.
pub unique type Sample { pub reading: F64 }

pub fn samples_apart(a: Sample, b: Sample) -> F64 { apart(a.reading, b.reading) }

pub fn insert_all(edit detector: Detector<F64>, readings: [F64]) -> List<Id> {
  readings.map(reading => detector.insert(reading, apart))
}

// A new detector that has these readings, and their ids.
pub fn holding(readings: [F64], k: Int, smallest_distance: F64 = 0.0) -> (Detector<F64>, List<Id>) {
  var detector = Detector<F64>.new(k, smallest_distance)
  ids = insert_all(edit detector, readings)
  (detector, ids)
}

// The scores of those that are still in the detector.
pub fn scores(detector: Detector<F64>, ids: [Id]) -> List<F64> {
  ids.filter_map(id => detector.score(id))
}

// The score that each of these readings has among the others.
pub fn scores_of(readings: [F64], k: Int, smallest_distance: F64 = 0.0) -> List<F64> {
  (detector, ids) = holding(readings, k, smallest_distance)
  scores(detector, ids)
}

// There's a value, and it's the expected one up to rounding.
pub fn is_close(found: F64?, expected: F64) -> Bool {
  found is some(value) and (value - expected).abs() <= 1e-12 * expected
}
