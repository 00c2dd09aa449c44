// Examples of a detector that's given a smallest distance.

import lof { Detector, Id, Neighbor }
import sim
import tasks
import ./helpers { apart, insert_all, is_close, scores, scores_of }

test "a wild reading beside a small pile scores by its distance" {
  readings = List.filled(11, 20.0) + [1e9]
  expect scores_of(readings, 10, 0.5) == List.filled(11, 1.0) + [1_999_999_960.0]
}

test "a smallest distance of 0 is the same as none" {
  readings = List.filled(11, 20.0) + [1e9]
  var without = Detector<F64>.new(10)
  ids = insert_all(edit without, readings)
  expect is_close(scores(without, ids)[11], 1.1)
  expect scores_of(readings, 10, each(0.0, -0.0)) == scores(without, ids)
}

test "a reading scores the same beside a pile of any size" {
  expect scores_of(List.filled(each(11, 1000), 20.0) + [70.0], 10, 0.5).last() == 100.0
}

test "a reading within the smallest distance of a pile scores 1, and isn't its duplicate" {
  var detector = Detector<F64>.new(10, smallest_distance: 0.5)
  _ = insert_all(edit detector, List.filled(1000, 20.0))
  near = detector.insert(20.000001, apart)
  expect detector.score(near) == 1.0 and detector.duplicates_of(near) == []
}

test "a near duplicate of a pile barely moves the scores beside it" {
  var detector = Detector<F64>.new(10, smallest_distance: 0.1)
  _ = insert_all(edit detector, List.filled(30, 0.3))
  var ids = insert_all(edit detector, [0.4, 0.4, 0.5])
  expect scores(detector, ids).map(score => score.to_fixed(4)) == ["1.0147", "1.0147", "1.9338"]

  ids.push(detector.insert(0.1 + 0.2, apart))
  expect detector.duplicates_of(ids[3]) == []
  expect scores(detector, ids).map(score => score.to_fixed(4))
    == ["1.0143", "1.0143", "1.9359", "1.0000"]
}

test "a report has the measured distances, and the ratios that the smallest distance gives" {
  readings = [0.0, 10.0, 20.0, 21.0]
  var detector = Detector<F64>.new(1, smallest_distance: 4.0)
  ids = insert_all(edit detector, readings)
  expect scores(detector, ids) == [1.0, 1.75, 1.0, 1.0]
  expect detector.explain(ids[1])?.neighbors == [
    Neighbor { id: ids[2], count: 1, distance: 10.0, density_ratio: 2.5 },
    Neighbor { id: ids[0], count: 1, distance: 10.0, density_ratio: 1.0 },
  ]

  expect scores_of(readings, 1, 0.0)[1] == 5.5
}

test "items within the smallest distance don't tie" {
  var detector = Detector<F64>.new(1, smallest_distance: 4.0)
  ids = insert_all(edit detector, [0.0, 1.0, 3.0, 9.0])
  expect scores(detector, ids) == [1.0, 1.0, 1.0, 1.5]
  expect detector.explain(ids[0])?.neighbors
    == [Neighbor { id: ids[1], count: 1, distance: 1.0, density_ratio: 1.0 }]
}

test "a smallest distance that no radius is below changes no score" {
  readings = [0.0, 1.0, 3.0, 10.0]
  found = scores_of(readings, 2, 2.0)
  expect found == scores_of(readings, 2, 0.0)
  for at, score in [11.0 / 12.0, 6.0 / 5.0, 11.0 / 12.0, 44.0 / 15.0] {
    expect is_close(found[at], score)
  }
}

test "a change in a pile's gap doesn't rescore it" {
  var detector = Detector<F64>.new(2, smallest_distance: 1.0)
  far = insert_all(edit detector, [5.0, 5.0, 5.0, 15.0])[3]
  expect detector.score(far) == 10.0

  near = detector.insert(7.0, apart)
  expect scores(detector, [far, near]) == [8.3125, 2.0] and detector.rescored() == [far, near]
  _ = detector.remove(near, apart)
  expect detector.score(far) == 10.0 and detector.rescored() == [far]
}

// Three times 0.1, divided by three, isn't 0.1 in an F64.
test "a pile's density doesn't round differently as it grows" {
  for size in 2..40 {
    expect scores_of(List.filled(size, 0.0) + [1.0], 1, 0.1) == List.filled(size, 1.0) + [10.0]
  }
}

test "a density that stays at one over the smallest distance is no reason to rescore" {
  var detector = Detector<Int>.new(1, smallest_distance: 0.1)

  // Item 0 is a hub, and the nearest to each of the others. They all tie as its neighbors.
  hub = detector.insert(0, by_way_of_hub)
  for item in 1..20 {
    added = detector.insert(item, by_way_of_hub)
    expect detector.rescored() == [hub, added] and detector.score(added) == 1.0
  }
}

fn by_way_of_hub(a: Int, b: Int) -> F64 {
  if min(a, b) == 0 { 0.01 } else { 0.02 }
}

test "smallest distances at both ends of F64 give finite scores" {
  readings = [0.0, 0.0, 0.0, 0.0, 0.0, 5e-324, 1.0, F64.max_value()]
  k = each(1..9)
  expect scores_of(readings, k, each(5e-324, 1e-308, 1e308)).all(score => score.is_finite())
  expect scores_of(readings, k, F64.max_value()).all(score => is_close(score, 1.0))
}

test "a smallest distance that's negative, infinite or NaN panics" {
  bad = each(-1.0, -5e-324, F64.infinity(), 0.0 / 0.0)
  sim.allow_panics(1)
  expect tasks.isolated(() => Detector<F64>.new(1, bad).size()) fails tasks.StopReport {
    reason: :panic,
    ..,
  }
}

test "README.md's readings have one outlier, which scores 11.7" {
  var detector = Detector<F64>.new(2, smallest_distance: 0.1)
  ids = insert_all(edit detector, [1.0, 1.1, 1.2, 1.3, 100.0, 120.0, 140.0, 160.0, 3.0])
  top = detector.outliers(5, min_score: 1.5)
  expect top.map(outlier => (outlier.id, outlier.score.to_fixed(1))) == [(ids[8], "11.7")]
}
