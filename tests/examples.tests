import lof { Detector, InvalidDistance, Neighbor, Outlier }
import sim
import tasks
import ./helpers { NoRoute, apart, insert_all, is_close, scores, scores_of }

test "the example in scikit-learn's manual has the same scores" {
  expect scores_of([-1.1, 0.2, 101.1, 0.3], 2).map(score => score.to_fixed(4))
    == ["0.9821", "1.0370", "73.3697", "0.9821"]
}

test "both items that tie at the edge count, in whatever order they came" {
  // 0 has -2 and 2 as neighbors. Their density ratios are 1 and 4.
  expect scores_of([0.0, -2.0, 2.0, 2.5], 1)[0] == 2.5
  expect scores_of([2.5, 2.0, -2.0, 0.0], 1)[3] == 2.5
}

test "an item that's alone, or has only duplicates, scores 1" {
  readings = List.filled(each(1..6), 7.0)
  expect scores_of(readings, 3) == List.filled(readings.size, 1.0)
}

test "a pile scores 1, and an item beside it scores more the farther it is" {
  expect scores_of([0.0, 0.0, 0.0, 0.0, 1.0, -8.0], 2) == [1.0, 1.0, 1.0, 1.0, 2.0, 16.0]
}

test "scores don't depend on the unit, however small or large it is" {
  readings = [0.0, 0.0, 0.0, 1.0, 2.0, 4.0, 4.0, 9.0, 17.0]
  unit = each(1e-307, 1e-9, 1e307)
  found = scores_of(readings.map(x => x * unit), 2)
  expect found.size == readings.size
  for at, score in scores_of(readings, 2) { expect is_close(found[at], score) }
}

test "distances at both ends of F64 give finite scores" {
  readings = [0.0, 0.0, 0.0, 0.0, 0.0, 5e-324, F64.max_value()]
  expect scores_of(readings, each(1..8)).all(score => score.is_finite())
}

test "a signal that dies away to 0 has no enormous scores" {
  // The last readings before 0 are 2 and 1 times the smallest F64.
  readings = List.filled_by(1200, i => 1.0.ldexp(-i))
  found = scores_of(readings, 2)
  expect found[1074..] == scores_of([4.0, 2.0, 1.0] + List.filled(125, 0.0), 2)[2..]
  expect found.all(score => score < 1000.0)
}

test "k may be far more than the number of items" {
  expect scores_of([0.0, 1.0, 9.0], 1 << 56) == scores_of([0.0, 1.0, 9.0], 2)
}

test "removing an item's companion makes it an outlier" {
  var detector = Detector<F64>.new(1)
  ids = insert_all(edit detector, [0.0, 1.0, 10.0, 11.0])
  expect detector.remove(ids[2], apart) == 10.0
  expect scores(detector, ids) == [1.0, 1.0, 10.0] and detector.size() == 3
}

test "a removed item's id finds nothing, even after its site is reused" {
  var detector = Detector<F64>.new(1)
  first = detector.insert(1.0, apart)
  _ = detector.remove(first, apart)
  second = detector.insert(1.0, apart)
  expect first < second and detector.get(second) == 1.0
  expect detector.get(first) is none and detector.score(first) is none
  expect detector.explain(first) is none and detector.duplicates_of(first) is none
  expect detector.remove(first, apart) is none and detector.size() == 1
}

test "a duplicate is only removed once, and its twin stays" {
  var detector = Detector<F64>.new(1)
  ids = insert_all(edit detector, [5.0, 5.0, 9.0])
  expect detector.remove(ids[0], apart) == 5.0 and scores(detector, ids) == [1.0, 1.0]
  expect detector.remove(ids[0], apart) is none and detector.size() == 2
}

test "duplicates keep their own contents" {
  var detector = Detector<Text>.new(1)
  ids = ["ant", "bee", "cow"].map(
    word => detector.insert(word, (a, b) => F64((a.size - b.size).abs()))
  )
  expect detector.remove(ids[1], (a, b) => F64((a.size - b.size).abs())) == "bee"
  expect detector.get(ids[0]) == "ant" and detector.get(ids[2]) == "cow"
}

test "a distance that's negative, infinite or NaN is refused" {
  var detector = Detector<F64>.new(1)
  ids = insert_all(edit detector, [0.0, 1.0, 3.0, 7.0, 15.0, 16.0])

  // This uses up the spare in 15's list, so removing 7 has to measure.
  _ = detector.remove(ids[5], apart)
  bad = each(-1.0, F64.infinity(), 0.0 / 0.0)
  expect detector.insert(2.0, (_, _) => bad) fails InvalidDistance { .. }
  expect detector.remove(ids[3], (_, _) => bad) fails InvalidDistance { .. }
  expect scores(detector, ids) == [1.0, 1.0, 2.0, 2.0, 2.0] and detector.size() == 5
}

test "the distance function's own failure reaches the caller" {
  var detector = Detector<F64>.new(1)
  ids = insert_all(edit detector, [0.0, 1.0, 3.0])
  expect detector.insert(2.0, (a, b) => if a == 3.0 {
    fail NoRoute {}
  } else {
    apart(a, b)
  }) fails NoRoute {}

  expect scores(detector, ids) == [1.0, 1.0, 2.0] and detector.size() == 3
}

test "an item that's odd for its own crowd outranks those that are farther from everything" {
  var detector = Detector<F64>.new(2)
  ids = insert_all(edit detector, [100.0, 120.0, 140.0, 160.0, 1.0, 1.1, 1.2, 1.3, 3.0])
  expect detector.outliers(5, min_score: 2.0).map(outlier => outlier.id) == [ids[8]]
}

test "an outlier lists its most crowded neighbors first, and duplicates together" {
  var detector = Detector<F64>.new(1)
  ids = insert_all(edit detector, [0.0, -4.0, 4.0, 4.0, 5.0, -6.0])
  expect detector.outliers(1) == [
    Outlier {
      id: ids[0],
      score: 6.0,
      neighbors: [
        Neighbor { id: ids[2], count: 2, distance: 4.0, density_ratio: 8.0 },
        Neighbor { id: ids[1], count: 1, distance: 4.0, density_ratio: 2.0 },
      ],
    },
  ]

  expect detector.duplicates_of(ids[2]) == [ids[3]]
}

test "neighbors that are equally crowded are listed nearest first, and then oldest first" {
  var detector = Detector<Int>.new(3)

  // The corners of a square are all alike. Corner 1 is opposite 0, and 3 is opposite 2.
  between = [0.0, 2.0, 1.0, 1.0]
  gone = detector.insert(2, (a, b) => between[a ^ b])
  ids = [0, 1, 3].map(corner => detector.insert(corner, (a, b) => between[a ^ b]))

  // This gives the newest item the first site, so that the order of sites isn't that of ages.
  _ = detector.remove(gone, (a, b) => between[a ^ b])
  newest = detector.insert(2, (a, b) => between[a ^ b])

  expect detector.explain(ids[0])?.neighbors == [
    Neighbor { id: ids[2], count: 1, distance: 1.0, density_ratio: 1.0 },
    Neighbor { id: newest, count: 1, distance: 1.0, density_ratio: 1.0 },
    Neighbor { id: ids[1], count: 1, distance: 2.0, density_ratio: 1.0 },
  ]
}

test "equal scores are ranked oldest first, and min_score includes its own value" {
  var detector = Detector<F64>.new(1)
  expect detector.outliers(3).is_empty()
  ids = insert_all(edit detector, [0.0, 1.0, 2.0, 3.0, 4.0])
  _ = detector.remove(ids[0], apart)
  expect detector.outliers(3, min_score: 1.0).map(outlier => outlier.id) == ids[1..4]
  expect detector.outliers(0).is_empty()
}

test "an edit rescores only the items near it" {
  var detector = Detector<F64>.new(2)
  ids = insert_all(edit detector, List.filled_by(200, i => F64(i)))

  // 100 and 101 get a new neighbor. That changes their sparseness, which 99 and 102 look at.
  added = detector.insert(100.5, apart)
  expect detector.rescored() == ids[99..103] + [added]
  _ = detector.remove(added, apart)
  expect detector.rescored() == ids[99..103]

  // This is nobody's neighbor.
  far = detector.insert(1000.0, apart)
  expect detector.rescored() == [far]
  _ = detector.remove(far, apart)
  expect detector.rescored().is_empty()
}

test "measuring an item's list again doesn't rescore it if its neighbors are the same" {
  var detector = Detector<F64>.new(3)

  // -1 and 1 tie as the neighbors of 0. The newer one gets the first site, which has been freed.
  first = insert_all(edit detector, [500.0, 0.0, -1.0])
  _ = detector.remove(first[0], apart)
  far = insert_all(edit detector, [1.0, 1.0, 10.0, 11.0, 12.0, 13.0, 14.0])[2..]

  // The last of these removals leaves 0 without enough links.
  for at in reverse 0..4 { _ = detector.remove(far[at], apart) }
  expect detector.rescored() == [far[4]]
}

test "a distance of -0 makes duplicates" {
  var detector = Detector<F64>.new(1)
  ids = [5.0, 5.0, 9.0].map(reading => {
    detector.insert(reading, (a, b) => if a == b { -0.0 } else { apart(a, b) })
  })

  expect detector.duplicates_of(ids[0]) == [ids[1]] and scores(detector, ids) == [1.0, 1.0, 2.0]
}

test "an invalid distance says what it was" {
  var detector = Detector<F64>.new(1)
  _ = detector.insert(0.0, apart)
  text = "{detector.insert(1.0, (_, _) => -1.5).number}" catch InvalidDistance(e) { "{e}" }
  expect text == "a distance has to be finite and at least 0, but one was -1.5"
}

test "the largest Size serves as no limit" {
  var detector = Detector<F64>.new(2)
  ids = insert_all(edit detector, [0.0, 1.0, 3.0, 10.0])
  all = detector.outliers(Size.largest())
  expect all.map(outlier => outlier.id) == [ids[3], ids[1], ids[0], ids[2]]
  for at, score in [44.0 / 15.0, 6.0 / 5.0, 11.0 / 12.0, 11.0 / 12.0] {
    expect is_close(all[at].score, score)
  }
}

test "a ranking panics if its limit or its lowest score is out of range" {
  var detector = Detector<F64>.new(2)
  _ = insert_all(edit detector, [0.0, 1.0, 3.0, 10.0])
  (limit, min_score) =
    each((-1, 0.0), (Size.largest() + 1, 0.0), (1, -1.0), (1, F64.infinity()), (1, 0.0 / 0.0))
  sim.allow_panics(1)
  expect tasks.isolated(() => detector.outliers(limit, min_score).size) fails tasks.StopReport {
    reason: :panic,
    ..,
  }
}

test "a k below 1 panics" {
  k = each(0, -1)
  sim.allow_panics(1)
  expect tasks.isolated(() => Detector<F64>.new(k).size()) fails tasks.StopReport {
    reason: :panic,
    ..,
  }
}
