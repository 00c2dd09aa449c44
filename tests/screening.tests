// Examples of screening a newcomer before it joins the collection.

import lof { Checked, Detector, Id, InvalidDistance, Neighbor, Report }
import random
import sim
import tasks
import ./helpers { NoRoute, Sample, apart, holding, is_close, recorded, samples_apart }

fn report_of(detector: Detector<F64>, id: Id) -> Report {
  outlier = detector.explain(id) else panic("the item is in the detector")
  Report { score: outlier.score, neighbors: outlier.neighbors }
}

// All that a caller can see is the same, including the next id.
fn expect_same(found: Detector<F64>, expected: Detector<F64>) {
  all = expected.outliers(expected.size())
  expect found.size() == expected.size() and found.outliers(found.size()) == all
  expect all.all(outlier => found.get(outlier.id) == expected.get(outlier.id))
  expect found.rescored() == expected.rescored() and next_id(found) == next_id(expected)
}

fn next_id(take detector: Detector<F64>) -> Id { detector.insert(0.0, apart) }

test "a check gives the report that inserting then gives, and leaves no trace" {
  (start, ids) = holding([0.0, 1.0, 3.0], 2)
  var detector = copy start
  report = detector.check(10.0, apart)
  expect is_close(report.score, 44.0 / 15.0)
  expect report.neighbors.map(near => (near.id, near.count, near.distance))
    == [(ids[2], 1, 7.0), (ids[1], 1, 9.0)]
  expect is_close(report.neighbors[0].density_ratio, 16.0 / 5.0)
  expect is_close(report.neighbors[1].density_ratio, 8.0 / 3.0)
  expect detector.size() == 3 and detector.rescored() == ids
  expect_same(detector, start)

  id = detector.insert(10.0, apart)
  expect id.number == 3 and report_of(detector, id) == report
}

test "a check counts the radii that the neighbors would have" {
  (detector, ids) = holding([0.0, 10.0, 11.0, 30.0], 2)
  expect detector.check(12.0, apart) == Report {
    score: 7.0 / 8.0,
    neighbors: [
      Neighbor { id: ids[1], count: 1, distance: 2.0, density_ratio: 1.0 },
      Neighbor { id: ids[2], count: 1, distance: 1.0, density_ratio: 0.75 },
    ],
  }
}

test "a check has both neighbors that tie, and counts the smallest distance" {
  (smallest_distance, score, ratio) = each((0.0, 5.5, 10.0), (4.0, 1.75, 2.5))
  (detector, ids) = holding([0.0, 20.0, 21.0], 1, smallest_distance)
  expect detector.check(10.0, apart) == Report {
    score,
    neighbors: [
      Neighbor { id: ids[1], count: 1, distance: 10.0, density_ratio: ratio },
      Neighbor { id: ids[0], count: 1, distance: 10.0, density_ratio: 1.0 },
    ],
  }
}

test "a duplicate that would complete a pile scores 1" {
  (detector, ids) = holding([5.0, 5.0, 9.0], 2)
  expect detector.check(5.0, apart) == Report {
    score: 1.0,
    neighbors: [Neighbor { id: ids[0], count: 2, distance: 0.0, density_ratio: 1.0 }],
  }
}

test "a check narrows a pile's gap, and measures each distinct item once" {
  (smallest_distance, score) = each((0.0, 1.5), (1.0, 2.0))
  (detector, _) = holding([5.0, 5.0, 5.0, 15.0], 2, smallest_distance)
  var calls = List<(F64, F64)>()
  expect is_close(detector.check(7.0, (a, b) => recorded(a, b, edit calls)).score, score)
  expect calls == [(5.0, 7.0), (15.0, 7.0)]
}

test "a check of an empty detector gives 1, with no neighbors" {
  expect Detector<F64>.new(2).check(7.0, apart) == Report { score: 1.0, neighbors: [] }
}

// Between 3 and 10, this gives `bad`, or fails if that's none.
fn broken(a: F64, b: F64, bad: F64?) -> F64 {
  if (a, b) == (3.0, 10.0) { bad else fail NoRoute {} } else { apart(a, b) }
}

test "a check fails as an insertion does" {
  (detector, _) = holding([0.0, 1.0, 3.0], 2)
  bad = each(0.0 / 0.0, -1.0, F64.infinity())
  expect detector.check(10.0, (a, b) => broken(a, b, bad)) fails InvalidDistance { .. }
  expect detector.check(10.0, (a, b) => broken(a, b, none)) fails NoRoute {}
}

test "several tasks can check against one detector at the same time" {
  (detector, _) = holding([0.0, 1.0, 1.0, 3.0, 8.0], 2)
  readings = [1.0, 2.0, 2.0, 50.0]
  reports = tasks.map(readings, reading => detector.check(reading, (a, b) => {
    _ = tasks.yield_now()
    apart(a, b)
  }))

  expect reports == readings.map(reading => detector.check(reading, apart))
}

fn steady() -> Detector<F64> { holding(List.filled(100, 20.0), 10, 0.5).0 }

test "an offer is turned away at or above the level, however often it's made" {
  var detector = steady()
  for (reading, score) in List.filled(50, (70.0, 100.0)) + [(21.5, 3.0)] {
    expect detector.offer(reading, 3.0, apart) is :turned_away(item, found)
      and item == reading
      and found.score == score
  }

  expect detector.size() == 100
  expect_same(detector, steady())

  var calls = List<(F64, F64)>()
  :let_in(id, report) =
    detector.offer(21.0, 3.0, (a, b) => recorded(a, b, edit calls)) else panic("21 is let in")
  expect report.score == 2.0 and report == report_of(detector, id)
  expect id.number == 100 and detector.get(id) == 21.0
  expect calls == [(20.0, 21.0)] and detector.rescored() == [id]
}

test "the first item is let in at any level above 1" {
  var detector = Detector<F64>.new(2)
  alone = Report { score: 1.0, neighbors: [] }
  expect detector.offer(7.0, 1.0, apart) == :turned_away(7.0, alone)
  expect detector.offer(7.0, 1.5, apart) is :let_in(id, report)
    and id.number == 0
    and report == alone
}

test "an item that was let in stays when its score rises" {
  (start, ids) = holding([0.0, 1.0, 10.0], 1)
  var detector = start
  :let_in(id, _) = detector.offer(11.0, 2.0, apart) else panic("11 is let in")
  _ = detector.remove(ids[2], apart)
  expect detector.offer(-1.0, 2.0, apart) is :let_in(_, _) and detector.score(id) == 10.0
}

test "a level that's negative, infinite or NaN panics" {
  bad = each(-1.0, -5e-324, F64.infinity(), 0.0 / 0.0)
  sim.allow_panics(1)
  expect tasks.isolated(() => {
    var detector = Detector<F64>.new(2)
    _ = detector.offer(7.0, bad, apart)
  }) fails tasks.StopReport { reason: :panic, .. }
}

test "an offer fails as an insertion does, and leaves no trace" {
  (start, _) = holding([0.0, 1.0, 3.0], 2)
  var detector = copy start
  bad = each(0.0 / 0.0, -1.0, F64.infinity())
  expect detector.offer(10.0, 100.0, (a, b) => broken(a, b, bad)) fails InvalidDistance { .. }
  expect detector.offer(10.0, 100.0, (a, b) => broken(a, b, none)) fails NoRoute {}
  expect_same(detector, start)
}

test "a lasting fault hides itself if it's inserted, but not if it's offered" {
  var rng = random.new(1)
  (start, _) = holding(List.filled_by(500, _ => 20.0 + rng.float()), 20)
  var kept = copy start, screened = copy start
  faults = List.filled_by(100, _ => 70.0 + rng.float())
  ids = faults.map(fault => kept.insert(fault, apart))
  expect ids.all(id => report_of(kept, id).score < 3.0)
  for fault in faults {
    expect screened.offer(fault, 3.0, apart) is :turned_away(_, _)
  }
}

test "a lasting shift is turned away until it has been inserted plainly" {
  var detector = steady()
  for _ in 0..11 {
    expect detector.offer(70.0, 3.0, apart) is :turned_away(_, _)
  }

  for _ in 0..11 { _ = detector.insert(70.0, apart) }
  expect detector.offer(70.5, 3.0, apart) is :let_in(_, _)
}

test "an item that can't be copied can be checked, turned away and offered again" {
  var detector = Detector<Sample>.new(1)
  sample = Sample { reading: 7.0 }
  expect detector.check(sample, samples_apart).score == 1.0
  match take detector.offer(sample, 1.0, samples_apart) {
    :turned_away(again, _) => { _ = detector.offer(again, 2.0, samples_apart) }
    :let_in(_, _) => panic("a score at the level is turned away")
  }

  expect detector.size() == 1
  expect detector.check_list([Sample { reading: 8.0 }], 1, samples_apart).size == 1
}

fn placings(entries: [Checked]) -> List<(Int, F64)> {
  entries.map(entry => (entry.position, entry.report.score))
}

test "a list gives its oddest first, and a burst in it doesn't hide itself" {
  detector = steady()
  readings = [21.5] + List.filled(12, 70.0) + [20.5, 120.0]
  expect placings(detector.check_list(readings, 100, apart, min_score: 3.0))
    == [(14, 200.0)] + List.filled_by(12, i => (i + 1, 100.0)) + [(0, 3.0)]
  expect placings(detector.check_list(readings, 3, apart)) == [(14, 200.0), (1, 100.0), (2, 100.0)]
  expect detector.check_list(readings, 0, apart).is_empty()
  expect detector.check_list([], 100, apart).is_empty()
}

type Small = Int where 0 <= it < 12

test "a list's answer is that of checking each alone, and sorting them all" (
  held: List<Small>,
  newcomers: List<Small>,
  limit: Small,
) {
  (detector, _) = holding(held.map(x => F64(x)), 2)
  readings = newcomers.map(x => 1.5 * F64(x))
  min_score = each(0.0, 1.0, 1.5)
  var all = List<Checked>(), expected_calls = List<(F64, F64)>(), calls = List<(F64, F64)>()
  for position, reading in readings {
    report = detector.check(reading, (a, b) => recorded(a, b, edit expected_calls))
    all.push(Checked { position, report })
  }

  ranked = all.filter(one => one.report.score >= min_score).sorted_by(one => -one.report.score)
  found = detector.check_list(readings, limit, (a, b) => recorded(a, b, edit calls), min_score)
  expect found == ranked.first_items(limit) and calls == expected_calls
}

test "a list fails as a whole, whatever its limit" {
  (detector, _) = holding([0.0, 1.0, 3.0], 2)
  readings = [2.0, 10.0]
  limit = each(0, 2, Size.largest())
  bad = each(0.0 / 0.0, -1.0, F64.infinity())
  expect detector.check_list(readings, limit, (a, b) => broken(a, b, bad)) fails InvalidDistance {
    ..,
  }

  expect detector.check_list(readings, limit, (a, b) => broken(a, b, none)) fails NoRoute {}
}

test "a negative limit, or a lowest score that's negative, infinite or NaN, panics" {
  (limit, min_score) = each((-1, 0.0), (1, -1.0), (1, F64.infinity()), (1, 0.0 / 0.0))
  sim.allow_panics(1)
  expect tasks.isolated(() => {
    Detector<F64>.new(2).check_list([], limit, apart, min_score).size
  }) fails tasks.StopReport { reason: :panic, .. }
}
