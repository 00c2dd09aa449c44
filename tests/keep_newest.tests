// Examples of keeping only the newest items.

import lof { Detector, Dropped, Id, InvalidDistance }
import sim
import tasks
import ./helpers { NoRoute, Sample, apart, insert_all, is_close, recorded, samples_apart, scores }

test "an old item no longer makes a new one look ordinary" {
  var detector = Detector<F64>.new(2)
  ids = insert_all(edit detector, [11.0, 0.0, 1.0, 3.0, 10.0])
  expect is_close(detector.score(ids[4]), 2.0)
  expect detector.keep_newest(4, apart) == [Dropped { id: ids[0], item: 11.0 }]
  expect is_close(detector.score(ids[4]), 44.0 / 15.0)
  expect detector.get(ids[0]) is none and detector.score(ids[0]) is none
}

test "several items are dropped oldest first" {
  var detector = Detector<F64>.new(2)
  ids = insert_all(edit detector, [90.0, 80.0, 0.0, 10.0, 11.0, 30.0, 12.0])
  expect detector.keep_newest(5, apart)
    == [Dropped { id: ids[0], item: 90.0 }, Dropped { id: ids[1], item: 80.0 }]
  expect is_close(detector.score(ids[6]), 7.0 / 8.0)
    and is_close(detector.score(ids[2]), 49.0 / 8.0)
}

test "each duplicate has its own age" {
  var detector = Detector<F64>.new(2)
  ids = insert_all(edit detector, [5.0, 9.0, 5.0, 5.0, 5.0, 15.0])
  expect detector.keep_newest(4, apart)
    == [Dropped { id: ids[0], item: 5.0 }, Dropped { id: ids[1], item: 9.0 }]
  expect is_close(detector.score(ids[5]), 1.5)
  expect detector.explain(ids[5])?.neighbors.map(near => (near.id, near.count)) == [(ids[2], 3)]

  expect detector.keep_newest(3, apart) == [Dropped { id: ids[2], item: 5.0 }]
  expect is_close(detector.score(ids[5]), 1.0)
}

test "items that were removed by id don't count" {
  var detector = Detector<F64>.new(2)
  var ids = insert_all(edit detector, [1.0, 2.0, 3.0, 4.0, 5.0, 6.0])
  expect detector.remove(ids[1], apart) == 2.0 and detector.remove(ids[4], apart) == 5.0
  ids.push(detector.insert(7.0, apart))
  expect detector.keep_newest(4, apart) == [Dropped { id: ids[0], item: 1.0 }]
  expect ids.filter_map(id => detector.get(id)) == [3.0, 4.0, 6.0, 7.0] and detector.size() == 4
}

test "the oldest items are dropped, though one between them was removed by id" {
  var detector = Detector<F64>.new(1)
  ids = insert_all(edit detector, [7.0, 0.0, 1.0, 3.0, 15.0])
  expect detector.remove(ids[1], apart) == 0.0
  expect detector.keep_newest(2, apart)
    == [Dropped { id: ids[0], item: 7.0 }, Dropped { id: ids[2], item: 1.0 }]
  expect detector.score(ids[3]) == 1.0 and detector.score(ids[4]) == 1.0
}

test "keeping as many as there are does nothing, and keeping 0 empties the detector" {
  var detector = Detector<F64>.new(2)
  readings = [0.0, 1.0, 3.0]
  ids = insert_all(edit detector, readings)
  for count in [3, 100, Size.largest()] {
    expect detector.keep_newest(count, (_, _) => panic("nothing is measured")).is_empty()
    expect detector.size() == 3 and detector.rescored() == ids
  }

  expect detector.keep_newest(0, apart)
    == List.filled_by(3, at => Dropped { id: ids[at], item: readings[at] })
  expect detector.size() == 0 and detector.rescored().is_empty()
  expect detector.keep_newest(0, apart).is_empty()

  id = detector.insert(7.0, apart)
  expect id.number == 3 and detector.score(id) == 1.0
}

test "a number to keep panics if it's negative, or above the largest Size" {
  readings = each([], [0.0, 1.0, 3.0])
  count = each(-1, Int.min_value(), Size.largest() + 1, Int.max_value())
  sim.allow_panics(1)
  expect tasks.isolated(() => {
    var detector = Detector<F64>.new(2)
    _ = insert_all(edit detector, readings)
    detector.keep_newest(count, apart).size
  }) fails tasks.StopReport { reason: :panic, .. }
}

test "what was normal long ago is turned away, and the detector may grow again" {
  var detector = Detector<F64>.new(10, smallest_distance: 0.5)
  ids = insert_all(edit detector, List.filled(100, 20.0) + List.filled(100, 70.0))
  expect detector.check(20.0, apart).score == 1.0
  expect detector.keep_newest(100, apart) == ids[..100].map(id => Dropped { id, item: 20.0 })
  expect detector.offer(20.0, 3.0, apart) is :turned_away(_, report) and report.score == 100.0
  expect detector.offer(70.0, 3.0, apart) is :let_in(id, _) and id.number == 200
  expect detector.size() == 101
}

test "an item that was let in is as old as its offer" {
  var detector = Detector<F64>.new(2)
  first = detector.insert(1.0, apart)
  :let_in(second, _) = detector.offer(2.0, 3.0, apart) else panic("2 is let in")
  expect detector.offer(9.0, 0.0, apart) is :turned_away(_, _)
  _ = detector.insert(3.0, apart)
  expect detector.keep_newest(1, apart).map(dropped => dropped.id) == [first, second]
}

// Removed one by one, the pile and the first few others would go before anything was measured.
test "a call drops nothing, whichever of its distances fails" {
  var start = Detector<F64>.new(2)
  _ = insert_all(edit start, List.filled(4, -50.0) + List.filled_by(20, at => F64(at * 7 % 20)))
  var finished = copy start, needed = 0
  expected = finished.keep_newest(5, (a, b) => {
    needed += 1
    apart(a, b)
  })

  expect needed > 4
  for failing in 1..=needed {
    var detector = copy start, calls = 0
    for bad in [-1.0, F64.infinity(), 0.0 / 0.0] {
      calls = 0
      expect detector.keep_newest(5, (a, b) => {
        calls += 1
        if calls == failing { bad } else { apart(a, b) }
      }) fails InvalidDistance { .. }
    }

    calls = 0
    expect detector.keep_newest(5, (a, b) => {
      calls += 1
      if calls == failing { fail NoRoute {} }
      apart(a, b)
    }) fails NoRoute {}

    expect detector.outliers(24) == start.outliers(24) and detector.rescored() == start.rescored()
    expect detector.keep_newest(5, apart) == expected
  }
}

test "items that can't be copied are given back" {
  var detector = Detector<Sample>.new(1)
  for reading in [7.0, 8.0, 7.0, 9.0] { _ = detector.insert(Sample { reading }, samples_apart) }
  expect detector.keep_newest(1, samples_apart).map(gone => gone.item.reading) == [7.0, 8.0, 7.0]
}

// A reading that's kept in a file, which has the number of its id.
data Filed { file: Int, reading: F64 }
data NoFile { file: Int }

fn files_apart(a: Filed, b: Filed, deleted: Int) -> F64 {
  if min(a.file, b.file) < deleted { fail NoFile { file: min(a.file, b.file) } }
  apart(a.reading, b.reading)
}

fn file_all(edit detector: Detector<Filed>, readings: [F64]) -> List<Id> {
  List.filled_by(readings.size, file => {
    detector.insert(Filed { file, reading: readings[file] }, (a, b) => files_apart(a, b, 0))
  })
}

test "an item's file may be deleted before it's dropped, though it has a duplicate that stays" {
  var detector = Detector<Filed>.new(1)
  ids = file_all(edit detector, [0.0, 1.0, 2.0, 0.0, 9.0])
  dropped = detector.keep_newest(2, (a, b) => files_apart(a, b, 3))
  expect dropped.map(gone => gone.id) == ids[..3]
  expect dropped.map(gone => gone.item.reading) == [0.0, 1.0, 2.0]
  expect detector.score(ids[3]) == 1.0 and detector.score(ids[4]) == 1.0
  expect detector.explain(ids[4])?.neighbors.map(near => (near.id, near.distance))
    == [(ids[3], 9.0)]
}

test "the items that stay get their scores without the files of those that go" {
  var detector = Detector<Filed>.new(2)
  ids = file_all(edit detector, [14.0, 4.0, 1.0, 10.0, 1.0, 6.0, 12.0])
  dropped = detector.keep_newest(3, (a, b) => files_apart(a, b, 4))
  expect dropped.map(gone => gone.item.reading) == [14.0, 4.0, 1.0, 10.0]
  for at, expected in [39.0 / 44.0, 22.0 / 17.0, 39.0 / 44.0] {
    expect is_close(detector.score(ids[4 + at]), expected)
  }
}

fn no_route(_a: F64, _b: F64) -> F64 { fail NoRoute {} }

test "a removal fails alike by id and by age, and can be made once the function works" {
  var detector = Detector<F64>.new(1)
  ids = insert_all(edit detector, [7.0, 0.0, 1.0, 3.0, 15.0, 16.0])

  // This uses up the spare in 15's list, so removing 7 has to measure.
  _ = detector.remove(ids[5], apart)
  expect detector.remove(ids[0], no_route) fails NoRoute {}
  expect detector.keep_newest(4, no_route) fails NoRoute {}
  expect scores(detector, ids) == [2.0, 1.0, 1.0, 2.0, 2.0]
  expect detector.rescored() == [ids[4]]

  expect detector.keep_newest(4, apart) == [Dropped { id: ids[0], item: 7.0 }]
  expect scores(detector, ids) == [1.0, 1.0, 2.0, 6.0]
  expect detector.rescored() == [ids[4]]
  expect detector.remove(ids[0], no_route) is none and detector.rescored() == [ids[4]]
}

test "a duplicate that stays is measured by its own age, and not that of one that goes" {
  var detector = Detector<F64>.new(1), calls = List<(F64, F64)>()
  ids = insert_all(edit detector, [0.0, 1.0, 2.0, 9.0, 0.0])
  _ = detector.keep_newest(2, (a, b) => recorded(a, b, edit calls))
  expect not calls.is_empty() and calls.all(pair => pair == (9.0, 0.0))
  expect scores(detector, ids) == [1.0, 1.0]
}
