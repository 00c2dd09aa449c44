// An empty detector has nothing else to measure a newcomer against, so it uses the newcomer itself.

import lof { Checked, Detector, InvalidDistance, Report }
import ./helpers { NoRoute, apart, is_close, recorded }

const nan = 0.0 / 0.0

test "a bad first reading is refused, and doesn't block the good ones" {
  var detector = Detector<F64>.new(10)
  expect detector.insert(nan, apart) fails InvalidDistance { .. }
  expect detector.offer(nan, 3.0, apart) fails InvalidDistance { .. }
  expect detector.check(nan, apart) fails InvalidDistance { .. }
  expect detector.check_list([1.0, nan], 2, apart) fails InvalidDistance { .. }
  expect detector.insert(F64.infinity(), apart) fails InvalidDistance { .. }
  expect detector.size() == 0

  var calls = List<(F64, F64)>()
  first = detector.insert(20.0, (a, b) => recorded(a, b, edit calls))
  expect calls == [(20.0, 20.0)] and first.number == 0 and detector.score(first) == 1.0
  _ = detector.insert(21.0, (a, b) => recorded(a, b, edit calls))
  expect calls == [(20.0, 20.0), (20.0, 21.0)]

  _ = detector.keep_newest(0, apart)
  expect detector.offer(nan, 3.0, apart) fails InvalidDistance { .. }
}

test "noise in an item's distance to itself is ignored" {
  var detector = Detector<F64>.new(2)
  ids = [0.0, 1.0, 3.0, 10.0].map(reading => {
    detector.insert(reading, (a, b) => if a == b { -0.000001 } else { apart(a, b) })
  })

  expect is_close(detector.score(ids[3]), 44.0 / 15.0)
}

fn all_but_7(a: F64, b: F64) -> F64 {
  if a == 7.0 or b == 7.0 { fail NoRoute {} }
  apart(a, b)
}

test "the distance function's own failure keeps a first item out" {
  var detector = Detector<F64>.new(2)
  expect detector.insert(7.0, all_but_7) fails NoRoute {}
  expect detector.insert(8.0, all_but_7).number == 0
}

type Call = insert | offer | check | check_list

// Returns the newcomer's score.
fn Call.make(
  self,
  edit detector: Detector<F64>,
  distance: fn(F64, F64) -> F64 fails NoRoute,
) -> F64? {
  match self {
    :insert => {
      id = detector.insert(7.0, distance)
      detector.score(id)
    }
    :offer => if detector.offer(7.0, 3.0, distance) is :let_in(_, report) {
      report.score
    } else {
      none
    }
    :check => detector.check(7.0, distance).score
    :check_list => detector.check_list([7.0], 1, distance)[0].report.score
  }
}

type Past = new | removed_by_id | dropped

fn emptied(past: Past) -> (Detector<F64>, Int) {
  var detector = Detector<F64>.new(1)
  readings: List<F64> = if past == :new { [] } else { [1.0, 1.0, 2.0] }
  for id in readings.map(reading => detector.insert(reading, apart)) {
    if past == :removed_by_id { _ = detector.remove(id, apart) }
  }

  _ = detector.keep_newest(0, apart)
  (detector, readings.size)
}

// An answer of none stands for the function's own failure.
test "an empty detector takes a newcomer just if its distance to itself is finite" (drawn: F64?) {
  answer: F64? = each(drawn, nan, F64.infinity(), -F64.infinity(), -F64.max_value())
  (start, next_number) = emptied(each(Past.all))
  call = each(Call.all)
  var detector = start, calls = List<(F64, F64)>()
  score = call.make(edit detector, (a, b) => {
    calls.push((a, b))
    answer else fail NoRoute {}
  }) catch e {
    match e {
      InvalidDistance(refused) => { expect refused.distance.bits() == answer?.bits() }
      NoRoute(_) => { expect answer is none }
    }

    expect detector.size() == 0 and detector.rescored().is_empty()
    expect detector.insert(8.0, apart).number == next_number
    none
  }

  expect calls == [(7.0, 7.0)]
  expect score == if answer?.is_finite() == true { 1.0 } else { none }
}

test "an item that only fails against others gets in first, and comes out without being measured" {
  var detector = Detector<F64>.new(10)
  first = detector.insert(7.0, (a, b) => if a == b { 0.0 } else { all_but_7(a, b) })
  expect detector.insert(8.0, all_but_7) fails NoRoute {}
  if each(true, false) {
    expect detector.remove(first, all_but_7) == 7.0
  } else {
    expect detector.keep_newest(0, all_but_7).map(gone => gone.id) == [first]
  }

  expect detector.insert(8.0, all_but_7).number == 1
}

test "an empty detector measures each item of a list against itself" {
  var calls = List<(F64, F64)>()
  top = Detector<F64>.new(2).check_list([4.0, 9.0, 4.0], 2, (a, b) => recorded(a, b, edit calls))
  expect calls == [(4.0, 4.0), (9.0, 9.0), (4.0, 4.0)]
  alone = Report { score: 1.0, neighbors: [] }
  expect top == [Checked { position: 0, report: alone }, Checked { position: 1, report: alone }]
}
