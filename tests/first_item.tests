// An empty detector has nothing else to measure a newcomer against, so it uses the newcomer itself.

import lof { Detector, InvalidDistance }
import ./fresh { is_close }

const nan = 0.0 / 0.0

fn apart(a: F64, b: F64) -> F64 { (a - b).abs() }

fn recorded(a: F64, b: F64, edit calls: List<(F64, F64)>) -> F64 {
  calls.push((a, b))
  apart(a, b)
}

data Unreadable {}

test "a bad first reading is refused, and doesn't block the good ones" {
  var detector = Detector<F64>.new(10)
  expect detector.insert(nan, apart) fails InvalidDistance { .. }
  expect detector.offer(nan, 3.0, apart) fails InvalidDistance { .. }
  expect detector.check(nan, apart) fails InvalidDistance { .. }
  expect detector.check_list([1.0, nan], 2, apart) fails InvalidDistance { .. }
  expect detector.insert(F64.infinity(), apart) fails InvalidDistance { .. }
  expect detector.size() == 0

  var calls = List<(F64, F64)>()
  first = detector.insert(20.0, (a, b) => recorded(a, b, edit calls))
  expect calls == [(20.0, 20.0)] and first.number == 0 and detector.score(first) == 1.0
  _ = detector.insert(21.0, (a, b) => recorded(a, b, edit calls))
  expect calls == [(20.0, 20.0), (20.0, 21.0)]

  _ = detector.keep_newest(0, apart)
  expect detector.offer(nan, 3.0, apart) fails InvalidDistance { .. }
}

test "noise in an item's distance to itself is ignored" {
  var detector = Detector<F64>.new(2)
  ids = [0.0, 1.0, 3.0, 10.0].map(reading => {
    detector.insert(reading, (a, b) => if a == b { -0.000001 } else { apart(a, b) })
  })

  expect detector.score(ids[3]) is some(score) and is_close(score, 44.0 / 15.0)
}

fn all_but_7(a: F64, b: F64) -> F64 {
  if a == 7.0 or b == 7.0 { fail Unreadable {} }
  apart(a, b)
}

test "the distance function's own failure keeps a first item out" {
  var detector = Detector<F64>.new(2)
  expect detector.insert(7.0, all_but_7) fails Unreadable {}
  expect detector.insert(8.0, all_but_7).number == 0
}
