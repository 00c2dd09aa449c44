// What README.md warns a monitor of. The scores are the paper's, so these aren't faults to mend.

import lof { Detector }
import random
import ./helpers { apart, holding, is_close }

const k = 10
const smallest_distance = 0.5

// README.md's monitor uses 3.5. Its warnings also hold for a level that's on a sensor's step.
fn each_level() -> F64 { each(3.0, 3.5) }

fn twenties_then_seventies(seventies: Size) -> Detector<F64> {
  holding(List.filled(100 - seventies, 20.0) + List.filled(seventies, 70.0), k, smallest_distance).0
}

// Offers each reading and keeps the newest. Returns those that raised an alarm.
fn watch(edit detector: Detector<F64>, readings: [F64], level: F64, kept: Size) -> List<F64> {
  var alarms = List<F64>()
  for reading in readings {
    if detector.offer(reading, level, apart) is :turned_away(odd, _) { alarms.push(odd) }
    _ = detector.keep_newest(kept, apart)
  }

  alarms
}

test "a wild reading scores low beside exactly k readings of one kind" {
  expect is_close(twenties_then_seventies(10).check(200.0, apart).score, 2.6)
  expect is_close(twenties_then_seventies(11).check(200.0, apart).score, 260.0)
}

test "a fault that gets in beside exactly k readings takes over the monitor" {
  level = each_level()
  var detector = twenties_then_seventies(10)
  expect watch(edit detector, List.filled(1000, 200.0), level, kept: each(100, 1000)) == []
  expect is_close(detector.check(20.0, apart).score, 360.0)
}

test "with one reading fewer or one more, the same fault always raises an alarm" {
  level = each_level()
  var detector = twenties_then_seventies(each(9, 11))
  expect watch(edit detector, List.filled(1000, 200.0), level, kept: each(100, 1000)).size == 1000
}

test "a wild reading also scores low while just k readings of an old level are left" {
  level = each_level()
  var detector = holding(List.filled(989, 20.0) + List.filled(11, 70.0), k, smallest_distance).0
  for twenties in reverse 0..989 {
    expect watch(edit detector, [70.0], level, kept: 1000) == []
    expect (detector.check(-110.0, apart).score < level) == (twenties == k)
  }
}

// Four 20s and a 30, over and over.
fn two_kinds(count: Size) -> Detector<F64> {
  readings = List.filled_by(count, at => if at % 5 == 4 { 30.0 } else { 20.0 })
  holding(readings, k, smallest_distance).0
}

// Each is a 30 with a chance of one in five, and otherwise a 20.
fn normal_readings(seed: Int) -> List<F64> {
  var rng = random.new(seed)
  List.filled_by(100_000, _ => if rng.float() < 0.2 { 30.0 } else { 20.0 })
}

test "keeping the newest 1,000, a normal reading that's one in five never raises an alarm" {
  level = each_level()
  var detector = two_kinds(1000)
  expect watch(edit detector, normal_readings(each(1, 2, 3)), level, kept: 1000) == []
}

test "keeping the newest 100, that reading comes to be turned away for good" {
  level = each_level()
  var detector = two_kinds(100)
  alarms = watch(edit detector, normal_readings(each(1, 2, 3)), level, kept: 100)
  expect alarms.size > 16_000 and alarms.all(reading => reading == 30.0)
  expect watch(edit detector, List.filled(1000, 30.0), level, kept: 100).size == 1000

  for _ in 0..k + 1 { _ = detector.insert(30.0, apart) }
  expect watch(edit detector, [30.0], level, kept: 1000) == []
}

test "five times k of that reading is enough" {
  level = each_level()
  var detector = two_kinds(250)
  expect watch(edit detector, normal_readings(each(1, 2, 3)), level, kept: 250) == []
}

// Beside a pile, a reading that's two steps away scores 2, apart from rounding.
test "rounding decides a score that's at the level, but not one that's between two steps" {
  (pile, is_let_in) = each((42, false), (43, true))
  (start, _) = holding(List.filled(pile, 0.0), k, 0.1)
  for (level, expected) in [(1.5, false), (2.0, is_let_in), (2.5, true)] {
    var detector = copy start
    expect (detector.offer(0.2, level, apart) is :let_in(_, _)) == expected
  }
}
