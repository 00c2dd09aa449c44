// Checks that time and memory grow no faster than README.md says. A test counts CPU time in steps,
// so these limits mean the same on every machine.

import lof { Detector }
import random
import tasks { Limits }
import ./helpers { apart }

test "a window slides over a stuck reading without moving all of its duplicates" {
  left = tasks.isolated(limits: Limits { cpu: :total(1s) }, () => {
    var detector = Detector<F64>.new(10)
    ids = List.filled_by(50_000, _ => detector.insert(20.0, apart))
    for id in ids {
      _ = detector.remove(id, apart)
      _ = detector.insert(20.0, apart)
    }

    detector.size()
  })

  expect left == 50_000
}

type Order = oldest_first | newest_first | all_but_the_oldest | shuffled

test "no call on one duplicate slows down as its pile grows, whatever order they leave in" {
  order = each(Order.all)
  size = 60_000
  tasks.isolated(limits: Limits { cpu: :total(1s) }, () => {
    var detector = Detector<F64>.new(10), rng = random.new(1)
    beside = detector.insert(21.0, apart)
    var ids = List.filled_by(size, _ => detector.insert(20.0, apart))
    oldest = ids[0]
    match order {
      :oldest_first => {}
      :newest_first => ids.reverse()
      :all_but_the_oldest => { _ = ids.remove(0) }
      :shuffled => rng.shuffle(edit ids)
    }

    for id in ids {
      expect detector.get(id) == 20.0 and detector.score(id) is not none
      expect detector.explain(id) is not none and detector.explain(beside) is not none
      _ = detector.explain(oldest)
      expect detector.remove(id, apart) == 20.0
    }
  })
}

// Each item is on an axis of its own, as points in many dimensions nearly are.
data Spoke { axis: Int, length: F64 }

fn spokes_apart(a: Spoke, b: Spoke) -> F64 {
  if a.axis == b.axis { (a.length - b.length).abs() } else { a.length + b.length }
}

// Each new item is the nearest neighbor of all the others, until the next one comes.
fn converging(size: Int, k: Int) -> Detector<Spoke> {
  var detector = Detector<Spoke>.new(k)
  for axis in 0..size {
    _ = detector.insert(Spoke { axis, length: F64(size - axis + 10) }, spokes_apart)
  }

  detector
}

test "items that converge on a point are each added in linear time" {
  size = tasks.isolated(limits: Limits { cpu: :total(4s) }, () => converging(2000, 1).size())
  expect size == 2000
}

type Change = nearer_item | duplicate | farther_item | nearest_leaves

// None of these leaves a list short, so none has to measure more than once for each item.
test "an edit that reaches every item takes time in proportion to their neighbors" {
  k = each(1, 3)
  before = converging(2000, k)
  nearest = before.outliers(2000).map(outlier => outlier.id).max() else panic("there are items")
  for change in Change.all {
    size = tasks.isolated(limits: Limits { cpu: :total(8ms) }, () => {
      var detector = copy before
      match change {
        :nearer_item => {
          _ = detector.insert(Spoke { axis: -1, length: 1.0 }, spokes_apart)
        }
        :duplicate => {
          _ = detector.insert(Spoke { axis: 1999, length: 11.0 }, spokes_apart)
        }
        :farther_item => {
          _ = detector.insert(Spoke { axis: -1, length: 1e6 }, spokes_apart)
        }
        :nearest_leaves => { _ = detector.remove(nearest, spokes_apart) }
      }

      detector.size()
    })

    expect size == if change == :nearest_leaves { 1999 } else { 2001 }
  }
}

test "items that converge on a point take memory in proportion to their number" {
  size = tasks.isolated(limits: Limits { memory: 2 << 20 }, () => converging(1000, 2).size())
  expect size == 1000
}

// Each of these makes a different kind of list grow long and then shrink, at one site after
// another. Few links and items are ever there at once.

test "ties that have been broken don't keep their memory" {
  size = tasks.isolated(limits: Limits { memory: 2 << 20 }, () => {
    // Topics come in threes. The first of each ties with all older items, until the second comes.
    var detector = Detector<Int>.new(1)
    for item in 0..1500 {
      _ = detector.insert(item, (a, b) => if a / 3 == b / 3 { F64((a - b).abs()) } else { 9.0 })
    }

    detector.size()
  })

  expect size == 1500
}

test "ties that have left don't keep their memory" {
  size = tasks.isolated(limits: Limits { memory: 2 << 20 }, () => {
    var detector = Detector<Visitor>.new(1)
    for host in 0..150 {
      ids = List.filled_by(600, seat => detector.insert(Visitor { host, seat }, seats_apart))
      for id in ids[3..].reversed() { _ = detector.remove(id, seats_apart) }
    }

    detector.size()
  })

  expect size == 450
}

data Visitor { host: Int, seat: Int }

// A host has seat 0. Its visitors all tie as its neighbors, and it's the nearest to each of them.
fn seats_apart(a: Visitor, b: Visitor) -> F64 {
  if a.host != b.host { return F64(1000 * (1 + a.host + b.host) + a.seat + b.seat) }
  if min(a.seat, b.seat) == 0 { 1.0 } else { F64(1 + (a.seat - b.seat).abs()) }
}

test "piles that have left don't keep their memory" {
  size = tasks.isolated(limits: Limits { memory: 2 << 20 }, () => {
    var detector = Detector<F64>.new(1)
    for reading in 0..100 {
      ids = List.filled_by(2000, _ => detector.insert(F64(reading), apart))
      for id in ids[2..] { _ = detector.remove(id, apart) }
    }

    detector.size()
  })

  expect size == 200
}

test "a long list only keeps the reports that may be among its oddest" {
  var detector = Detector<F64>.new(20)
  for reading in 0..30 { _ = detector.insert(F64(reading), apart) }

  // Each is odder than the last.
  readings = List.filled_by(10_000, at => 100.0 + F64(at))
  top = tasks.isolated(limits: Limits { memory: 1 << 20 }, () => {
    detector.check_list(readings, 3, apart).map(entry => entry.position)
  })

  expect top == [9999, 9998, 9997]
}

test "screening beside a pile doesn't slow down as the pile grows" {
  var pile = Detector<F64>.new(10, each(0.0, 0.5))
  for _ in 0..60_000 { _ = pile.insert(20.0, apart) }
  size = tasks.isolated(limits: Limits { cpu: :total(50ms) }, () => {
    var detector = copy pile
    for _ in 0..1000 {
      for reading in [20.0, 70.0] {
        _ = detector.check(reading, apart)
        _ = detector.offer(reading, 3.0, apart)
      }
    }

    detector.size()
  })

  expect size == 61_000
}

// The limit is the one that each of these has as an insertion.
test "a check that reaches every item takes time in proportion to their neighbors" {
  detector = converging(2000, each(1, 3))
  for (axis, length) in [(-1, 1.0), (1999, 11.0), (-1, 1e6)] {
    report = tasks.isolated(limits: Limits { cpu: :total(8ms) }, () => {
      detector.check(Spoke { axis, length }, spokes_apart)
    })

    expect not report.neighbors.is_empty()
  }
}

// Each item has all of the others as neighbors, so working out their densities would be quadratic.
test "a check doesn't work out a density that its newcomer wouldn't change" {
  var detector = Detector<Int>.new(2)
  for item in 0..300 { _ = detector.insert(item, (_, _) => 1.0) }
  report = tasks.isolated(limits: Limits { cpu: :total(300us) }, () => {
    detector.check(300, (_, _) => 5.0)
  })

  expect report.score == 5.0 and report.neighbors.size == 300
}

test "a monitor that keeps its newest after each reading doesn't slow down as its pile grows" {
  left = tasks.isolated(limits: Limits { cpu: :total(1s) }, () => {
    var detector = Detector<F64>.new(10)
    for _ in 0..100_000 {
      _ = detector.insert(20.0, apart)
      _ = detector.keep_newest(50_000, apart)
    }

    detector.size()
  })

  expect left == 50_000
}

test "ids that were removed long ago cost no memory, and no time when the oldest are dropped" {
  start = tasks.isolated(limits: Limits { memory: 256 << 10 }, () => {
    var detector = Detector<F64>.new(1)
    _ = detector.insert(20.0, apart)
    for _ in 0..100_000 { _ = detector.remove(detector.insert(20.0, apart), apart) }
    _ = detector.insert(20.0, apart)
    detector
  })

  dropped = tasks.isolated(limits: Limits { cpu: :total(20us) }, () => {
    var detector = copy start
    detector.keep_newest(0, apart).map(gone => gone.id.number)
  })

  expect dropped == [0, 100_001]
}

test "keeping the newest measures no more than removing the oldest one by one" {
  var together = Detector<F64>.new(5), rng = random.new(1)
  drift = each(0.0, 0.01, 1.0)
  ids = List.filled_by(1000, at => together.insert(drift * F64(at) + rng.float(), apart))
  count = each(1, 25, 500, 1000)
  var singly = copy together, calls = 0, single_calls = 0
  _ = together.keep_newest(1000 - count, (a, b) => counted(a, b, edit calls))
  for id in ids[..count] {
    _ = singly.remove(id, (a, b) => counted(a, b, edit single_calls))
  }

  expect calls <= single_calls
}

fn counted(a: F64, b: F64, edit calls: Int) -> F64 {
  calls += 1
  apart(a, b)
}

// The readings rise steadily, so no list runs short until fewer than k others are left.
test "dropping a few items takes no time in proportion to those that stay" {
  var start = Detector<F64>.new(2)
  for reading in 0..3000 { _ = start.insert(F64(reading), apart) }
  left = tasks.isolated(limits: Limits { cpu: :total(10ms) }, () => {
    var detector = copy start
    while detector.size() > 4 {
      _ = detector.keep_newest(detector.size() - 2, (_, _) => panic("a list ran short"))
    }

    detector.size()
  })

  expect left == 4
}
