// Compares the work that each call does in a detector that has shrunk with what it does in one that
// was never larger. A test counts CPU time in steps, so this is the same on every machine.

import lof { Detector, Id }
import random
import sim
import tasks { Limits }
import ./helpers { apart }

const most = 2000
const kept = 12

type Shape = scattered | rising | half_a_pile

fn Shape.reading(self, at: Int, edit rng: random.Rng) -> F64 {
  match self {
    :scattered => rng.float()
    :rising => F64(at) / F64(most)
    :half_a_pile => if rng.below(2) == 0 { 0.5 } else { rng.float() }
  }
}

type Cut = at_once | bit_by_bit | newest_leave | any_leave | emptied_and_refilled

// Returns the items that are left, oldest first.
fn Cut.apply(self, edit detector: Detector<F64>, edit rng: random.Rng) -> List<F64> {
  var ids = ids_in(detector)
  match self {
    :at_once => { _ = detector.keep_newest(kept, apart) }
    :bit_by_bit => {
      for count in reverse kept..most {
        if count % 3 == 0 { _ = detector.keep_newest(count, apart) }
      }
    }
    :newest_leave | :any_leave => {
      if self == :any_leave { rng.shuffle(edit ids) }
      for id in ids[kept..] { _ = detector.remove(id, apart) }
    }
    :emptied_and_refilled => {
      for gone in detector.keep_newest(0, apart)[..kept] { _ = detector.insert(gone.item, apart) }
    }
  }

  ids_in(detector).filter_map(id => detector.get(id))
}

// Oldest first.
fn ids_in(detector: Detector<F64>) -> List<Id> {
  detector.outliers(detector.size()).map(outlier => outlier.id).sorted()
}

type Call = check | check_list | turned_away | monitor | insert_and_remove | drop_several | read

fn Call.make(self, edit detector: Detector<F64>, reading: F64) {
  match self {
    :check => { _ = detector.check(reading, apart) }
    :check_list => { _ = detector.check_list([reading], 1, apart) }
    :turned_away => { _ = detector.offer(reading, 0.0, apart) }
    :monitor => {
      _ = detector.offer(reading, F64.max_value(), apart)
      _ = detector.keep_newest(kept, apart)
    }
    :insert_and_remove => { _ = detector.remove(detector.insert(reading, apart), apart) }
    :drop_several => {
      _ = detector.insert(reading, apart)
      if detector.size() == kept + 4 { _ = detector.keep_newest(kept, apart) }
    }
    :read => {
      _ = detector.rescored()
      for id in ids_in(detector) { _ = detector.duplicates_of(id) }
    }
  }
}

// The least limit on CPU time, in microseconds, that lets a copy of the detector make these calls.
fn time_with_copy(start: Detector<F64>, call: Call, readings: [F64]) -> Int {
  var too_little = 0, enough = 1 << 16
  while enough - too_little > 1 {
    middle = (too_little + enough) / 2
    size = tasks.isolated(limits: Limits { cpu: :total(1us * middle) }, () => {
      var detector = copy start
      for reading in readings { call.make(edit detector, reading) }
      detector.size()
    }) catch tasks.StopReport { reason: :cpu, .. } {
      -1
    }

    if size < 0 { too_little = middle } else { enough = middle }
  }

  enough
}

test "no call takes over twice as long in a detector that was once large" {
  // Each limit that's too low counts as a panic. A real one isn't caught, so it still fails the
  // test.
  sim.allow_panics(1000)
  k = each(1, 3)
  shape = each(Shape.all)
  var shrunk = Detector<F64>.new(k), twin = Detector<F64>.new(k), rng = random.new(k)
  for at in 0..most { _ = shrunk.insert(shape.reading(at, edit rng), apart) }
  left = each(Cut.all).apply(edit shrunk, edit rng)
  expect left.size == kept
  for reading in left { _ = twin.insert(reading, apart) }

  readings = left + List.filled_by(30, _ => rng.float())
  copying = (time_with_copy(shrunk, :read, []), time_with_copy(twin, :read, []))
  too_slow = Call.all.filter_map(call => {
    taken = time_with_copy(shrunk, call, readings) - copying.0
    usual = time_with_copy(twin, call, readings) - copying.1
    if 0 < taken <= 2 * usual { none } else { (call, taken, usual) }
  })

  expect too_slow == []
}
