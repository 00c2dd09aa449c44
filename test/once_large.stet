// Times a detector that has been cut down from 20,000 items to 100, against one that only ever had
// those 100. It fails if their scores differ, or if the first takes more than twice as long.
//
// This is a program, because it needs an optimized build and a real clock, which a test in tests/
// doesn't have. It's in test/ because that's where `stet test --scripts` looks for programs to run.

import lof { Detector, Id }
import random

const size = 20_000
const kept = 100
const k = 10

fn apart(a: F64, b: F64) -> F64 { (a - b).abs() }

type Cut = keeping_the_newest | oldest_stay | newest_stay | every_200th_stays

fn Cut.apply(self, edit detector: Detector<F64>, ids: [Id]) {
  if self == :keeping_the_newest { _ = detector.keep_newest(kept, apart) }
  for at, id in ids {
    stays = match self {
      :oldest_stay => at < kept
      :newest_stay | :keeping_the_newest => at >= size - kept
      :every_200th_stays => at % 200 == 0
    }

    if not stays { _ = detector.remove(id, apart) }
  }
}

type Work = checking | monitoring

fn Work.time(self, start: Detector<F64>, readings: [F64]) -> Duration {
  var detector = copy start
  began = Clock.monotonic()
  for reading in readings {
    match self {
      :checking => { _ = detector.check(reading, apart) }
      :monitoring => {
        _ = detector.offer(reading, 1000.0, apart)
        _ = detector.keep_newest(kept, apart)
      }
    }
  }

  Clock.monotonic() - began
}

// Returns a detector that has only had this one's items, and gives them the same scores.
fn twin_of(detector: Detector<F64>, ids: [Id]) -> Detector<F64> {
  var twin = Detector<F64>.new(k)
  for (id, twin_id) in ids.filter_map(id => (id, twin.insert(try detector.get(id), apart))) {
    (some(a), some(b)) = (detector.score(id), twin.score(twin_id)) else panic("both are there")
    if (a - b).abs() > 1e-12 * b { panic("the scores differ") }
  }

  if twin.size() != kept { panic("the wrong number of items stayed") }
  twin
}

fn main() -> u8 {
  var large = Detector<F64>.new(k), rng = random.new(1), status: u8 = 0
  ids = List.filled_by(size, _ => large.insert(rng.float(), apart))
  readings = List.filled_by(5000, _ => rng.float())
  for cut in Cut.all {
    var shrunk = copy large
    cut.apply(edit shrunk, ids)
    twin = twin_of(shrunk, ids)
    for work in Work.all {
      // Taking the best of several turns keeps a busy machine from deciding this.
      var taken = forever, usual = forever
      for _ in 0..7 {
        taken = min(taken, work.time(shrunk, readings))
        usual = min(usual, work.time(twin, readings))
      }

      Console.print("{cut.name}, {work.name}: {taken}, against {usual}")
      if taken > usual * 2 { status = 1 }
    }
  }

  status
}
