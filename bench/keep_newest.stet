// Times keep_newest against removing the same items by their ids, and compares what they leave.

import lof { Detector, Id }
import random

const size = 20_000
const k = 20

type Point = [F64; 2]

type Shape = scattered | lattice | drifting | mostly_a_pile | only_a_pile

fn Shape.point(self, at: Int, edit rng: random.Rng) -> Point {
  match self {
    :scattered => [rng.float(), rng.float()]
    :lattice => [F64(rng.below(150)), F64(rng.below(150))]
    :drifting => [F64(at) / 2000.0 + 0.1 * rng.float(), 0.0]
    :mostly_a_pile => [if rng.below(100) == 0 { rng.float() } else { 0.0 }, 0.0]
    :only_a_pile => [0.0, 0.0]
  }
}

// This is cheap, so that it doesn't hide the detector's own time.
fn apart(a: Point, b: Point) -> F64 { (a[0] - b[0]).abs() + (a[1] - b[1]).abs() }

fn time_each(items: Int, action: fn() fails lof.InvalidDistance) -> Text {
  start = Clock.monotonic()
  action()
  "{(F64((Clock.monotonic() - start).micros()) / F64(items)).to_fixed(2)} us"
}

fn main() {
  for shape in Shape.all {
    var full = Detector<Point>.new(k), rng = random.new(1)
    ids: List<Id> = List.filled_by(size, at => full.insert(shape.point(at, edit rng), apart))

    // How many items each call drops, and how many are dropped in all.
    for (step, total) in [(1, 5000), (2, 5000), (500, 5000), (18_000, 18_000)] {
      var by_id = copy full, by_age = copy full
      removing = time_each(total, () => {
        for id in ids[..total] { _ = by_id.remove(id, apart) }
      })

      keeping = time_each(total, () => {
        for _ in 0..total / step { _ = by_age.keep_newest(by_age.size() - step, apart) }
      })

      if by_age.outliers(size) != by_id.outliers(size) { panic("the two detectors differ") }
      Console.print("{shape.name}, {step} at a time: {keeping} an item, and {removing} by id")
    }
  }
}
