// Times keep_newest against removing the same items by their ids, and compares what they leave.

import lof { Detector, Id }
import random
import ./shapes { Shape, k, size }
import ./timer { time_each }

type Point = [F64; 2]

// This is cheap, so that it doesn't hide the detector's own time.
fn apart(a: Point, b: Point) -> F64 { (a[0] - b[0]).abs() + (a[1] - b[1]).abs() }

fn main() {
  for shape in Shape.all {
    var full = Detector<Point>.new(k), rng = random.new(1)
    ids: List<Id> = List.filled_by(size, at => full.insert(shape.point(at, edit rng), apart))

    // How many items each call drops, and how many are dropped in all.
    for (step, total) in [(1, 5000), (2, 5000), (500, 5000), (18_000, 18_000)] {
      var by_id = copy full, by_age = copy full
      removing = time_each(total, () => {
        for id in ids[..total] { _ = by_id.remove(id, apart) }
      })

      keeping = time_each(total, () => {
        for _ in 0..total / step { _ = by_age.keep_newest(by_age.size() - step, apart) }
      })

      if by_age.outliers(size) != by_id.outliers(size) { panic("the two detectors differ") }
      Console.print("{shape.name}, {step} at a time: {keeping} an item, and {removing} by id")
    }
  }
}
