// Times a detector as it's filled, as a window slides over a stream, and as it's emptied.

import lof { Detector, Id }
import random

const size = 20_000
const k = 20

type Point = [F64; 4]

// Each kind of data stresses a different part: the repair, ties, duplicates, and the choice of a
// new item's neighbors.
type Shape = scattered | lattice | stuck | drifting

fn Shape.point(self, at: Int, edit rng: random.Rng) -> Point {
  match self {
    :scattered => [rng.float(), rng.float(), rng.float(), rng.float()]
    :lattice => [F64(rng.below(12)), F64(rng.below(12)), F64(rng.below(12)), F64(rng.below(12))]
    :stuck => [if rng.below(100) == 0 { rng.float() } else { 0.0 }, 0.0, 0.0, 0.0]
    :drifting => [F64(at) + rng.float(), rng.float(), 0.0, 0.0]
  }
}

fn apart(a: Point, b: Point) -> F64 {
  var sum = 0.0
  for i in 0..4 { sum += (a[i] - b[i]) * (a[i] - b[i]) }
  sum.sqrt()
}

fn time_each(calls: Int, action: fn(Int) fails lof.InvalidDistance) -> Text {
  start = Clock.monotonic()
  for at in 0..calls { action(at) }
  "{(Clock.monotonic() - start).micros() / calls} us"
}

fn main() {
  for shape in Shape.all {
    var detector = Detector<Point>.new(k), ids = List<Id>(), rng = random.new(1)
    fill = time_each(size, at => ids.push(detector.insert(shape.point(at, edit rng), apart)))
    slide = time_each(size, at => {
      _ = detector.remove(ids[at], apart)
      ids.push(detector.insert(shape.point(size + at, edit rng), apart))
    })

    var top = 0.0
    rank = time_each(100, _ => { top = detector.outliers(10)[0].score })
    empty = time_each(size, at => { _ = detector.remove(ids[size + at], apart) })
    Console.print("{shape.name}: fill {fill}, slide {slide}, empty {empty}, top ten {rank}")
    Console.print("  The highest score was {top.to_fixed(6)}.")
  }
}
