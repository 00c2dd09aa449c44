// Times a detector as it's filled, as a window slides over a stream, and as it's emptied.

import lof { Detector, Id }
import random
import ./shapes { Shape, k, size }
import ./timer { time_each }

type Point = [F64; 4]

fn apart(a: Point, b: Point) -> F64 {
  var sum = 0.0
  for i in 0..4 { sum += (a[i] - b[i]) * (a[i] - b[i]) }
  sum.sqrt()
}

fn main() {
  for shape in Shape.all {
    var detector = Detector<Point>.new(k), ids = List<Id>(), rng = random.new(1)
    fill = time_each(size, () => {
      for at in 0..size { ids.push(detector.insert(shape.point(at, edit rng), apart)) }
    })

    slide = time_each(size, () => {
      for at in 0..size {
        _ = detector.remove(ids[at], apart)
        ids.push(detector.insert(shape.point(size + at, edit rng), apart))
      }
    })

    var top = 0.0
    rank = time_each(100, () => {
      for _ in 0..100 { top = detector.outliers(10)[0].score }
    })

    empty = time_each(size, () => {
      for id in ids[size..] { _ = detector.remove(id, apart) }
    })

    Console.print("{shape.name}: fill {fill}, slide {slide}, empty {empty}, top ten {rank}")
    Console.print("  The highest score was {top.to_fixed(6)}.")
  }
}
