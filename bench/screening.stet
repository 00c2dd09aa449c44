// Times a check and an offer against an insertion of the same newcomer, and compares their reports.

import lof { Detector }
import random
import ./shapes { Shape, k, size }
import ./timer { Timer }

const rounds = 300

type Point = [F64; 2]

// One that's out of range ties with every item.
type Newcomer = usual | duplicate | wild | out_of_range

fn Newcomer.point(self, shape: Shape, held: [Point], edit rng: random.Rng) -> Point {
  match self {
    :usual => {
      near: Point = shape.point(size, edit rng)
      [near[0] + 1e-4 * rng.float(), near[1]]
    }
    :duplicate => held[rng.below(held.size)]
    :wild => [1000.0 + rng.float(), 0.0]
    :out_of_range => [1e9, 0.0]
  }
}

// This is cheap, so that it doesn't hide the detector's own time.
fn apart(a: Point, b: Point) -> F64 { min((a[0] - b[0]).abs() + (a[1] - b[1]).abs(), 1e6) }

fn main() {
  // Newcomer.wild has to be far from every item, so this leaves out the shapes that move.
  for shape in [Shape.scattered, :lattice, :mostly_a_pile, :only_a_pile] {
    var detector = Detector<Point>.new(k), rng = random.new(1)
    held: List<Point> = List.filled_by(size, at => shape.point(at, edit rng))
    for point in held { _ = detector.insert(point, apart) }

    for kind in Newcomer.all {
      points = List.filled_by(rounds, _ => kind.point(shape, held, edit rng))
      var checks = Timer.new(), insertions = Timer.new(), offers = Timer.new()
      for point in points {
        report = checks.run(() => detector.check(point, apart))
        id = insertions.run(() => detector.insert(point, apart))
        outlier = detector.explain(id) else panic("the newcomer was inserted")
        if (outlier.score, outlier.neighbors) != (report.score, report.neighbors) {
          panic("a check differs from its insertion")
        }

        _ = detector.remove(id, apart)
      }

      for point in points {
        verdict = offers.run(() => detector.offer(point, F64.max_value(), apart))
        :let_in(id, _) = verdict else panic("no score reaches the level")
        _ = detector.remove(id, apart)
      }

      times = "check {checks.each_of(rounds)}, insert {insertions.each_of(rounds)}"
      Console.print("{shape.name}, {kind.name}: {times}, offer {offers.each_of(rounds)}")
    }
  }
}
