// Times a check and an offer against an insertion of the same newcomer, and compares their reports.

import lof { Detector }
import random

const size = 20_000
const k = 20
const rounds = 300

type Point = [F64; 2]

type Shape = scattered | lattice | mostly_a_pile | only_a_pile

fn Shape.point(self, edit rng: random.Rng) -> Point {
  match self {
    :scattered => [rng.float(), rng.float()]
    :lattice => [F64(rng.below(150)), F64(rng.below(150))]
    :mostly_a_pile => [if rng.below(100) == 0 { rng.float() } else { 0.0 }, 0.0]
    :only_a_pile => [0.0, 0.0]
  }
}

// One that's out of range ties with every item.
type Newcomer = usual | duplicate | wild | out_of_range

fn Newcomer.point(self, shape: Shape, held: [Point], edit rng: random.Rng) -> Point {
  match self {
    :usual => [shape.point(edit rng)[0] + 1e-4 * rng.float(), shape.point(edit rng)[1]]
    :duplicate => held[rng.below(held.size)]
    :wild => [1000.0 + rng.float(), 0.0]
    :out_of_range => [1e9, 0.0]
  }
}

// This is cheap, so that it doesn't hide the detector's own time.
fn apart(a: Point, b: Point) -> F64 { min((a[0] - b[0]).abs() + (a[1] - b[1]).abs(), 1e6) }

fn timed<R: Owned>(edit total: Duration, action: fn() -> R fails lof.InvalidDistance) -> R {
  start = Clock.monotonic()
  answer = action()
  total += Clock.monotonic() - start
  answer
}

fn each_call(total: Duration) -> Text { "{(F64(total.micros()) / F64(rounds)).to_fixed(1)} us" }

fn main() {
  for shape in Shape.all {
    var detector = Detector<Point>.new(k), rng = random.new(1)
    held = List.filled_by(size, _ => shape.point(edit rng))
    for point in held { _ = detector.insert(point, apart) }

    for kind in Newcomer.all {
      points = List.filled_by(rounds, _ => kind.point(shape, held, edit rng))
      var checks = 0s, insertions = 0s, offers = 0s
      for point in points {
        report = timed(edit checks, () => detector.check(point, apart))
        id = timed(edit insertions, () => detector.insert(point, apart))
        outlier = detector.explain(id) else panic("the newcomer was inserted")
        if (outlier.score, outlier.neighbors) != (report.score, report.neighbors) {
          panic("a check differs from its insertion")
        }

        _ = detector.remove(id, apart)
      }

      for point in points {
        verdict = timed(edit offers, () => detector.offer(point, F64.max_value(), apart))
        :let_in(id, _) = verdict else panic("no score reaches the level")
        _ = detector.remove(id, apart)
      }

      times = "check {each_call(checks)}, insert {each_call(insertions)}, offer {each_call(offers)}"
      Console.print("{shape.name}, {kind.name}: {times}")
    }
  }
}
