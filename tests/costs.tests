// Checks that time and memory grow no faster than README.md says. A test counts CPU time in steps,
// so these limits mean the same on every machine.

import lof { Detector }
import tasks { Limits }

fn apart(a: F64, b: F64) -> F64 { (a - b).abs() }

test "a window slides over a stuck reading without moving all of its duplicates" {
  left = tasks.isolated(limits: Limits { cpu: :total(1s) }, () => {
    var detector = Detector<F64>.new(10)
    ids = List.filled_by(50_000, _ => detector.insert(20.0, apart))
    for id in ids {
      _ = detector.remove(id, apart)
      _ = detector.insert(20.0, apart)
    }

    detector.size()
  })

  expect left == 50_000
}
