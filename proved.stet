// This file is only here for its proofs. A function that takes a closure is proved for the closures
// that the package passes it, so these pass one that may give any number, or fail, for any pair.

import ./lof { Checked, Detector, Distance, Dropped, Id, NeighborCount, Report, Score, Verdict }

pub data Unmeasured {}

fn look_up(a: Int, b: Int, distances: Map<(Int, Int), F64>) -> F64 {
  distances.get((a, b)) else fail Unmeasured {}
}

pub fn insert(edit detector: Detector<Int>, item: Int, distances: Map<(Int, Int), F64>) -> Id {
  detector.insert(item, (a, b) => look_up(a, b, distances))
}

pub fn remove(edit detector: Detector<Int>, id: Id, distances: Map<(Int, Int), F64>) -> Int? {
  detector.remove(id, (a, b) => look_up(a, b, distances))
}

pub fn keep_newest(
  edit detector: Detector<Int>,
  count: Size,
  distances: Map<(Int, Int), F64>,
) -> List<Dropped<Int>> {
  detector.keep_newest(count, (a, b) => look_up(a, b, distances))
}

// Screening an item tells exactly what inserting it then gives.
pub fn check_then_insert(
  edit detector: Detector<Int>,
  item: Int,
  distances: Map<(Int, Int), F64>,
) -> (Report, Id) {
  claim if succeeds { detector.has_report(result.1, result.0) }

  with_one_function(edit detector, item, (a, b) => look_up(a, b, distances))
}

fn with_one_function<E>(
  edit detector: Detector<Int>,
  item: Int,
  distance: fn(Int, Int) -> F64 fails E,
) -> (Report, Id) fails lof.InvalidDistance | E {
  claim if succeeds { detector.has_report(result.1, result.0) }

  report = detector.check(item, distance)
  (report, detector.insert(item, distance))
}

pub fn check_list(
  detector: Detector<Int>,
  items: [Int],
  limit: Size,
  min_score: Score,
  distances: Map<(Int, Int), F64>,
) -> List<Checked> {
  detector.check_list(items, limit, (a, b) => look_up(a, b, distances), min_score)
}

pub fn offer(
  edit detector: Detector<Int>,
  item: Int,
  level: Score,
  distances: Map<(Int, Int), F64>,
) -> Verdict<Int> {
  detector.offer(item, level, (a, b) => look_up(a, b, distances))
}

pub type Edit = insert(Int) | remove(Id) | offer(Int, Score) | keep_newest(Size)

// A claim can't fail, so here a missing distance is one that's refused.
fn given(a: Int, b: Int, distances: Map<(Int, Int), F64>) -> F64 { distances.get((a, b)) else -1.0 }

// Every detector's scores are fresh for the distances that it has recorded, as Detector.score
// claims. This adds that those are the function's distances after any series of edits, some of
// which may fail.
pub fn after_edits(
  k: NeighborCount,
  smallest_distance: Distance,
  edits: [Edit],
  distances: Map<(Int, Int), F64>,
) -> Detector<Int> {
  claim if lof.is_lawful((a: Int, b: Int) => given(a, b, distances)) {
    result.is_measured_by((a, b) => given(a, b, distances))
  }

  var detector = Detector<Int>.new(k, smallest_distance)
  apply_all(edit detector, edits, (a, b) => given(a, b, distances))
  detector
}

fn apply_all(edit detector: Detector<Int>, edits: [Edit], distance: fn(Int, Int) -> F64) {
  spec is_sound = lof.is_lawful(distance) and (old detector).is_measured_by(distance)

  claim if is_sound { detector.is_measured_by(distance) }

  for step in edits {
    // Each kind of edit claims to keep this, whether it succeeds or fails.
    invariant if is_sound { detector.is_measured_by(distance) }

    match step {
      :insert(item) => {
        _ = detector.insert(item, distance) catch _ {}
      }
      :remove(id) => {
        _ = detector.remove(id, distance) catch _ {}
      }
      :offer(item, level) => {
        _ = detector.offer(item, level, distance) catch _ {}
      }
      :keep_newest(count) => {
        _ = detector.keep_newest(count, distance) catch _ {}
      }
    }
  }
}

// A distance that comes from outside the program, as from a file or a service. Nothing is known
// about its answers, and it may give different ones for the same pair. An importer's release has to
// prove the package's preconditions for such a function, so these show that it can.
pub port Ruler {
  between(a: Int, b: Int) -> F64 fails Unmeasured
}

pub fn insert_by_ruler(edit detector: Detector<Int>, item: Int) -> Id {
  detector.insert(item, (a, b) => Ruler.between(a, b))
}

pub fn remove_by_ruler(edit detector: Detector<Int>, id: Id) -> Int? {
  detector.remove(id, (a, b) => Ruler.between(a, b))
}

pub fn keep_newest_by_ruler(edit detector: Detector<Int>, count: Size) -> List<Dropped<Int>> {
  detector.keep_newest(count, (a, b) => Ruler.between(a, b))
}

pub fn offer_by_ruler(edit detector: Detector<Int>, item: Int, level: Score) -> Verdict<Int> {
  detector.offer(item, level, (a, b) => Ruler.between(a, b))
}

pub fn check_list_by_ruler(detector: Detector<Int>, items: [Int], limit: Size) -> List<Checked> {
  detector.check_list(items, limit, (a, b) => Ruler.between(a, b))
}
