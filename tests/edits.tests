// Runs series of edits. Most go through a Trial, which compares the detector with a fresh
// calculation after each one.

import lof { Detector, Id }
import random
import ./fresh
import ./helpers { is_close }
import ./trial { Item, Measure, Point, Trial, is_report_of }

// The grid is small, so that ties and duplicates are common.
type Coordinate = Int where 0 <= it < 5
type SmallK = Int where 1 <= it <= 4
type Halves = Int where 1 <= it <= 12

type Step =
  | insert(Coordinate, Coordinate)
  | insert_twice(Coordinate, Coordinate)
  | remove(u8)
  | keep_newest(u8)

test "any series of edits matches a fresh calculation" (
  k: SmallK,
  measure: Measure,
  halves: Halves,
  steps: List<Step>,
) {
  var trial = Trial.new(k, measure, each(0.0, F64(halves) / 2.0))
  for step in steps.first_items(40) {
    match step {
      :insert(x, y) => trial.insert(Point { x, y })
      :insert_twice(x, y) => {
        trial.insert(Point { x, y })
        trial.check()
        trial.insert(Point { x, y })
      }
      :remove(pick) => trial.remove(pick)
      :keep_newest(pick) => {
        if not trial.keep_newest(Int(pick) % (trial.ids.size + 2)) { continue }
      }
    }

    trial.check()
  }
}

// Generated series are short, so they seldom wear a list down until it has to be refilled.
test "a detector that grows, turns over and empties matches a fresh calculation" {
  var trial = Trial.new(each(1, 2, 5), each(Measure.all), each(0.0, 2.5))
  width = each(3, 8, 1000)
  var rng = random.new(7)
  for insert_percent in [90, 50, 10, 70, 0] { trial.run(50, insert_percent, width, edit rng) }
  expect trial.ids.is_empty()
}

// A list holds 2k links, so it takes well over that many sites to cut one short and wear it down.
test "a detector with a usual k matches a fresh calculation, through piles and refills" {
  k = each(10, 20)
  var trial = Trial.new(k, each(Measure.all), each(0.0, 2.5)), rng = random.new(k)
  width = each(9, 1000)
  trial.run(3 * k + 10, 100, width, edit rng)
  for _ in 0..=k {
    trial.insert(Point { x: 4, y: 4 })
    trial.check()
  }

  trial.run(2 * k, 50, width, edit rng)
  trial.run(trial.ids.size, 0, width, edit rng)
  expect trial.ids.is_empty()

  // Nine columns are too few sites for a list to leave any out.
  expect trial.refills > 0 or (trial.measure == :by_column and width == 9)
}

// Some items leave by id between the calls, so there are gaps among the oldest.
test "a detector that keeps its newest now and then matches a fresh calculation" {
  k = each(1, 2, 5, 10)
  var trial = Trial.new(k, each(Measure.all), each(0.0, 2.5)), rng = random.new(k)
  width = each(4, 1000)
  var has_measured = false
  for drop in [1, 2, 3 * k + 12, 1, k, 2 * k + 7, 4 * k + 20] {
    while trial.ids.size < 4 * k + 20 {
      trial.insert(Point { x: rng.below(width), y: rng.below(width) })
      if rng.below(4) == 0 { trial.remove(rng.below(1000)) }
    }

    trial.note_scores()
    trial.refills = 0
    expect trial.keep_newest(trial.ids.size - drop)
    if trial.refills > 0 { has_measured = true }
    trial.check()
  }

  expect trial.ids.is_empty()

  // A list leaves no site out if there are few, or if they all tie.
  expect has_measured or width == 4 or trial.measure == :discrete
}

// Nothing is allowed for rounding, even after the sites that were freed have been used again.
test "keeping the newest leaves what removing the oldest one by one does" (
  seed: Int,
  k: SmallK,
  measure: Measure,
) {
  var together = Trial.new(k, measure, each(0.0, 1.5)), rng = random.new(seed)
  var singly = copy together
  for _ in 0..4 {
    for _ in 0..15 {
      point = Point { x: rng.below(6), y: rng.below(6) }
      together.insert(point)
      singly.insert(point)
    }

    count = rng.below(25)
    _ = together.keep_newest(count)
    while singly.ids.size > count { singly.remove(0) }
    expect together.detector.outliers(60) == singly.detector.outliers(60)
  }
}

// Sites are reused many times here, so their numbers say nothing about their ages.
test "a long turnover on a small grid matches a fresh calculation" (
  seed: Int,
  k: SmallK,
  measure: Measure,
) {
  var trial = Trial.new(k, measure, 0.0), rng = random.new(seed)
  for _ in 0..4 {
    for insert_percent in [90, 50, 20] { trial.run(40, insert_percent, 6, edit rng) }
  }
}

// Neither side of this comparison is the fresh calculation, and nothing is allowed for rounding.
test "a smallest distance changes no neighbors, and no score unless a radius is below it" (
  seed: Int,
  k: SmallK,
  measure: Measure,
) {
  var without = Trial.new(k, measure, 0.0), rng = random.new(seed)
  var edits = List<(Point, Int?)>()
  for _ in 0..30 {
    point = Point { x: rng.below(12), y: rng.below(12) }
    edits.push((point, if rng.below(3) == 0 { rng.below(1000) } else { none }))
  }

  without.apply(edits)
  least_radius = without.ids.map(id => without.radius(id)).min_by(radius => radius) else 0.0
  for smallest in [0.7 * least_radius, least_radius, least_radius + 0.1, 3.3, 1e6] {
    var given = Trial.new(k, measure, smallest)
    given.apply(edits)
    for id in without.ids {
      expect given.neighbors(id) == without.neighbors(id)
      expect given.detector.duplicates_of(id) == without.detector.duplicates_of(id)
      expect smallest > least_radius or given.detector.score(id) == without.detector.score(id)
    }
  }
}

// One detector is offered every item, and its twin only ever sees those that are let in.
test "an offer is an ordinary insertion, or leaves no trace" (
  seed: Int,
  k: SmallK,
  measure: Measure,
) {
  var twin = Trial.new(k, measure, each(0.0, 1.5)), rng = random.new(seed)
  var offered = copy twin.detector
  for _ in 0..30 {
    item = Item { number: twin.inserted, point: Point { x: rng.below(6), y: rng.below(6) } }
    expected = twin.detector.check(item, (a, b) => measure.between(a.point, b.point))
    level = [0.9, 1.1, 1.5, 3.0, expected.score][rng.below(5)]
    var calls = List<(Int, Int)>()
    verdict = offered.offer(item, level, (a, b) => measure.recorded(a, b, edit calls))
    expect calls.sorted() == twin.calls_for(item)
    if expected.score < level {
      twin.insert(item.point)
      expect verdict == :let_in(twin.ids[twin.ids.size - 1], expected)
    } else {
      expect verdict == :turned_away(item, expected)
    }

    if rng.below(4) == 0 and twin.ids.first() is some(oldest) {
      _ = offered.remove(oldest, (a, b) => measure.between(a.point, b.point))
      twin.remove(0)
    }

    expect offered.outliers(30) == twin.detector.outliers(30)
    expect offered.rescored() == twin.detector.rescored()
    expect twin.ids.map(id => offered.get(id)) == twin.ids.map(id => twin.detector.get(id))
  }
}

// Whole numbers times a power of two are exact, even where an F64 has only a few bits left. The
// units run from the smallest F64, through those where only some means lose bits, to a huge one.
test "no score or density ratio depends on the unit" {
  unit = 1.0.ldexp(each(-1074, -1060, -1040, -1025, -1022, 1000))
  var trial =
    Trial.new(each(1, 3), each(:blocks, :squared, :by_column, :scrambled), each(0.0, 3.0), unit)
  var rng = random.new(3)
  for insert_percent in [90, 50, 10] { trial.run(40, insert_percent, 5, edit rng) }
}

test "a distance that rounds differently in each direction gives the same scores after any edits" {
  var edited = Detector<Int>.new(2), direct = Detector<Int>.new(2)
  ids = List.filled_by(30, x => edited.insert(x * 7 % 30, lopsided))
  for at in 0..30 by 3 { _ = edited.remove(ids[at], lopsided) }
  for at in 0..30 by 2 { _ = edited.remove(ids[at], lopsided) }

  pairs = ids.filter_map(id => (id, direct.insert(try edited.get(id), lopsided)))
  for (id, twin) in pairs {
    expect direct.score(twin) is some(expected) and is_close(edited.score(id), expected)
  }
}

fn lopsided(a: Int, b: Int) -> F64 {
  F64((a - b).abs()) * if a < b { 1.0 } else { 1.0 + 1e-15 }
}

test "a distance function that breaks the rules still gives finite scores" {
  var detector = Detector<Int>.new(each(1, 3), each(0.0, 1.5))
  var ids = List<Id>()
  var rng = random.new(1)
  for item in 0..400 {
    ids.push(detector.insert(item, (_, _) => F64(rng.below(30))))
    if ids.size > 25 {
      _ = detector.remove(ids.remove(rng.below(25)), (_, _) => F64(rng.below(3)))
    }

    expect ids.all(id => detector.score(id) is some(score) and score.is_finite())
  }
}

// Tenths round differently when they're added in another order, and few values make many ties.
// Removals measure again and get other answers, so lists disagree, and sites may be 0 apart.
test "a check matches its insertion even if the distance function breaks the rules" (seed: Int) {
  var detector = Detector<Int>.new(each(1, 3, 6), each(0.0, 0.25))
  var ids = List<Id>(), rng = random.new(seed)
  for item in 0..80 {
    distances = List.filled_by(item, _ => tenths(edit rng)) + [0.0]
    report = detector.check(item, (older, _) => distances[older])
    ids.push(detector.insert(item, (older, _) => distances[older]))
    expect is_report_of(report, detector.explain(ids[ids.size - 1]))
    while rng.below(40) < ids.size - 10 {
      _ = detector.remove(ids.remove(rng.below(ids.size)), (_, _) => tenths(edit rng))
    }
  }
}

test "the newest are kept even if the distance function breaks the rules" (seed: Int) {
  var detector = Detector<Int>.new(each(1, 3), each(0.0, 0.25))
  var ids = List<Id>(), rng = random.new(seed)
  for item in 0..80 {
    ids.push(detector.insert(item, (_, _) => tenths(edit rng)))
    if item % 16 < 15 { continue }
    count = rng.below(ids.size)
    kept = ids.split_off(ids.size - count)
    expect detector.keep_newest(count, (_, _) => tenths(edit rng)).map(gone => gone.id) == ids
    ids = kept
    expect ids.all(id => detector.score(id) is some(score) and score.is_finite())
  }
}

fn tenths(edit rng: random.Rng) -> F64 {
  if rng.below(40) == 0 { 0.0 } else { F64(1 + rng.below(9)) / 10.0 }
}

test "a refill measures each pair in the same direction as insert did" {
  k = each(1, 2, 3)
  var detector = Detector<Int>.new(k), rng = random.new(each(0..5))
  var items = List.filled_by(60, x => x)
  rng.shuffle(edit items)
  var ids = items.map(item => detector.insert(item, lopsided))
  while not ids.is_empty() {
    at = rng.below(ids.size)
    expect detector.remove(ids.remove(at), lopsided) == items.remove(at)

    ages = List.filled_by(items.size, age => age)
    expected = fresh.calculate(ages, k, 0.0, (a, b) => lopsided(items[min(a, b)], items[max(a, b)]))
    for age, id in ids { expect is_close(detector.score(id), expected.scores[age]) }
  }
}
