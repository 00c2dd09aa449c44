// A Trial edits a detector, and compares it with a fresh calculation. It also checks each item
// before inserting it, and expects exactly the report that the item then has.

import lof { Detector, Dropped, Id, Neighbor, Outlier, Report }
import random
import ./fresh { Fresh }
import ./helpers { is_close }

pub data Point { x: Int, y: Int }

// The number tells duplicates apart. An older item has a lower one.
pub data Item { number: Int, point: Point }

// squared and scrambled break the triangle inequality, by_column makes duplicates of points that
// differ, and discrete makes every distance tie.
pub type Measure = straight | blocks | squared | by_column | discrete | scrambled

pub fn Measure.between(self, a: Point, b: Point) -> F64 {
  dx = (a.x - b.x).abs()
  dy = (a.y - b.y).abs()
  match self {
    :straight => F64(dx * dx + dy * dy).sqrt()
    :blocks => F64(dx + dy)
    :squared => F64(dx * dx + dy * dy)
    :by_column => F64(dx)
    :discrete => if a == b { 0.0 } else { 1.0 }
    :scrambled => if a == b { 0.0 } else { F64(1 + (a.x * b.x * 7 + a.y * b.y * 3 + dx) % 11) }
  }
}

pub fn Measure.recorded(self, a: Item, b: Item, edit calls: List<(Int, Int)>) -> F64 {
  calls.push((a.number, b.number))
  @between(a.point, b.point)
}

// A detector, and a plain list of what should be in it, oldest first.
pub type Trial {
  k: Int,
  pub readonly measure: Measure,
  smallest: F64,
  // The detector's distances and its smallest distance are multiplied by this, and the fresh
  // calculation's aren't.
  unit: F64,
  pub readonly detector: Detector<Item>,
  pub readonly ids: List<Id> = [],
  items: List<Item> = [],
  pub readonly inserted: Int = 0,
  // How many removals have had to measure.
  pub refills: Int = 0,
  last_scores: Map<Id, F64> = Map(),
  last_inputs: Map<Id, Inputs> = Map(),
}

// All that an item's score depends on. An edit affects the score if it changes any of this.
data Inputs { pile_gap: F64?, neighbors: List<NeighborInputs> }
data NeighborInputs { id: Id, k_distance: F64, density: F64 }

pub fn Trial.new(k: Int, measure: Measure, smallest: F64, unit: F64 = 1.0) -> Trial {
  Trial { k, measure, smallest, unit, detector: Detector<Item>.new(k, smallest * unit) }
}

pub fn Trial.insert(edit self, point: Point) {
  item = Item { number: @inserted, point }
  measure = @measure
  unit = @unit
  var calls = List<(Int, Int)>(), check_calls = List<(Int, Int)>()
  report = @detector.check(item, (a, b) => measure.recorded(a, b, edit check_calls) * unit)
  id = @detector.insert(item, (a, b) => measure.recorded(a, b, edit calls) * unit)
  expect calls.sorted() == @calls_for(item)
  expect check_calls == calls and is_report_of(report, @detector.explain(id))
  @ids.push(id)
  @items.push(item)
  @inserted += 1
}

// The pairs that are measured for a newcomer.
pub fn Trial.calls_for(self, item: Item) -> List<(Int, Int)> {
  if @items.is_empty() { return [(item.number, item.number)] }
  @oldest_of_each_group().map(oldest => (oldest, item.number))
}

// Nothing is allowed for rounding.
pub fn is_report_of(report: Report, outlier: Outlier?) -> Bool {
  outlier?.score == report.score and outlier?.neighbors == report.neighbors
}

pub fn Trial.remove(edit self, pick: Int) {
  if @ids.is_empty() { return }
  at = pick % @ids.size
  measure = @measure
  unit = @unit
  var calls = List<(Int, Int)>()
  removed = @detector.remove(@ids.remove(at), (a, b) => measure.recorded(a, b, edit calls) * unit)
  expect removed == @items.remove(at)
  @check_removal_calls(calls)
}

// However items leave, only the oldest that stays in each group is measured, and the older of a
// pair goes first.
fn Trial.check_removal_calls(edit self, calls: [(Int, Int)]) {
  oldest = @oldest_of_each_group()
  for (a, b) in calls { expect a < b and oldest.has(a) and oldest.has(b) }
  if not calls.is_empty() { @refills += 1 }
}

// Returns whether that was an edit, which it isn't if there was nothing to drop.
pub fn Trial.keep_newest(edit self, count: Int) -> Bool {
  measure = @measure
  unit = @unit
  rescored = @detector.rescored()
  var calls = List<(Int, Int)>(), expected = List<Dropped<Item>>()
  dropped = @detector.keep_newest(count, (a, b) => measure.recorded(a, b, edit calls) * unit)
  while @ids.size > count {
    expected.push(Dropped { id: @ids.remove(0), item: @items.remove(0) })
  }

  expect dropped == expected and dropped.all(gone => @detector.get(gone.id) is none)
  if dropped.is_empty() { expect calls.is_empty() and @detector.rescored() == rescored }

  @check_removal_calls(calls)
  not dropped.is_empty()
}

// Makes random edits on a square grid, and checks each.
pub fn Trial.run(edit self, edits: Int, insert_percent: Int, width: Int, edit rng: random.Rng) {
  for _ in 0..edits {
    if rng.below(100) < insert_percent {
      @insert(Point { x: rng.below(width), y: rng.below(width) })
    } else {
      @remove(rng.below(1000))
    }

    @check()
  }
}

// Inserts each point, and then removes the item that's picked beside it, if any.
pub fn Trial.apply(edit self, edits: [(Point, Int?)]) {
  for (point, leaving) in edits {
    @insert(point)
    if leaving is some(pick) { @remove(pick) }
  }
}

// The numbers of the items that have no older duplicate.
fn Trial.oldest_of_each_group(self) -> List<Int> {
  var found = List<Int>()
  for at, item in @items {
    if @items[..at].all(older => @measure.between(older.point, item.point) > 0.0) {
      found.push(item.number)
    }
  }

  found
}

fn Trial.calculate(self) -> Fresh {
  fresh.calculate(@items, @k, @smallest, (a, b) => @measure.between(a.point, b.point))
}

pub fn Trial.check(edit self) {
  expected = @calculate()
  expect @detector.size() == @ids.size
  for at, id in @ids {
    expect @detector.get(id) == @items[at]
    expect is_close(@detector.score(id), expected.scores[at])
  }

  ranked = @detector.outliers(@ids.size + 1)
  expect ranked.map(outlier => outlier.id) == @ids.sorted_by(id => -(@detector.score(id) else 0.0))
  expect @detector.outliers(3) == ranked.first_items(3)
  for outlier in ranked { @check_neighbors(outlier, expected) }

  rescored = @detector.rescored()
  expect rescored.is_sorted() and rescored.all(id => @ids.has(id))
  for outlier in ranked {
    expect rescored.has(outlier.id) or @last_scores.get(outlier.id) == outlier.score
    @last_scores[outlier.id] = outlier.score
  }

  @check_rescored(expected)
}

// Catches up with edits that weren't checked, so that the next one can be.
pub fn Trial.note_scores(edit self) {
  for id in @ids {
    @last_scores[id] = @detector.score(id) else panic("the item is there")
  }

  _ = @note_inputs(@calculate())
}

fn Trial.check_rescored(edit self, expected: Fresh) {
  affected = @note_inputs(expected)

  // Square roots add up differently in a different order, so with those the two calculations can
  // disagree on whether a density has changed. The other distances are whole numbers, and the
  // smallest distances are whole numbers or halves.
  if @measure != :straight { expect @detector.rescored() == affected }
}

// Returns the items whose inputs have changed since they were last noted.
fn Trial.note_inputs(edit self, expected: Fresh) -> List<Id> {
  var affected = List<Id>()
  for at, id in @ids {
    inputs = Inputs {
      pile_gap: expected.pile_gap[at],
      neighbors: expected.neighbors[at].map(other => NeighborInputs {
        id: @ids[other],
        k_distance: expected.k_distance[other],
        density: expected.density[other],
      }),
    }

    if @last_inputs.get(id) != inputs { affected.push(id) }
    @last_inputs[id] = inputs
  }

  affected
}

fn Trial.check_neighbors(self, outlier: Outlier, expected: Fresh) {
  own = @position(outlier.id)
  expect outlier.score == @detector.score(outlier.id)
  for i in 1..outlier.neighbors.size {
    expect comes_first(outlier.neighbors[i - 1], outlier.neighbors[i])
  }

  var listed = List<Int>()
  for neighbor in outlier.neighbors {
    duplicates = @detector.duplicates_of(neighbor.id) else panic("a removed item is a neighbor")
    group = [neighbor.id] + duplicates.filter(id => id != outlier.id)
    expect group.size == neighbor.count and group.is_sorted()
    for other in group.map(id => @position(id)) {
      expect neighbor.distance == @measure.between(@items[own].point, @items[other].point) * @unit
      expect is_close(neighbor.density_ratio, expected.density[other] / expected.density[own])
      listed.push(other)
    }
  }

  expect listed.sorted() == expected.neighbors[own]
}

fn comes_first(a: Neighbor, b: Neighbor) -> Bool {
  if a.density_ratio != b.density_ratio { return a.density_ratio > b.density_ratio }
  if a.distance != b.distance { return a.distance < b.distance }
  a.id < b.id
}

fn Trial.position(self, id: Id) -> Int { @ids.find(id) else panic("a removed item is reported") }

// The id, count and distance of each of an item's neighbors, oldest first.
pub fn Trial.neighbors(self, id: Id) -> List<(Id, Int, F64)> {
  outlier = @detector.explain(id) else panic("the item is in the detector")
  outlier.neighbors.sorted_by(near => near.id).map(near => (near.id, near.count, near.distance))
}

pub fn Trial.radius(self, id: Id) -> F64 {
  @neighbors(id).map(near => near.2).max_by(d => d) else 0.0
}
