// Scores how isolated each item is compared with its own neighborhood, by local outlier factor.
//
// A score near 1 means that an item is about as crowded as its neighbors are, and a score of 3 that
// they're three times as crowded. Inserting or removing an item repairs only the scores that it
// affects. A newcomer can be screened first, so that a fault is kept out and can't hide itself.
// Keeping only the newest items forgets what was normal long ago.
//
// Give every edit and check of a detector the same distance function. It has to be symmetric, and
// items at distance 0, which are called duplicates, have to be equally far from everything else. It
// doesn't have to obey the triangle inequality.
//
// is_lawful, Detector.is_measured_by and Detector.has_report are public only for proofs. They're
// spec functions, so a program can't call them.

pub module

// A loop that isn't proved to end would be reported to everyone who adds the package.
must terminate

// This file has the public types and calls. These parts have the steps that the calls take.
part src/detector/items, src/detector/measuring, src/detector/removing
part src/detector/reports, src/detector/screening

// The spec functions that the claims below name, and the lemmas that prove them.
part src/proofs/detector/items, src/proofs/detector/measuring, src/proofs/detector/removing
part src/proofs/detector/reports, src/proofs/detector/screening

import ./src/definition
import ./src/forecast { Forecast }
import ./src/formula
import ./src/fresh
import ./src/graph { Refill }
import ./src/group { Group, take_out }
import ./src/nearest { Link, Site, distance_to, has_no_repeats }
import ./src/queue
import ./src/ranking { Candidate }
import ./src/removal { Removal }
import ./src/scores { Scores }

// How many items make a neighborhood. It's at least 1.
pub type NeighborCount = nearest.NeighborCount

// Each of these is a float that's finite and not negative.
pub type Distance = nearest.Distance
pub type Score = formula.Score

// Refers to an item, in the detector that it came from. An id is never used twice, and a later
// item's id is greater.
pub type Id { pub readonly number: Size }

pub Id is Equal
pub Id is Ordered

// An item's score, and the neighbors that account for it, with the greatest density ratio first.
// The score is the mean of their ratios, with each one taken `count` times.
pub data Outlier { id: Id, score: Score, neighbors: List<Neighbor> }

// What an Outlier would say about an item that hasn't been inserted, and so has no id.
pub data Report { score: Score, neighbors: List<Neighbor> }

// An item of a list that was checked. Positions count from 0.
pub data Checked { position: Size, report: Report }

// An item that's turned away is given back.
pub type Verdict<T: Owned> = let_in(Id, Report) | turned_away(T, Report)

// An item that keep_newest removed, and the id that it had.
pub data Dropped<T: Owned> { id: Id, item: T }

// Neighbors that are duplicates of each other share an entry, so that a report stays small however
// many there are.
pub data Neighbor {
  // The oldest of them. duplicates_of gives the rest, along with the outlier if it's one of them.
  id: Id,
  count: Size,
  distance: F64,
  // How many times more crowded this neighbor is than the outlier.
  density_ratio: Score,
}

// The distance function returned a number that's negative, infinite or NaN.
pub data InvalidDistance { distance: F64 }

InvalidDistance is Shown {
  fn text(self) -> Text {
    "a distance has to be finite and at least 0, but one was {@distance}"
  }
}

// Duplicates share a site, since a list of each one's neighbors would take quadratic space.
pub type Detector<T: Owned> {
  // The items at each site, if it's in use.
  groups: List<Group<T>?>,
  site_of: Map<Id, Site>,
  // The ids, oldest first.
  by_age: Deque<Id>,
  inserted: Size,
  sites: Scores,
}
  claim every id, _ in @site_of { id.number < @inserted }
  claim every id in @by_age.items() { id.number < @inserted }
  claim queue.is_queue_for(@by_age.items(), @site_of)
  claim every entry in @groups {
    if entry is some(group) { group.is_older_than(@inserted) }
  }
  // The lists are complete, their reverses match, and no score is stale.
  claim @sites.is_valid()
  // The scores are those of the items that are here.
  claim @groups.size == @sites.counts.size
  claim every site, entry in @groups { (entry?.size() else 0) == @sites.counts[site] }
  claim is_indexed(@groups, @site_of)

// Each item will be compared with its k nearest items, and any that tie with the last of those.
//
// smallest_distance is the smallest difference that matters, such as a sensor's resolution. In an
// item's density, no neighbor counts as nearer than that. It has no part in who the neighbors are,
// and 0 is the same as none. Give one if items may repeat, or scores beside them can mislead.
pub fn Detector.new(k: NeighborCount, smallest_distance: Distance = 0.0) -> Detector<T> {
  claim result.size() == 0 and result.sites.graph.k == k
  claim identical(result.sites.smallest_distance, smallest_distance)

  Detector {
    groups: [],
    site_of: Map(),
    by_age: Deque(),
    inserted: 0,
    sites: Scores.new(k, smallest_distance),
  }
}

// Adds an item. This measures its distance to each other item at most once. If there are none, it
// measures the item against itself, and fails if that's infinite or NaN.
pub fn Detector.insert<T: Owned, E>(
  edit self,
  take item: T,
  distance: fn(T, T) -> F64 fails E,
) -> Id fails InvalidDistance | E {
  claim if fails { identical(self, old self) }
  claim if (old self).size() == 0 { succeeds == can_be_first(item, distance) }
  claim if succeeds { @has_new_item(old self, result, item) }
  claim if succeeds {
    (old self).links_to_newcomer(item, distance) returns links
      and @has_scored_newcomer(old self, links)
  }

  claim if is_lawful(distance) and (old self).is_measured_by(distance) { @is_measured_by(distance) }

  links = @links_to_newcomer(item, distance)
  id = @add(item, links)
  proof if is_lawful(distance) and (old self).is_measured_by(distance) {
    inserting(old self, self, @site_of[id], id.number, links, distance)
  }

  id
}

// Removes an item and returns it, or returns none if it had already been removed.
pub fn Detector.remove<T: Owned, E>(edit self, id: Id, distance: fn(T, T) -> F64 fails E) -> T?
    fails InvalidDistance | E {
  claim if fails or not (old @site_of).has(id) { identical(self, old self) }
  claim if succeeds {
    (result is not none) == (old @site_of).has(id) and not @site_of.has(id)
  }

  claim @inserted == old @inserted
  claim if succeeds and result is not none { @size() == (old self).size() - 1 }
  claim if succeeds {
    identical(result, (old self).get(id)) and @has_same_others(old self, id)
  }

  claim if (old self).is_measured_by(distance) { @is_measured_by(distance) }

  if not @site_of.has(id) { return none }
  var dropped = @remove_all([id], distance)
  gone = dropped.pop() else panic("one item was removed")
  take gone.item
}

// Removes all but the `count` items that were inserted last, and returns those that it removed,
// oldest first. This is one edit, so if it fails, it removes nothing. It only measures items that
// stay.
pub fn Detector.keep_newest<T: Owned, E>(
  edit self,
  count: Size,
  distance: fn(T, T) -> F64 fails E,
) -> List<Dropped<T>> fails InvalidDistance | E {
  claim if fails or (old self).size() <= count { identical(self, old self) }
  claim (old self).size() > count or succeeds
  claim if succeeds {
    @size() == min(count, (old self).size()) and @has_dropped(old self, result)
  }

  claim if (old self).is_measured_by(distance) { @is_measured_by(distance) }

  if @size() <= count { return [] }
  ids = queue.oldest(@by_age, @site_of, @size() - count)
  dropped = @remove_all(ids, distance)
  proof the_oldest_have_gone(old self, self, ids, dropped)
  dropped
}

pub fn Detector.size(self) -> Size { @site_of.size }

// Returns none if the item has been removed, as do the other methods that take an id.
pub fn Detector.get(self, id: Id) -> read T? { @group_at(try @site_of.get(id)).get(id.number) }

pub fn Detector.score(self, id: Id) -> Score? {
  // It's the score that a fresh calculation gives.
  claim fresh.is_fresh(@sites) and result == @site_of.get(id).map(site => @sites.scores[site]) by {
    fresh.valid_is_fresh(@sites)
  }

  @sites.scores[try @site_of.get(id)]
}

// Returns at most `limit` of the items that score at least min_score. The highest score is first,
// and the older item is first where two are equal.
pub fn Detector.outliers(self, limit: Size, min_score: Score = 0.0) -> List<Outlier> {
  claim result.size <= limit
  claim every shown in result { @score(shown.id) == shown.score and shown.score >= min_score }
  claim result.all_distinct(shown => shown.id)
  claim every i in 1..result.size { is_above(result[i - 1], result[i].id, result[i].score) }

  // An item is only left out for a low score, or for lack of room.
  claim every id, _ in @site_of {
    if @score(id) is some(score) and score >= min_score {
      result.any(shown => shown.id == id)
        or (result.size == limit and every shown in result { is_above(shown, id, score) })
    }
  }

  chosen = ranking.highest(@candidates(min_score), limit)
  outliers = chosen.map(candidate => {
    @explain(Id { number: candidate.number }) else panic("a candidate is in the detector")
  })

  prove every i in 0..chosen.size {
    outliers[i].id.number == chosen[i].number and outliers[i].score == chosen[i].score
  }

  outliers
}

// Returns what outliers would say about one item.
pub fn Detector.explain(self, id: Id) -> Outlier? {
  claim (result is not none) == @site_of.has(id)
  claim if result is some(outlier) { outlier.id == id and @score(id) == outlier.score }

  claim if result is some(outlier) { is_arranged(outlier.neighbors, @neighbors_of(id)) }

  site = try @site_of.get(id)
  Outlier { id, score: @sites.scores[site], neighbors: in_order(@neighbors_of(id)) }
}

// Returns the other items that are at distance 0 from this one, oldest first.
pub fn Detector.duplicates_of(self, id: Id) -> List<Id>? {
  @ids_at(try @site_of.get(id)).filter(other => other != id)
}

// Returns the items whose scores were worked out by the last edit that changed anything, oldest
// first. Every other item's score is as it was before that edit.
pub fn Detector.rescored(self) -> List<Id> {
  @sites.rescored.keys().flat_map(site => @ids_at(site)).sorted()
}

// Returns the score and neighbors that an item would have if it were inserted now, to the last
// digit. This measures as insert does, and changes nothing.
pub fn Detector.check<T: Owned, E>(self, item: T, distance: fn(T, T) -> F64 fails E) -> Report
    fails InvalidDistance | E {
  claim if @size() == 0 { succeeds == can_be_first(item, distance) }
  claim if succeeds {
    @links_to_newcomer(item, distance) returns links and @foresees(links, result)
  }

  @report_for(@links_to_newcomer(item, distance))
}

// Checks each item against the collection alone, and returns at most `limit` of those that would
// score at least min_score. The highest score is first, and the earlier position is first where two
// are equal. Every item is measured, whatever the limit.
pub fn Detector.check_list<T: Owned, E>(
  self,
  items: [T],
  limit: Size,
  distance: fn(T, T) -> F64 fails E,
  min_score: Score = 0.0,
) -> List<Checked> fails InvalidDistance | E {
  claim if succeeds { result.size <= limit and is_ranked(result) }
  claim if succeeds {
    every shown in result {
      @is_entry_for(shown, items, distance) and shown.report.score >= min_score
    }
  }

  // An item is only left out for a low score, or for lack of room.
  claim if succeeds {
    every position, item in items {
      @check(item, distance) returns report
        and (report.score < min_score
          or is_accounted_for(Candidate { number: position, score: report.score }, result, limit))
    }
  }

  var oddest = List<Checked>()
  for position, item in items {
    invariant oddest.all_distinct(kept => kept.position)
    invariant every kept in oddest { kept.position < position and kept.report.score >= min_score }

    report = @check(item, distance)
    if report.score >= min_score { oddest.push(Checked { position, report }) }

    // A long list's reports would otherwise all be in memory at once.
    if oddest.size > 2 * limit { keep_oddest(edit oddest, limit) }

    // As an invariant, this would be refused for a distance function that has effects.
    prove every done in 0..position + 1 {
      @check(items[done], distance) returns found
        and (found.score < min_score
          or is_accounted_for(Candidate { number: done, score: found.score }, oddest, limit))
    }
  }

  keep_oddest(edit oddest, limit)
  oddest
}

// Inserts an item only if its score would be below the alarm level. Otherwise it changes nothing,
// and gives the item back. Either way, it measures only as much as insert does.
//
// A real and lasting shift is turned away for good, until the caller adds it with insert. Insert
// more than k items of it before the next offer, since exactly k can let a wild item in.
pub fn Detector.offer<T: Owned, E>(
  edit self,
  take item: T,
  level: Score,
  distance: fn(T, T) -> F64 fails E,
) -> Verdict<T> fails InvalidDistance | E {
  claim if fails or result is :turned_away(_, _) { identical(self, old self) }
  claim if (old self).size() == 0 { succeeds == can_be_first(item, distance) }
  claim if succeeds {
    match result {
      :let_in(id, report) => {
        report.score < level and @has_new_item(old self, id, item) and @has_report(id, report)
      }
      :turned_away(returned, report) => report.score >= level and identical(returned, item)
    }
  }

  claim if succeeds and result is :turned_away(_, report) {
    (old self).check(item, distance) returns expected and identical(report, expected)
  }

  claim if is_lawful(distance) and (old self).is_measured_by(distance) { @is_measured_by(distance) }

  links = @links_to_newcomer(item, distance)
  report = @report_for(links)
  if report.score >= level { return :turned_away(item, report) }
  id = @add(item, links)
  proof if is_lawful(distance) and (old self).is_measured_by(distance) {
    inserting(old self, self, @site_of[id], id.number, links, distance)
  }

  :let_in(id, report)
}
