// Scores how isolated each item is compared with its own neighborhood, by local outlier factor.
//
// A score near 1 means that an item is about as crowded as its neighbors are, and a score of 3 that
// they're three times as crowded. Inserting or removing an item repairs only the scores that it
// affects. A newcomer can be screened first, so that a fault is kept out and can't hide itself.
// Keeping only the newest items forgets what was normal long ago.
//
// Give every edit and check of a detector the same distance function. It has to be symmetric, and
// items at distance 0, which are called duplicates, have to be equally far from everything else. It
// doesn't have to obey the triangle inequality.
//
// is_lawful, Detector.is_measured_by and Detector.has_report are public only for proofs. They're
// spec functions, so a program can't call them.

pub module

// The spec functions that the claims below name, and the lemmas that prove them.
part src/proofs/detector/items, src/proofs/detector/measuring, src/proofs/detector/removing
part src/proofs/detector/reports, src/proofs/detector/screening

import ./src/definition
import ./src/forecast { Forecast }
import ./src/formula
import ./src/fresh
import ./src/graph { Refill }
import ./src/group { Group, take_out }
import ./src/nearest { Link, Site, distance_to, has_no_repeats }
import ./src/queue
import ./src/ranking { Candidate }
import ./src/scores { Scores }

// How many items make a neighborhood. It's at least 1.
pub type NeighborCount = nearest.NeighborCount

// Each of these is a float that's finite and not negative.
pub type Distance = nearest.Distance
pub type Score = formula.Score

// Refers to an item, in the detector that it came from. An id is never used twice, and a later
// item's id is greater.
pub type Id { pub readonly number: Size }

pub Id is Equal
pub Id is Ordered

// An item's score, and the neighbors that account for it, with the greatest density ratio first.
// The score is the mean of their ratios, with each one taken `count` times.
pub data Outlier { id: Id, score: Score, neighbors: List<Neighbor> }

// What an Outlier would say about an item that hasn't been inserted, and so has no id.
pub data Report { score: Score, neighbors: List<Neighbor> }

// An item of a list that was checked. Positions count from 0.
pub data Checked { position: Size, report: Report }

// An item that's turned away is given back.
pub type Verdict<T: Owned> = let_in(Id, Report) | turned_away(T, Report)

// An item that keep_newest removed, and the id that it had.
pub data Dropped<T: Owned> { id: Id, item: T }

// Neighbors that are duplicates of each other share an entry, so that a report stays small however
// many there are.
pub data Neighbor {
  // The oldest of them. duplicates_of gives the rest, along with the outlier if it's one of them.
  id: Id,
  count: Size,
  distance: F64,
  // How many times more crowded this neighbor is than the outlier.
  density_ratio: Score,
}

// The distance function returned a number that's negative, infinite or NaN.
pub data InvalidDistance { distance: F64 }

InvalidDistance is Shown {
  fn text(self) -> Text {
    "a distance has to be finite and at least 0, but one was {@distance}"
  }
}

// Duplicates share a site, since a list of each one's neighbors would take quadratic space.
pub type Detector<T: Owned> {
  // The items at each site, if it's in use.
  groups: List<Group<T>?>,
  site_of: Map<Id, Site>,
  // The ids, oldest first.
  by_age: Deque<Id>,
  inserted: Size,
  sites: Scores,
}
  claim every id, _ in @site_of { id.number < @inserted }
  claim every id in @by_age.items() { id.number < @inserted }
  claim queue.is_queue_for(@by_age.items(), @site_of)
  claim every entry in @groups {
    if entry is some(group) { group.is_older_than(@inserted) }
  }
  // The lists are complete, their reverses match, and no score is stale.
  claim @sites.is_valid()
  // The scores are those of the items that are here.
  claim @groups.size == @sites.counts.size
  claim every site, entry in @groups { (entry?.size() else 0) == @sites.counts[site] }
  claim is_indexed(@groups, @site_of)

// Each item will be compared with its k nearest items, and any that tie with the last of those.
//
// smallest_distance is the smallest difference that matters, such as a sensor's resolution. In an
// item's density, no neighbor counts as nearer than that. It has no part in who the neighbors are,
// and 0 is the same as none. Give one if items may repeat, or scores beside them can mislead.
pub fn Detector.new(k: NeighborCount, smallest_distance: Distance = 0.0) -> Detector<T> {
  claim result.size() == 0 and result.sites.graph.k == k
  claim identical(result.sites.smallest_distance, smallest_distance)

  Detector {
    groups: [],
    site_of: Map(),
    by_age: Deque(),
    inserted: 0,
    sites: Scores.new(k, smallest_distance),
  }
}

pub fn Detector.size(self) -> Size { @site_of.size }

// Adds an item. This measures its distance to each other item at most once. If there are none, it
// measures the item against itself, and fails if that's infinite or NaN.
pub fn Detector.insert<T: Owned, E>(
  edit self,
  take item: T,
  distance: fn(T, T) -> F64 fails E,
) -> Id fails InvalidDistance | E {
  claim if fails { identical(self, old self) }
  claim if (old self).size() == 0 { succeeds == can_be_first(item, distance) }
  claim if succeeds { @has_gained(old self, result, item) }
  claim if succeeds {
    (old self).links_to_newcomer(item, distance) returns links and @has_added(old self, links)
  }

  claim if is_lawful(distance) and (old self).is_measured_by(distance) { @is_measured_by(distance) }

  links = @links_to_newcomer(item, distance)
  id = @add(item, links)
  proof if is_lawful(distance) and (old self).is_measured_by(distance) {
    inserting(old self, self, @site_of[id], id.number, links, distance)
  }

  id
}

// Adds an item that has been measured.
fn Detector.add(edit self, take item: T, links: [Link]) -> Id {
  proved require @sites.graph.is_covered_by(links, [])

  claim @has_gained(old self, result, item) and @has_added(old self, links)
  claim @has_joined(old self, @site_of[result], result.number, links)

  id = Id { number: @inserted }
  var site = 0
  if duplicate_site(links) is some(duplicate) {
    site = duplicate
    edit group = @groups[site] else panic("a link leads to a site that's in use")
    group.add(id.number, item)
    @sites.set_count(site, group.size())
  } else {
    site = @sites.add_site(links)
    if site == @groups.size { @groups.push(none) }
    @groups[site] = Group.new(id.number, item)
  }

  @inserted += 1
  @site_of[id] = site
  @by_age.push_back(id)
  id
}

// Returns the score and neighbors that an item would have if it were inserted now, to the last
// digit. This measures as insert does, and changes nothing.
pub fn Detector.check<T: Owned, E>(self, item: T, distance: fn(T, T) -> F64 fails E) -> Report
    fails InvalidDistance | E {
  claim if @size() == 0 { succeeds == can_be_first(item, distance) }
  claim if succeeds {
    @links_to_newcomer(item, distance) returns links and @foresees(links, result)
  }

  @report_for(@links_to_newcomer(item, distance))
}

// Checks each item against the collection alone, and returns at most `limit` of those that would
// score at least min_score. The highest score is first, and the earlier position is first where two
// are equal. Every item is measured, whatever the limit.
pub fn Detector.check_list<T: Owned, E>(
  self,
  items: [T],
  limit: Size,
  distance: fn(T, T) -> F64 fails E,
  min_score: Score = 0.0,
) -> List<Checked> fails InvalidDistance | E {
  claim if succeeds { result.size <= limit and is_ranked(result) }
  claim if succeeds {
    every shown in result {
      @is_entry_for(shown, items, distance) and shown.report.score >= min_score
    }
  }

  // An item is only left out for a low score, or for lack of room.
  claim if succeeds {
    every position, item in items {
      @check(item, distance) returns report
        and (report.score < min_score
          or is_accounted_for(Candidate { number: position, score: report.score }, result, limit))
    }
  }

  var oddest = List<Checked>()
  for position, item in items {
    invariant oddest.all_distinct(kept => kept.position)
    invariant every kept in oddest { kept.position < position and kept.report.score >= min_score }

    report = @check(item, distance)
    if report.score >= min_score { oddest.push(Checked { position, report }) }

    // A long list's reports would otherwise all be in memory at once.
    if oddest.size > 2 * limit { keep_oddest(edit oddest, limit) }

    // As an invariant, this would be refused for a distance function that has effects.
    prove every done in 0..position + 1 {
      @check(items[done], distance) returns found
        and (found.score < min_score
          or is_accounted_for(Candidate { number: done, score: found.score }, oddest, limit))
    }
  }

  keep_oddest(edit oddest, limit)
  oddest
}

fn keep_oddest(edit entries: List<Checked>, limit: Size) {
  proved require entries.all_distinct(entry => entry.position)

  claim entries.size <= limit
    and is_ranked(entries)
    and entries.all_distinct(entry => entry.position)
  claim every kept in entries {
    any entry in old entries { identical(entry, kept) }
  }

  claim every one: Candidate {
    if is_accounted_for(one, old entries, limit) { is_accounted_for(one, entries, limit) }
  }

  entries.sort_with((a, b) => ranking.ranks_above(a.candidate(), b.candidate()))
  proof the_first_account_for_as_much(old entries, entries, limit)
  entries.truncate(limit)
}

fn Checked.candidate(self) -> Candidate { Candidate { number: @position, score: @report.score } }

// Inserts an item only if its score would be below the alarm level. Otherwise it changes nothing,
// and gives the item back. Either way, it measures only as much as insert does.
//
// A real and lasting shift is turned away for good, until the caller adds it with insert. Insert
// more than k items of it before the next offer, since exactly k can let a wild item in.
pub fn Detector.offer<T: Owned, E>(
  edit self,
  take item: T,
  level: Score,
  distance: fn(T, T) -> F64 fails E,
) -> Verdict<T> fails InvalidDistance | E {
  claim if fails or result is :turned_away(_, _) { identical(self, old self) }
  claim if (old self).size() == 0 { succeeds == can_be_first(item, distance) }
  claim if succeeds {
    match result {
      :let_in(id, report) => {
        report.score < level and @has_gained(old self, id, item) and @has_report(id, report)
      }
      :turned_away(returned, report) => report.score >= level and identical(returned, item)
    }
  }

  claim if succeeds and result is :turned_away(_, report) {
    (old self).check(item, distance) returns expected and identical(report, expected)
  }

  claim if is_lawful(distance) and (old self).is_measured_by(distance) { @is_measured_by(distance) }

  links = @links_to_newcomer(item, distance)
  report = @report_for(links)
  if report.score >= level { return :turned_away(item, report) }
  id = @add(item, links)
  proof if is_lawful(distance) and (old self).is_measured_by(distance) {
    inserting(old self, self, @site_of[id], id.number, links, distance)
  }

  :let_in(id, report)
}

fn Detector.report_for(self, links: [Link]) -> Report {
  proved require @sites.graph.is_covered_by(links, [])

  claim @foresees(links, result)

  foreseen = if duplicate_site(links) is some(site) {
    forecast.of_duplicate(@sites, site)
  } else {
    forecast.of_new_site(@sites, links)
  }

  neighbors = List.filled_by(foreseen.neighbors.size, at => {
    near = foreseen.neighbors[at]
    Neighbor {
      id: Id { number: @group_at(near.site).oldest.number },
      count: near.count,
      distance: near.distance,
      density_ratio: foreseen.ratios[at],
    }
  })

  spec named = neighbors
  report = Report { score: foreseen.score, neighbors: in_order(neighbors) }
  proof a_report_comes_true(self, links, foreseen, named, report)
  report
}

// Removes an item and returns it, or returns none if it had already been removed.
pub fn Detector.remove<T: Owned, E>(edit self, id: Id, distance: fn(T, T) -> F64 fails E) -> T?
    fails InvalidDistance | E {
  claim if fails or not (old @site_of).has(id) { identical(self, old self) }
  claim if succeeds {
    (result is not none) == (old @site_of).has(id) and not @site_of.has(id)
  }

  claim @inserted == old @inserted
  claim if succeeds and result is not none { @size() == (old self).size() - 1 }
  claim if succeeds {
    identical(result, (old self).get(id)) and @has_same_others(old self, id)
  }

  claim if (old self).is_measured_by(distance) { @is_measured_by(distance) }

  site = try @site_of.get(id)
  if @sites.counts[site] > 1 {
    @sites.set_count(site, @sites.counts[site] - 1)
  } else {
    leaving = Set.of([site])
    refills = @refills_without(leaving, first_kept: 0, distance)
    @sites.remove_items(Map.of_pairs([(site, 0)]), leaving, refills)
    prove if (old self).is_measured_by(distance) {
      @sites.graph.measured.is_same_as(old @sites.graph.measured)
    }
  }

  item = take_out(edit @groups[site], id.number)
  _ = @site_of.swap_remove(id)
  queue.tidy(edit @by_age, @site_of)
  proof if (old self).is_measured_by(distance) { removing(old self, self, distance) }
  item
}

// Removes all but the `count` items that were inserted last, and returns those that it removed,
// oldest first. This is one edit, so if it fails, it removes nothing. It only measures items that
// stay.
pub fn Detector.keep_newest<T: Owned, E>(
  edit self,
  count: Size,
  distance: fn(T, T) -> F64 fails E,
) -> List<Dropped<T>> fails InvalidDistance | E {
  claim if fails or (old self).size() <= count { identical(self, old self) }
  claim (old self).size() > count or succeeds
  claim if succeeds {
    @size() == min(count, (old self).size()) and @has_dropped(old self, result)
  }

  claim if (old self).is_measured_by(distance) { @is_measured_by(distance) }

  if @size() <= count { return [] }

  // In a pile, setting up a batch of one would take as long as the removal itself.
  if @size() == count + 1 {
    id = @by_age[0]
    item = @remove(id, distance) else panic("the item is in the detector")
    proof the_rest_are_newer(old self, self, id)
    return [Dropped { id, item }]
  }

  ids = queue.oldest(@by_age, @site_of, @size() - count)
  (left, leaving) = @counts_without(ids)

  // All of the measuring comes first, since it may fail.
  refills = @refills_without(leaving, first_kept: ids[ids.size - 1].number + 1, distance)
  @sites.remove_items(left, leaving, refills)
  dropped = take_all(edit @groups, edit @site_of, ids)
  queue.tidy(edit @by_age, @site_of)
  proof the_oldest_have_gone(old self, self, ids, dropped)
  proof if (old self).is_measured_by(distance) { removing(old self, self, distance) }
  dropped
}

// How many items each of these items' sites would have left, and which of them would have none.
fn Detector.counts_without(self, ids: [Id]) -> (Map<Site, Size>, Set<Site>) {
  claim every site, _ in result.0 { @sites.graph.has(site) }
  claim every site: Site { result.1.has(site) == (result.0.get(site) == 0) }
  claim every site, count in @sites.counts {
    (result.0.get(site) else count) == count - number_at(site, ids, @site_of)
  }

  var left = Map<Site, Size>(), leaving = Set<Site>()
  for id in ids {
    invariant every site, _ in left { @sites.graph.has(site) }

    site = @site_of[id]
    count = (left.get(site) else @sites.counts[site]) - 1
    left[site] = count
    if count == 0 { leaving.add(site) }
  }

  (left, leaving)
}

fn take_all<T: Owned>(
  edit groups: List<Group<T>?>,
  edit site_of: Map<Id, Site>,
  ids: [Id],
) -> List<Dropped<T>> {
  proved require is_indexed(groups, site_of)

  claim has_lost(groups, old groups, ids, old site_of) and is_without(site_of, old site_of, ids)
  claim is_indexed(groups, site_of) and are_taken(result, ids, old groups, old site_of)

  var dropped = List<Dropped<T>>()
  for at, id in ids {
    invariant has_lost(groups, old groups, ids[..at], old site_of)
    invariant is_without(site_of, old site_of, ids[..at]) and is_indexed(groups, site_of)
    invariant are_taken(dropped, ids[..at], old groups, old site_of)

    site = site_of.swap_remove(id) else panic("the item is in the detector")
    dropped.push(Dropped { id, item: take_out(edit groups[site], id.number) })
  }

  dropped
}

// Returns none if the item has been removed, as do the other methods that take an id.
pub fn Detector.get(self, id: Id) -> read T? { @group_at(try @site_of.get(id)).get(id.number) }

fn Detector.group_at(self, site: Site) -> read Group<T> {
  @groups[site] else panic("the site is in use")
}

// Oldest first.
fn Detector.ids_at(self, site: Site) -> List<Id> {
  @group_at(site).numbers().map(number => Id { number })
}

pub fn Detector.score(self, id: Id) -> Score? {
  // It's the score that a fresh calculation gives.
  claim fresh.is_fresh(@sites) and result == @site_of.get(id).map(site => @sites.scores[site]) by {
    fresh.valid_is_fresh(@sites)
  }

  @sites.scores[try @site_of.get(id)]
}

// Returns at most `limit` of the items that score at least min_score. The highest score is first,
// and the older item is first where two are equal.
pub fn Detector.outliers(self, limit: Size, min_score: Score = 0.0) -> List<Outlier> {
  claim result.size <= limit
  claim every shown in result { @score(shown.id) == shown.score and shown.score >= min_score }
  claim result.all_distinct(shown => shown.id)
  claim every i in 1..result.size { is_above(result[i - 1], result[i].id, result[i].score) }

  // An item is only left out for a low score, or for lack of room.
  claim every id, _ in @site_of {
    if @score(id) is some(score) and score >= min_score {
      result.any(shown => shown.id == id)
        or (result.size == limit and every shown in result { is_above(shown, id, score) })
    }
  }

  chosen = ranking.highest(@candidates(min_score), limit)
  outliers = chosen.map(candidate => {
    @explain(Id { number: candidate.number }) else panic("a candidate is in the detector")
  })

  prove every i in 0..chosen.size {
    outliers[i].id.number == chosen[i].number and outliers[i].score == chosen[i].score
  }

  outliers
}

fn Detector.candidates(self, min_score: Score) -> List<Candidate> {
  claim result.all_distinct(candidate => candidate.number)
  claim every candidate in result {
    @score(Id { number: candidate.number }) == candidate.score and candidate.score >= min_score
  }

  claim every id, _ in @site_of {
    if @score(id) is some(score) and score >= min_score {
      result.has(Candidate { number: id.number, score })
    }
  }

  var candidates = List<Candidate>()
  for id, site in @site_of {
    score = @sites.scores[site]
    if score >= min_score { candidates.push(Candidate { number: id.number, score }) }
  }

  candidates
}

// Returns what outliers would say about one item.
pub fn Detector.explain(self, id: Id) -> Outlier? {
  claim (result is not none) == @site_of.has(id)
  claim if result is some(outlier) { outlier.id == id and @score(id) == outlier.score }

  claim if result is some(outlier) { is_arranged(outlier.neighbors, @neighbors_of(id)) }

  site = try @site_of.get(id)
  Outlier { id, score: @sites.scores[site], neighbors: in_order(@neighbors_of(id)) }
}

fn in_order(take neighbors: List<Neighbor>) -> List<Neighbor> {
  claim if are_measured(old neighbors) { is_arranged(result, old neighbors) }

  neighbors.sort_by(neighbor => (-neighbor.density_ratio, neighbor.distance, neighbor.id))
  neighbors
}

// The neighbors that an item's score was worked out from, with the ratios that it's the mean of.
fn Detector.neighbors_of(self, id: Id) -> List<Neighbor> {
  proved require @site_of.has(id)

  spec own = @site_of[id]
  spec around = @sites.neighborhoods[own].neighbors

  claim result.size == around.size
  claim every i in 0..around.size {
    @site_of.get(result[i].id) == around[i].site
      and result[i].id != id
      and (result[i].id.number == @oldest_at(around[i].site)
        or id.number == @oldest_at(around[i].site))
      and result[i].count == around[i].count
      and result[i].distance == around[i].distance
      and result[i].density_ratio
        == definition.ratios(@sites.sparseness[own], around, @sites.sparseness)[i]
  }

  site = @site_of[id]
  @sites.neighborhoods[site].neighbors.map(near => {
    Neighbor {
      id: @oldest_apart_from(id, near.site),
      count: near.count,
      distance: near.distance,
      density_ratio: formula.density_ratio(@sites.sparseness[site], @sites.sparseness[near.site]),
    }
  })
}

fn Detector.oldest_apart_from(self, id: Id, site: Site) -> Id {
  claim @site_of.get(result) == site and result != id
  claim result.number == @oldest_at(site) or id.number == @oldest_at(site)

  Id { number: @group_at(site).oldest_apart_from(id.number) }
}

// Returns the other items that are at distance 0 from this one, oldest first.
pub fn Detector.duplicates_of(self, id: Id) -> List<Id>? {
  @ids_at(try @site_of.get(id)).filter(other => other != id)
}

// Returns the items whose scores were worked out by the last edit that changed anything, oldest
// first. Every other item's score is as it was before that edit.
pub fn Detector.rescored(self) -> List<Id> {
  @sites.rescored.keys().flat_map(site => @ids_at(site)).sorted()
}

// These sites are about to be removed, and so is every item whose number is below first_kept.
fn Detector.refills_without<T: Owned, E>(
  self,
  leaving: Set<Site>,
  first_kept: Size,
  distance: fn(T, T) -> F64 fails E,
) -> List<Refill> fails InvalidDistance | E {
  proved require every site in leaving { @sites.graph.has(site) }

  claim if succeeds { @sites.graph.can_remove(leaving, result) }
  claim if succeeds and @is_measured_by(distance) {
    every refill in result { @sites.graph.agrees_with(refill) }
  }

  short = @sites.graph.short_without(leaving)
  if short.is_empty() { return [] }
  staying = @stand_ins(leaving, first_kept)

  // This isn't a `map`, since the proof can't follow one whose function has effects.
  var refills = List<Refill>()
  for at, site in short {
    invariant refills.size == at
    invariant every i in 0..at { refills[i].site == short[i] }

    refills.push(@refill(@stand_in(site, first_kept), staying, proof_only(leaving), distance))
  }

  refills
}

// The item that's measured for a site during a removal, which is the oldest that stays there.
data StandIn { site: Site, number: Size }

fn Detector.stand_in(self, site: Site, first_kept: Size) -> StandIn {
  StandIn { site, number: @group_at(site).oldest_from(first_kept) }
}

fn Detector.stand_ins(self, leaving: Set<Site>, first_kept: Size) -> List<StandIn> {
  claim @are_stand_ins(result, leaving)

  var found = List<StandIn>()
  found.reserve(@sites.graph.in_use.size)
  spec entries = @sites.graph.in_use.entries()
  spec var done = 0
  for entry in @sites.graph.in_use.iter() {
    invariant 0 <= done and done + _rest.entries().size == entries.size
    invariant every i in 0.._rest.entries().size { _rest.entries()[i].key == entries[done + i].key }
    invariant every site: Site {
      found.any(one => one.site == site)
        == (entries[..done].any(seen => seen.key == site) and not leaving.has(site))
    }

    spec done += 1
    if not leaving.has(entry.key) { found.push(@stand_in(entry.key, first_kept)) }
  }

  found
}

// Finds a site's nearest sites again, among those that stay.
fn Detector.refill<T: Owned, E>(
  self,
  own: StandIn,
  staying: [StandIn],
  leaving: ProofOnly<Set<Site>>,
  distance: fn(T, T) -> F64 fails E,
) -> Refill fails InvalidDistance | E {
  proved require @sites.graph.is_short_without(own.site, leaving), @are_stand_ins(staying, leaving)

  claim if succeeds {
    result.site == own.site and @sites.graph.is_refill(result, leaving)
  }

  claim if succeeds and @is_measured_by(distance) { @sites.graph.agrees_with(result) }

  Refill.new(own.site, @links_from(own, staying, leaving, distance), @sites.graph.k)
}

fn Detector.links_from<T: Owned, E>(
  self,
  own: StandIn,
  staying: [StandIn],
  leaving: ProofOnly<Set<Site>>,
  distance: fn(T, T) -> F64 fails E,
) -> List<Link> fails InvalidDistance | E {
  proved require @are_stand_ins(staying, leaving)

  claim if succeeds {
    @sites.graph.is_covered_by(result, [own.site] + leaving.keys())
  }

  claim if succeeds and @is_measured_by(distance) {
    every link in result { link.distance == @between(own.site, link.site) }
  }

  item = @item_of(own)
  var links = List<Link>()
  links.reserve(staying.size)
  for at, other in staying {
    invariant has_no_repeats(links)
    invariant every site: Site {
      (distance_to(links, site) is not none)
        == (site != own.site and staying[..at].any(done => done.site == site))
    }

    // No earlier stand-in is at this site. An importer's release doesn't always find that itself.
    prove not staying[..at].any(done => done.site == other.site)
    prove distance_to(links, other.site) is none
    prove every link in links { link.site != other.site }

    if other.site != own.site {
      links.push(Link { site: other.site, distance: @measure(own, item, other, distance) })
    }
  }

  links
}

// The older item goes first, as it does in insert. A function that rounds differently in the two
// directions would otherwise make and break ties.
fn Detector.measure<T: Owned, E>(
  self,
  own: StandIn,
  item: T,
  other: StandIn,
  distance: fn(T, T) -> F64 fails E,
) -> Distance fails InvalidDistance | E {
  proved require identical(item_at(@groups, own.site, own.number), item)

  claim if succeeds and @is_measured_by(distance) and own.site != other.site {
    result == @between(own.site, other.site)
  } by {
    prove @is_pair_measured_by(own.site, own.number, other.site, other.number, distance)
    prove @is_pair_measured_by(other.site, other.number, own.site, own.number, distance)
  }

  theirs = @item_of(other)
  checked(if other.number < own.number { distance(theirs, item) } else { distance(item, theirs) })
}

fn Detector.item_of(self, one: StandIn) -> read T {
  @group_at(one.site).get(one.number) else panic("a stand-in is at its site")
}

fn Detector.links_to_newcomer<T: Owned, E>(
  self,
  item: T,
  distance: fn(T, T) -> F64 fails E,
) -> List<Link> fails InvalidDistance | E {
  claim if @size() == 0 { succeeds == can_be_first(item, distance) }
  claim if succeeds { @sites.graph.is_covered_by(result, []) }
  claim if succeeds { @are_links_to(item, result, distance) }

  // An item that can't be measured would block every later one. Only that is tested here, since
  // rounding can put an item just below 0 from itself.
  if @size() == 0 {
    to_itself = distance(item, item)
    if not to_itself.is_finite() { fail InvalidDistance { distance: to_itself } }
    prove every site: Site { not @has_site(site) } by {
      prove item_at(@groups, site, @oldest_at(site)) is none
    }

    return []
  }

  var links = List<Link>()
  links.reserve(@sites.graph.in_use.size)
  spec entries = @sites.graph.in_use.entries()
  for entry in @sites.graph.in_use.iter() {
    // There's a link for each entry that's done, in the same order.
    invariant links.size + _rest.entries().size == entries.size
    invariant every i in 0.._rest.entries().size {
      _rest.entries()[i].key == entries[links.size + i].key
    }

    invariant every i in 0..links.size { links[i].site == entries[i].key }

    site = entry.key
    links.push(Link { site, distance: checked(distance(@group_at(site).oldest.item, item)) })
  }

  links
}

// The site that a newcomer with these links would join, if it's a duplicate.
fn duplicate_site(links: [Link]) -> Site? { links.first_where(link => link.distance == 0.0)?.site }

fn checked(distance: F64) -> Distance fails InvalidDistance {
  Distance.of(distance) else fail InvalidDistance { distance }
}
