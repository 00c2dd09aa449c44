// The score of every site, and the repair that follows each edit.
//
// An edit spreads in three steps, and each stops wherever a value comes out as it was:
//   1. A neighborhood depends on the sites in its list.
//   2. A sparseness depends on the neighborhood, and on the neighbors' radii.
//   3. A score depends on the neighborhood, its own sparseness, and the neighbors' sparseness.
//
// Each value is worked out again from its inputs, and never adjusted by a difference, so rounding
// errors don't build up.

part proofs/scores

import ./definition { Sparseness, defined_score, is_sparseness, sparseness_at, value_at }
import ./formula { Score, score_of, sparseness_from_radii }
import ./graph { Graph, Refill }
import ./nearest { Distance, Link, NeighborCount, Site }
import ./neighborhood { Neighborhood, count_at, is_neighborhood, neighborhood_of }
import ./removal { Removal }

// Each list has an entry for each site. A site that has been removed has a count of 0.
pub type Scores {
  pub readonly graph: Graph,
  // No neighbor counts as nearer than this in a sparseness. It's 0 if the caller gave none.
  pub readonly smallest_distance: Distance,
  pub readonly counts: List<Size> = [],
  pub readonly neighborhoods: List<Neighborhood> = [],
  // A copy of each neighborhood's radius, packed together for the loops that read many of them.
  pub readonly radii: List<Distance> = [],
  pub readonly sparseness: List<Sparseness> = [],
  pub readonly scores: List<Score> = [],
  // The sites whose scores the last edit worked out.
  pub readonly rescored: Set<Site> = Set(),
}

// No value is stale: each is what its definition gives for the lists and counts as they are now.
pub spec fn Scores.is_valid(self) -> Bool {
  @is_well_formed() and every site: Site {
    if @graph.has(site) {
      @has_right_neighborhood(site) and @has_right_sparseness(site) and @has_right_score(site)
    }
  }
}

pub spec fn Scores.is_well_formed(self) -> Bool {
  size = @graph.nearest.size
  @graph.is_valid()
    and size
      == @counts.size
      == @neighborhoods.size
      == @radii.size
      == @sparseness.size
      == @scores.size
    and (every site in 0..size { @graph.has(site) == (@counts[site] > 0) })
    and every site in 0..size { @radii[site] == @neighborhoods[site].radius }
}

pub spec fn Scores.has_right_neighborhood(self, site: Site) -> Bool {
  site < min(@neighborhoods.size, @graph.nearest.size)
    and is_neighborhood(
      @neighborhoods[site],
      site,
      @graph.nearest[site].links,
      @counts,
      @graph.k,
      @smallest_distance,
    )
}

pub spec fn Scores.has_right_sparseness(self, site: Site) -> Bool {
  site < min(@neighborhoods.size, @sparseness.size)
    and is_sparseness(@sparseness[site], @neighborhoods[site], @radii, @smallest_distance)
}

pub spec fn Scores.has_right_score(self, site: Site) -> Bool {
  site < min(@neighborhoods.size, min(@sparseness.size, @scores.size))
    and @scores[site]
      == defined_score(@sparseness[site], @neighborhoods[site].neighbors, @sparseness)
}

// An edit affects the sites that it edits, a site whose neighborhood has changed, and a site that
// has a neighbor whose radius or sparseness has changed.
spec fn Scores.is_affected(self, site: Site, before: Scores, edited: [Site]) -> Bool {
  edited.has(site)
    or @neighborhoods.get(site) != before.neighborhoods.get(site)
    or any other: Site {
      @sees(site, other)
        and (value_at(@radii, other) != value_at(before.radii, other)
          or sparseness_at(@sparseness, other) != sparseness_at(before.sparseness, other))
    }
}

spec fn Scores.all_are_affected(self, sites: Set<Site>, before: Scores, edited: [Site]) -> Bool {
  every site in sites { @is_affected(site, before, edited) }
}

// The other site is within this one's radius.
pub spec fn Scores.sees(self, site: Site, other: Site) -> Bool {
  site < @radii.size and @graph.listed(site, other) is some(distance) and distance <= @radii[site]
}

pub spec fn Scores.has_same_settings(self, before: Scores) -> Bool {
  @graph.k == before.graph.k and identical(@smallest_distance, before.smallest_distance)
}

// The counts are as they were, apart from this one.
pub spec fn Scores.has_new_count(self, before: Scores, site: Site, count: Size) -> Bool {
  @has_same_settings(before) and every other: Site {
    count_at(@counts, other) == if other == site { count } else { count_at(before.counts, other) }
  }
}

pub fn Scores.new(k: NeighborCount, smallest_distance: Distance) -> Scores {
  claim result.is_valid() and result.counts.is_empty() and result.graph.k == k
  claim identical(result.smallest_distance, smallest_distance)

  Scores { graph: Graph.new(k), smallest_distance }
}

// Adds a site with one item, given its links to all of the others.
pub fn Scores.add_site(edit self, links: [Link]) -> Site {
  proved require @is_valid(), @graph.is_covered_by(links, [])

  claim @is_valid() and @has_new_count(old self, result, 1)
  claim result == (old @graph).next_site() and not (old @graph).has(result)
  claim result <= old @counts.size and @counts.size == max(old @counts.size, result + 1)
  claim identical(
    @graph.measured,
    (old @graph.measured).with_links_from(result, links).with_links_to(result, links),
  )

  site = @graph.add(links)
  @counts.grow_to(site + 1, 0)
  @neighborhoods.grow_to(site + 1, Neighborhood {})
  @radii.grow_to(site + 1, 0.0)
  @sparseness.grow_to(site + 1, Sparseness {})
  @scores.grow_to(site + 1, 1.0)
  @counts[site] = 1
  listers = @graph.listers(site)
  proof the_rest_carries_over(old self, self, [site], listers)
  @repair([site], listers)
  site
}

pub fn Scores.set_count(edit self, site: Site, count: Size) {
  require count >= 1
  proved require @is_valid(), @graph.has(site)

  claim @is_valid() and @has_new_count(old self, site, count)
  claim identical(@graph, old @graph)

  @counts[site] = count
  listers = @graph.listers(site)

  // Only this site and its listers can have a wrong neighborhood now.
  proof the_rest_carries_over(old self, self, [site], listers)
  @repair([site], listers)
}

// Takes items from any number of sites, and repairs once.
pub fn Scores.remove_items(edit self, removal: Removal, take refills: List<Refill>) {
  proved require @is_valid(), @graph.can_remove(removal.leaving, refills)
  proved require every site, _ in removal.left { @graph.has(site) }

  claim @is_valid() and @has_same_settings(old self) and @counts.size == old @counts.size
  claim every site in 0..@counts.size {
    @counts[site] == (removal.left.get(site) else (old @counts)[site])
  }

  claim if every refill in refills { (old @graph).agrees_with(refill) } {
    @graph.measured.is_same_as(old @graph.measured)
  }

  var edited = removal.left.keys()
  var listers = @graph.with_listers(edited)
  edited.retain(site => not removal.leaving.has(site))
  listers.retain(site => not removal.left.has(site))
  @graph.remove(removal.leaving, refills)
  spec removed = self
  for site, count in removal.left {
    invariant identical(self, Scores {
      ..removed,
      counts: @counts,
      neighborhoods: @neighborhoods,
      radii: @radii,
    })

    invariant @counts.size == @neighborhoods.size == @radii.size == old @counts.size
    invariant every other in 0..@counts.size {
      @counts[other]
        == if _rest.has(other) {
          (old @counts)[other]
        } else {
          removal.left.get(other) else (old @counts)[other]
        }
    }

    invariant every other in 0..@counts.size {
      @radii[other] == @neighborhoods[other].radius
        and (removal.leaving.has(other) or @has_same_values(old self, other))
    }

    @counts[site] = count
    if count == 0 {
      @neighborhoods[site] = Neighborhood {}
      @radii[site] = 0.0
    }
  }

  prove @is_well_formed()
  prove every site: Site {
    if @graph.has(site) and not edited.has(site) and not listers.has(site) {
      @is_untouched(old self, site)
    }
  } by {
    // Without this lemma, the search is too long for an importer that claims `terminates`.
    the_removal_misses(old self, self, removal, site)
  }

  proof the_rest_carries_over(old self, self, edited, listers)
  @repair(edited, listers)
}

// The edited sites gained or lost items and are still here, so they're rescored in any case. The
// listers are the other sites whose lists the edit reached, so their neighborhoods may be wrong.
fn Scores.repair(edit self, edited: [Site], listers: [Site]) {
  proved require @can_be_repaired(edited, listers)
  proved require edited.all_distinct(site => site), listers.all_distinct(site => site)
  proved require every site in listers { not edited.has(site) }

  claim @is_valid() and @has_same_inputs(old self)

  // Only the affected scores are worked out, and no other changes.
  claim @all_are_affected(@rescored, old self, edited)
  claim every site in 0..@scores.size {
    @rescored.has(site) or identical(@scores[site], (old @scores)[site])
  }

  var stale = Set.of(edited)
  @repair_neighborhoods(edited, edit stale, proof_only(old self), proof_only(edited))
  @repair_neighborhoods(listers, edit stale, proof_only(old self), proof_only(edited))

  // Step 2 visits the sites that step 1 made stale. Those that it adds go after them in the set.
  spec unsure = stale.keys()
  unsure_count = stale.size
  for at in 0..unsure_count {
    invariant starts_with(stale, unsure)
    invariant @is_in_step_2(stale) and @has_same_inputs(old self)
    invariant every other in unsure { stale.has(other) }
    invariant every other: Site {
      if @graph.has(other) { @has_right_sparseness(other) or unsure[at..].has(other) }
    }

    // Each site is repaired once here too, so a change that made a site stale is never undone.
    invariant @all_are_affected(stale, old self, edited)
    invariant every i in at..unsure.size {
      identical(@sparseness[unsure[i]], (old @sparseness)[unsure[i]])
    }

    spec last = self
    spec last_stale = stale
    site = stale.key_at(at)
    @repair_sparseness(site, edit stale)
    proof step_2_adds_the_affected(old self, last, self, edited, site, last_stale, stale)
  }

  @rescore(stale)
  @rescored = stale
}

// Step 1, for these sites. Proofs are also given the scores as they were before the repair, and the
// edited sites.
inline fn Scores.repair_neighborhoods(
  edit self,
  sites: [Site],
  edit stale: Set<Site>,
  before: ProofOnly<Scores>,
  edited: ProofOnly<List<Site>>,
) {
  proved require @is_in_step_1(stale), @all_are_affected(stale, before, edited)
  proved require sites.all_distinct(site => site)
  proved require every site in sites { @graph.has(site) and @has_same_neighborhood(before, site) }

  claim @is_in_step_1(stale) and @all_are_affected(stale, before, edited)
  claim @has_mended(old self, sites)

  for at, site in sites {
    // Each site is repaired once, so a change that made a site stale is never undone.
    invariant @is_in_step_1(stale) and @all_are_affected(stale, before, edited)

    // Just the sites that are done have been mended.
    invariant @has_mended(old self, sites[..at])

    spec last = self
    spec last_stale = stale
    @repair_neighborhood(site, edit stale)
    proof step_1_adds_the_affected(before, last, self, edited, site, last_stale, stale)
  }
}

fn Scores.repair_neighborhood(edit self, site: Site, edit stale: Set<Site>) {
  proved require @is_in_step_1(stale), @graph.has(site)

  claim @is_in_step_1(stale) and @has_same_inputs(old self)
  claim every other: Site {
    @has_right_neighborhood(other) == (other == site or (old self).has_right_neighborhood(other))
  }

  claim @is_after_step_1(old self, site, old stale, stale)

  current = neighborhood_of(
    site,
    @graph.nearest[site].links,
    @graph.k,
    @smallest_distance,
    proof_only(@counts),
    other => @counts[other],
  )
  proof neighborhood.an_equal_one_will_do(
    current,
    @neighborhoods[site],
    site,
    @graph.nearest[site].links,
    @counts,
    @graph.k,
    @smallest_distance,
  )
  if current == @neighborhoods[site] { return }
  stale.add(site)
  if current.radius != @radii[site] {
    @add_reverse_neighbors(site, edit stale)
    @radii[site] = current.radius
  }

  @neighborhoods[site] = current
  proof step_1_misses_nothing(old self, self, site, old stale, stale)
}

fn Scores.repair_sparseness(edit self, site: Site, edit stale: Set<Site>) {
  proved require @is_in_step_2(stale), stale.has(site)

  claim @is_in_step_2(stale) and @has_same_inputs(old self)
  claim stale.has_all(old stale) and starts_with(stale, (old stale).keys())
  claim every other: Site {
    @has_right_sparseness(other) == (other == site or (old self).has_right_sparseness(other))
  }

  claim @is_after_step_2(old self, site, old stale, stale)

  current = sparseness_from_radii(@neighborhoods[site], @radii, @smallest_distance)
  if current == @sparseness[site] { return }
  @sparseness[site] = current
  @add_reverse_neighbors(site, edit stale)
  proof step_2_misses_nothing(old self, self, site, old stale, stale)
}

fn Scores.rescore(edit self, stale: Set<Site>) {
  claim identical(self, Scores { ..old self, scores: @scores }) and @scores.size == old @scores.size
  claim every site in stale { @has_right_score(site) }
  claim every site in 0..@scores.size {
    stale.has(site) or identical(@scores[site], (old @scores)[site])
  }

  for site in stale {
    @scores[site] = score_of(@sparseness[site], @neighborhoods[site].neighbors, @sparseness)
  }
}

// Adds the sites that have this one as a neighbor. In step 1 some of their radii are out of date,
// but any site whose radius is about to change is added in its own turn.
pub fn Scores.add_reverse_neighbors(self, site: Site, edit stale: Set<Site>) {
  proved require @graph.reverses_match(), site < @graph.nearest.size

  claim every other: Site {
    stale.has(other) == ((old stale).has(other) or @sees(other, site))
  }

  claim starts_with(stale, (old stale).keys())

  for link in @graph.listed_by[site] {
    // A set adds at its end.
    invariant starts_with(stale, (old stale).keys())

    if link.distance <= @radii[link.site] { stale.add(link.site) }
  }
}
