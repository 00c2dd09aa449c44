// Works out what one more item would score, without adding it.
//
// This takes the steps of a repair (see scores.stet), but only as far as the newcomer's own score
// needs, and keeps the new values to one side. It uses the same formulas, on the same neighbors in
// the same order, so it rounds exactly as the repair would.

part proofs/forecast

import ./definition { Sparseness, defined_ratio, sparseness_at, value_at }
import ./formula { Score, density_ratio, mean_ratio, sparseness_from_revised_radii }
import ./measured { Measured }
import ./nearest { Distance, Link, Nearest, Site, distance_to, within }
import ./neighborhood { NeighborSite, Neighborhood, count_at, is_neighborhood, neighborhood_of }
import ./radii { RevisedRadii }
import ./scores { Scores }

// There's a density ratio for each neighbor.
pub data Forecast { score: Score, neighbors: List<NeighborSite>, ratios: List<Score> }

// The items at this site have exactly what was forecast.
pub spec fn Forecast.came_true(self, after: Scores, site: Site) -> Bool {
  after.is_well_formed()
    and after.graph.has(site)
    and @score == after.scores[site]
    and @neighbors == after.neighborhoods[site].neighbors
    and @ratios.size == @neighbors.size
    and every i, near in @neighbors {
      @ratios[i]
        == defined_ratio(after.sparseness[site], sparseness_at(after.sparseness, near.site))
    }
}

// `after` has one more item at this site and these distances between sites, and nothing is stale.
// This doesn't say how it got there, so the forecast is checked against the definitions.
pub spec fn has_arrived(after: Scores, now: Scores, site: Site, measured: Measured) -> Bool {
  after.is_valid()
    and after.has_same_settings(now)
    and has_one_more(after.counts, now.counts, site)
    and identical(after.graph.measured, measured)
}

spec fn has_one_more(counts: [Size], before: [Size], site: Site) -> Bool {
  every other: Site {
    count_at(counts, other) == count_at(before, other) + Int(other == site)
  }
}

// The distances between sites, once there's a new one with these links.
pub spec fn measured_with(now: Scores, links: [Link]) -> Measured {
  site = now.graph.next_site()
  now.graph.measured.with_links_from(site, links).with_links_to(site, links)
}

// What Scores.add_site would give, for the same links.
pub fn of_new_site(now: Scores, links: [Link]) -> Forecast {
  proved require now.is_valid(), now.graph.is_covered_by(links, [])

  spec measured = measured_with(now, links)

  claim every after: Scores {
    if has_arrived(after, now, now.graph.next_site(), measured) {
      result.came_true(after, now.graph.next_site())
    }
  }

  // Ties go by site, so the number that it would get decides the order of the sums that it's in.
  site = now.graph.next_site()
  var draft = Draft.new(now, site, Nearest.among(links, now.graph.k))
  for at, link in links {
    // Each neighborhood that's been worked out is the one that its site would have.
    invariant draft.is_right_so_far(now, measured) and draft.is_drawn_from(now, site)
    invariant every done in links[..at] {
      draft.neighborhoods.has(done.site) or done.distance > now.graph.nearest[done.site].horizon
    }

    if link.distance <= now.graph.nearest[link.site].horizon {
      var nearest = copy now.graph.nearest[link.site]
      _ = nearest.admit(Link { site, distance: link.distance }, now.graph.k)
      proof a_list_that_admits_it(now, links, link, nearest, draft.counts_for_proofs)
      draft.revise(now, link.site, nearest)
    }
  }

  proof a_new_site_changes_no_other(draft, now, links)
  draft.forecast(now)
}

// What Scores.set_count would give, for one more item at this site.
pub fn of_duplicate(now: Scores, site: Site) -> Forecast {
  proved require now.is_valid(), now.graph.has(site)

  claim every after: Scores {
    if has_arrived(after, now, site, now.graph.measured) { result.came_true(after, site) }
  }

  var draft = Draft.new(now, site, now.graph.nearest[site])
  for lister in now.graph.listed_by[site] {
    // The same holds as for a new site.
    invariant draft.is_right_so_far(now, now.graph.measured) and draft.is_drawn_from(now, site)

    proof a_list_is_still_complete(now, site, lister.site, draft.counts_for_proofs)
    draft.revise(now, lister.site, now.graph.nearest[lister.site])
  }

  proof a_duplicate_changes_no_other(draft, now)
  draft.forecast(now)
}

// What the sites would be like with the newcomer there. It only holds what would change, since a
// list with an entry for each site is as long as the most that there have ever been.
type Draft {
  // The newcomer's, and how many items it would have.
  site: Site,
  count: Size,
  radii: RevisedRadii,
  // Those of the newcomer's site, and of the sites that would list it. No other would change.
  neighborhoods: Map<Site, Neighborhood> = Map(),
  // The sites that have a neighbor whose radius would change.
  stale: Set<Site> = Set(),
  // Every count as it would be, with room for a site that has never been used.
  counts_for_proofs: ProofOnly<List<Size>>,
}

// Puts the newcomer at a site, which would have this list.
fn Draft.new(now: Scores, site: Site, nearest: Nearest) -> Draft {
  proved require now.is_valid(), site <= now.counts.size
  proved require every link in nearest.links { now.graph.has(link.site) }

  claim result.is_drawn_from(now, site)
  claim every measured: Measured {
    if is_complete(nearest, site, result.counts_for_proofs, measured, now) {
      result.is_right_so_far(now, measured)
    }
  }

  count: Size = (now.counts.get(site) else 0) + 1

  // About as many sites would list the newcomer as it lists.
  expected = nearest.links.size + 1
  var draft = Draft {
    site,
    count,
    radii: RevisedRadii.new(now.radii, expected),
    counts_for_proofs: proof_only((now.counts + [0]).with_item_at(site, count)),
  }

  draft.neighborhoods.reserve(expected)

  // This makes no site stale, since any that has this one as a neighbor is revised anyway.
  own = draft.neighborhood_from(now, site, nearest)
  draft.radii.set(site, own.radius)
  draft.neighborhoods[site] = own
  draft
}

fn Draft.neighborhood_from(self, now: Scores, site: Site, nearest: Nearest) -> Neighborhood {
  proved require now.is_valid(), @has_counts_over(now), site == @site or now.graph.has(site)
  proved require every link in nearest.links { link.site == @site or now.graph.has(link.site) }

  claim is_neighborhood(
    result, site, nearest.links, @counts_for_proofs, now.graph.k, now.smallest_distance,
  )

  neighborhood_of(
    site,
    nearest.links,
    now.graph.k,
    now.smallest_distance,
    @counts_for_proofs,
    other => {
      if other == @site { @count } else { now.counts[other] }
    },
  )
}

// Works out the neighborhood of a site that would have this list.
fn Draft.revise(edit self, now: Scores, site: Site, nearest: Nearest) {
  proved require now.is_valid(), now.graph.has(site), @is_drawn_from(now, @site)
  proved require every link in nearest.links { link.site == @site or now.graph.has(link.site) }

  claim @is_drawn_from(now, old @site) and identical(@counts_for_proofs, old @counts_for_proofs)
  claim every other: Site {
    @neighborhoods.has(other) == (other == site or (old @neighborhoods).has(other))
  }

  claim every measured: Measured {
    if (old self).is_right_so_far(now, measured)
        and is_complete(nearest, site, @counts_for_proofs, measured, now) {
      @is_right_so_far(now, measured)
    }
  }

  around = @neighborhood_from(now, site, nearest)
  if around.radius != @radii.at(site) {
    now.add_reverse_neighbors(site, edit @stale)
    @radii.set(site, around.radius)
  }

  @neighborhoods[site] = around
}

fn Draft.sparseness(self, now: Scores, site: Site) -> Sparseness {
  claim every after: Scores {
    if @agrees_with(now, after) and after.graph.has(site) { result == after.sparseness[site] }
  } by {
    sparseness_is_foreseen(self, now, after, site)
  }

  around = @neighborhoods.get(site) else {
    if not @stale.has(site) { return now.sparseness[site] }
    now.neighborhoods[site]
  }

  sparseness_from_revised_radii(around, @radii, now.smallest_distance)
}

fn Draft.forecast(self, now: Scores) -> Forecast {
  claim every after: Scores {
    if @agrees_with(now, after) { result.came_true(after, @site) }
  }

  own = @sparseness(now, @site)
  neighbors = @neighborhoods[@site].neighbors

  // This isn't a `map`, since a claim that calls this couldn't follow one with a `proved require`.
  var ratios = List<Score>()
  ratios.reserve(neighbors.size)
  spec var theirs = List<Sparseness>()
  for at, near in neighbors {
    invariant ratios.size == theirs.size == at
    invariant every i in 0..at { identical(ratios[i], defined_ratio(own, theirs[i])) }
    invariant every after: Scores {
      every i in 0..at {
        if @agrees_with(now, after) and after.graph.has(neighbors[i].site) {
          theirs[i] == after.sparseness[neighbors[i].site]
        }
      }
    }

    sparseness = @sparseness(now, near.site)
    ratios.push(density_ratio(own, sparseness))
    spec theirs += [sparseness]
  }

  made = Forecast { score: mean_ratio(neighbors, ratios), neighbors, ratios }
  prove every after: Scores {
    if @agrees_with(now, after) { made.came_true(after, @site) }
  } by {
    score_is_foreseen(self, now, after, own, theirs, made)
  }

  made
}
