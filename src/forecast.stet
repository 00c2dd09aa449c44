// Works out what one more item would score, without adding it.
//
// This takes the steps of a repair (see scores.stet), but only as far as the newcomer's own score
// needs, and keeps the new values to one side. It uses the same formulas, on the same neighbors in
// the same order, so it rounds exactly as the repair would.

part proofs/forecast

import ./definition { Sparseness, defined_ratio, sparseness_at, value_at }
import ./formula { Score, density_ratio, mean_ratio, revised_sparseness }
import ./measured { Measured }
import ./nearest { Distance, Link, Nearest, Site, distance_to, within }
import ./neighborhood { Neighbor, Neighborhood, count_at, is_neighborhood, neighborhood_of }
import ./scores { Scores }

// There's a density ratio for each neighbor.
pub data Forecast { score: Score, neighbors: List<Neighbor>, ratios: List<Score> }

// The items at this site have exactly what was forecast.
pub spec fn Forecast.came_true(self, after: Scores, site: Site) -> Bool {
  after.is_well_formed()
    and after.graph.has(site)
    and @score == after.scores[site]
    and @neighbors == after.neighborhoods[site].neighbors
    and @ratios.size == @neighbors.size
    and every i, near in @neighbors {
      @ratios[i]
        == defined_ratio(after.sparseness[site], sparseness_at(after.sparseness, near.site))
    }
}

// `after` has one more item at this site and these distances between sites, and nothing is stale.
// This doesn't say how it got there, so the forecast is checked against the definitions.
pub spec fn has_arrived(after: Scores, now: Scores, site: Site, measured: Measured) -> Bool {
  after.is_valid()
    and after.has_same_settings(now)
    and has_one_more(after.counts, now.counts, site)
    and identical(after.graph.measured, measured)
}

spec fn has_one_more(counts: [Size], before: [Size], site: Site) -> Bool {
  every other: Site {
    count_at(counts, other) == count_at(before, other) + Int(other == site)
  }
}

// The distances between sites, once there's a new one with these links.
pub spec fn measured_with(now: Scores, links: [Link]) -> Measured {
  site = now.graph.next_site()
  now.graph.measured.with_links_from(site, links).with_links_to(site, links)
}

// What Scores.add_site would give, for the same links.
pub fn of_new_site(now: Scores, links: [Link]) -> Forecast {
  proved require now.is_valid(), now.graph.is_covered_by(links, [])

  spec measured = measured_with(now, links)

  claim every after: Scores {
    if has_arrived(after, now, now.graph.next_site(), measured) {
      result.came_true(after, now.graph.next_site())
    }
  }

  // Ties go by site, so the number that it would get decides the order of the sums that it's in.
  site = now.graph.next_site()
  var draft = Draft.new(now, site, Nearest.among(links, now.graph.k))
  for at, link in links {
    // Each neighborhood that's been worked out is the one that its site would have.
    invariant draft.is_right_so_far(now, measured) and draft.is_drawn_from(now, site)
    invariant every done in links[..at] {
      draft.neighborhoods.has(done.site) or done.distance > now.graph.nearest[done.site].horizon
    }

    if link.distance <= now.graph.nearest[link.site].horizon {
      var nearest = copy now.graph.nearest[link.site]
      _ = nearest.admit(Link { site, distance: link.distance }, now.graph.k)
      proof a_list_that_admits_it(now, links, link, nearest, draft.counts)
      draft.revise(now, link.site, nearest)
    }
  }

  proof a_new_site_changes_no_other(draft, now, links)
  draft.forecast(now)
}

// What Scores.set_count would give, for one more item at this site.
pub fn of_duplicate(now: Scores, site: Site) -> Forecast {
  proved require now.is_valid(), now.graph.has(site)

  claim every after: Scores {
    if has_arrived(after, now, site, now.graph.measured) { result.came_true(after, site) }
  }

  var draft = Draft.new(now, site, now.graph.nearest[site])
  for lister in now.graph.listed_by[site] {
    // The same holds as for a new site.
    invariant draft.is_right_so_far(now, now.graph.measured) and draft.is_drawn_from(now, site)

    proof a_list_is_still_complete(now, site, lister.site, draft.counts)
    draft.revise(now, lister.site, now.graph.nearest[lister.site])
  }

  proof a_duplicate_changes_no_other(draft, now)
  draft.forecast(now)
}

// What the sites would be like with the newcomer there. It only holds what would change, since a
// list with an entry for each site is as long as the most that there have ever been.
type Draft {
  // The newcomer's.
  site: Site,
  counts: ProofOnly<List<Size>>,
  radii: ProofOnly<List<Distance>>,
  // The newcomer's radius, and the others that would change.
  new_radii: Map<Site, Distance>,
  // Those of the newcomer's site, and of the sites that would list it. No other would change.
  neighborhoods: Map<Site, Neighborhood>,
  // The sites that have a neighbor whose radius would change.
  stale: Set<Site>,
}

// Puts the newcomer at a site, which would have this list.
fn Draft.new(now: Scores, site: Site, nearest: Nearest) -> Draft {
  proved require now.is_valid(), site <= now.counts.size

  claim result.is_drawn_from(now, site)
  claim every measured: Measured {
    if is_complete(nearest, site, result.counts, measured, now) {
      result.is_right_so_far(now, measured)
    }
  }

  // Each list has one more entry, in case the newcomer needs a site that has never been used.
  spec counts = (now.counts + [0]).with_item_at(site, count_at(now.counts, site) + 1)
  own = neighborhood_with(now, site, site, nearest, proof_only(counts))
  spec radii = (now.radii + [0.0]).with_item_at(site, own.radius)

  // About as many sites would list the newcomer as it lists.
  var new_radii = Map<Site, Distance>(), neighborhoods = Map<Site, Neighborhood>()
  new_radii.reserve(nearest.links.size + 1)
  neighborhoods.reserve(nearest.links.size + 1)

  // This makes no site stale, since any that has this one as a neighbor is revised anyway.
  new_radii[site] = own.radius
  neighborhoods[site] = own
  Draft {
    site,
    counts: proof_only(counts),
    radii: proof_only(radii),
    new_radii,
    neighborhoods,
    stale: Set(),
  }
}

// The neighborhood of a site that had this list, if the newcomer's site had one more item.
fn neighborhood_with(
  now: Scores,
  newcomer: Site,
  site: Site,
  nearest: Nearest,
  counts: ProofOnly<List<Size>>,
) -> Neighborhood {
  claim is_neighborhood(result, site, nearest.links, counts, now.graph.k, now.smallest_distance)

  joined = (now.counts.get(newcomer) else 0) + 1
  neighborhood_of(site, nearest.links, now.graph.k, now.smallest_distance, counts, other => {
    if other == newcomer { joined } else { now.counts[other] }
  })
}

// Works out the neighborhood of a site that would have this list.
fn Draft.revise(edit self, now: Scores, site: Site, nearest: Nearest) {
  proved require now.is_valid(), now.graph.has(site), @is_drawn_from(now, @site)

  claim @is_drawn_from(now, old @site) and identical(@counts, old @counts)
  claim every other: Site {
    @neighborhoods.has(other) == (other == site or (old @neighborhoods).has(other))
  }

  claim every measured: Measured {
    if (old self).is_right_so_far(now, measured)
        and is_complete(nearest, site, @counts, measured, now) {
      @is_right_so_far(now, measured)
    }
  }

  around = neighborhood_with(now, @site, site, nearest, @counts)
  if around.radius != (@new_radii.get(site) else now.radii[site]) {
    now.add_reverse_neighbors(site, edit @stale)
    @new_radii[site] = around.radius
    @radii = proof_only(@radii.with_item_at(site, around.radius))
  }

  @neighborhoods[site] = around
}

fn Draft.sparseness(self, now: Scores, site: Site) -> Sparseness {
  claim every after: Scores {
    if @agrees_with(now, after) and after.graph.has(site) { result == after.sparseness[site] }
  } by {
    sparseness_is_foreseen(self, now, after, site)
  }

  if @neighborhoods.get(site) is some(around) {
    revised_sparseness(around, now.radii, @new_radii, now.smallest_distance, @radii)
  } else if @stale.has(site) {
    revised_sparseness(
      now.neighborhoods[site],
      now.radii,
      @new_radii,
      now.smallest_distance,
      @radii,
    )
  } else {
    now.sparseness[site]
  }
}

fn Draft.forecast(self, now: Scores) -> Forecast {
  claim every after: Scores {
    if @agrees_with(now, after) { result.came_true(after, @site) }
  }

  own = @sparseness(now, @site)
  neighbors = @neighborhoods[@site].neighbors
  ratios = neighbors.map(near => density_ratio(own, @sparseness(now, near.site)))
  made = Forecast { score: mean_ratio(neighbors, ratios), neighbors, ratios }
  spec theirs = neighbors.map(near => @sparseness(now, near.site))
  prove every after: Scores {
    if @agrees_with(now, after) { made.came_true(after, @site) }
  } by {
    score_is_foreseen(self, now, after, own, theirs, made)
  }

  made
}
