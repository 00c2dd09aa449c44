// Works out what one more item would score, without adding it.
//
// This takes the steps of a repair (see scores.stet), but only as far as the newcomer's own score
// needs, and keeps the new values to one side. It uses the same formulas, on the same neighbors in
// the same order, so it rounds exactly as the repair would.

import ./definition { Sparseness }
import ./formula { Score, density_ratio, mean_ratio, sparseness_of }
import ./nearest { Distance, Link, Nearest, Site }
import ./neighborhood { Neighbor, Neighborhood, neighborhood_of }
import ./scores { Scores }

// There's a density ratio for each neighbor.
pub data Forecast { score: Score, neighbors: List<Neighbor>, ratios: List<Score> }

// What Scores.add_site would give, for the same links.
pub fn of_new_site(now: Scores, links: [Link]) -> Forecast {
  proved require now.is_valid(), now.graph.is_covered_by(links, [])

  // Ties go by site, so the number that it would get decides the order of the sums that it's in.
  site = now.graph.next_site()
  var draft = Draft.new(now, site, Nearest.among(links, now.graph.k))
  for link in links {
    if link.distance <= now.graph.nearest[link.site].horizon {
      var nearest = copy now.graph.nearest[link.site]
      _ = nearest.admit(Link { site, distance: link.distance }, now.graph.k)
      draft.revise(now, link.site, nearest)
    }
  }

  draft.forecast(now, site)
}

// What Scores.set_count would give, for one more item at this site.
pub fn of_duplicate(now: Scores, site: Site) -> Forecast {
  proved require now.is_valid(), now.graph.has(site)

  var draft = Draft.new(now, site, now.graph.nearest[site])
  for lister in now.graph.listed_by[site] {
    draft.revise(now, lister.site, now.graph.nearest[lister.site])
  }

  draft.forecast(now, site)
}

// What the sites would be like with the newcomer there.
type Draft {
  counts: List<Size>,
  radii: List<Distance>,
  // Those of the newcomer's site, and of the sites that would list it. No other would change.
  neighborhoods: Map<Site, Neighborhood>,
  // The sites that have a neighbor whose radius would change.
  stale: Set<Site>,
}

// Puts the newcomer at a site, which would have this list.
fn Draft.new(now: Scores, site: Site, nearest: Nearest) -> Draft {
  var counts = extended(now.counts, 0), radii = extended(now.radii, 0.0)
  counts[site] += 1
  own = neighborhood_of(site, nearest.links, counts, now.graph.k, now.smallest_distance)

  // This makes no site stale, since any that has this one as a neighbor is revised anyway.
  radii[site] = own.radius
  var neighborhoods = Map<Site, Neighborhood>()
  neighborhoods[site] = own
  Draft { counts, radii, neighborhoods, stale: Set() }
}

// A copy with one more entry, in case the newcomer needs a site that has never been used.
fn extended<T: Plain>(values: [T], last: T) -> List<T> {
  var longer = List<T>()
  longer.reserve(values.size + 1)
  longer.extend(values)
  longer.push(last)
  longer
}

// Works out the neighborhood of a site that would have this list.
fn Draft.revise(edit self, now: Scores, site: Site, nearest: Nearest) {
  proved require now.is_valid(), now.graph.has(site)

  around = neighborhood_of(site, nearest.links, @counts, now.graph.k, now.smallest_distance)
  if around.radius != @radii[site] {
    now.add_reverse_neighbors(site, edit @stale)
    @radii[site] = around.radius
  }

  @neighborhoods[site] = around
}

fn Draft.sparseness(self, now: Scores, site: Site) -> Sparseness {
  if @neighborhoods.get(site) is some(around) {
    sparseness_of(around, @radii, now.smallest_distance)
  } else if @stale.has(site) {
    sparseness_of(now.neighborhoods[site], @radii, now.smallest_distance)
  } else {
    now.sparseness[site]
  }
}

fn Draft.forecast(self, now: Scores, site: Site) -> Forecast {
  own = @sparseness(now, site)
  neighbors = @neighborhoods[site].neighbors
  ratios = neighbors.map(near => density_ratio(own, @sparseness(now, near.site)))
  Forecast { score: mean_ratio(neighbors, ratios), neighbors, ratios }
}
