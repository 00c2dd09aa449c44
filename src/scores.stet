// The score of every site, and the repair that follows each edit.
//
// An edit spreads in three steps, and each stops wherever a value comes out as it was:
//   1. A neighborhood depends on the sites in its list.
//   2. A sparseness depends on the neighborhood, and on the neighbors' radii.
//   3. A score depends on the neighborhood, its own sparseness, and the neighbors' sparseness.
//
// Each value is worked out again from its inputs, and never adjusted by a difference, so rounding
// errors don't build up.

import ./formula { Score, score_of, sparseness_of }
import ./graph { Graph, Refill }
import ./nearest { Distance, Link, NeighborCount, Site }
import ./neighborhood { Neighborhood, neighborhood_of }

// Each list has an entry for each site. A site that has been removed has a count of 0.
pub type Scores {
  pub readonly graph: Graph,
  counts: List<Size> = [],
  pub readonly neighborhoods: List<Neighborhood> = [],
  // A copy of each neighborhood's radius, packed together for the loops that read many of them.
  radii: List<Distance> = [],
  pub readonly sparseness: List<Distance> = [],
  pub readonly scores: List<Score> = [],
  // The sites whose scores the last edit worked out.
  pub readonly rescored: Set<Site> = Set(),
}

pub fn Scores.new(k: NeighborCount) -> Scores { Scores { graph: Graph.new(k) } }

// Adds a site with one item, given its links to all of the others.
pub fn Scores.add_site(edit self, links: [Link]) -> Site {
  site = @graph.add(links)
  @counts.grow_to(site + 1, 0)
  @neighborhoods.grow_to(site + 1, Neighborhood {})
  @radii.grow_to(site + 1, 0.0)
  @sparseness.grow_to(site + 1, 0.0)
  @scores.grow_to(site + 1, 1.0)
  @set_count(site, 1)
  site
}

pub fn Scores.set_count(edit self, site: Site, count: Size) {
  require count >= 1

  @counts[site] = count
  @repair(site, @graph.listers(site))
}

pub fn Scores.remove_site(edit self, site: Site, take refills: List<Refill>) {
  listers = @graph.listers(site)
  @graph.remove(site, refills)
  @counts[site] = 0
  @neighborhoods[site] = Neighborhood {}
  @radii[site] = 0.0
  @repair(none, listers)
}

// edited is the site that gained or lost an item, if it still exists. listers have it in their
// lists, or had it.
fn Scores.repair(edit self, edited: Site?, listers: [Site]) {
  var stale = Set<Site>()
  if edited is some(site) {
    stale.add(site)
    @repair_neighborhood(site, edit stale)
  }

  for site in listers { @repair_neighborhood(site, edit stale) }
  for site in stale.keys() { @repair_sparseness(site, edit stale) }
  for site in stale {
    @scores[site] = score_of(@sparseness[site], @neighborhoods[site].neighbors, @sparseness)
  }

  @rescored = stale
}

fn Scores.repair_neighborhood(edit self, site: Site, edit stale: Set<Site>) {
  current = neighborhood_of(site, @graph.nearest[site].links, @counts, @graph.k)
  if current == @neighborhoods[site] { return }
  stale.add(site)
  if current.radius != @radii[site] { @add_reverse_neighbors(site, edit stale) }
  @radii[site] = current.radius
  @neighborhoods[site] = current
}

fn Scores.repair_sparseness(edit self, site: Site, edit stale: Set<Site>) {
  current = sparseness_of(@neighborhoods[site], @radii)
  if current == @sparseness[site] { return }
  @sparseness[site] = current
  @add_reverse_neighbors(site, edit stale)
}

// Adds the sites that have this one as a neighbor. In step 1 some of their radii are out of date,
// but any site whose radius is about to change is added in its own turn.
fn Scores.add_reverse_neighbors(self, site: Site, edit stale: Set<Site>) {
  for link in @graph.listed_by[site] {
    if link.distance <= @radii[link.site] { stale.add(link.site) }
  }
}
