// What a calculation from scratch would find. It only looks at the number of items at each site and
// the distances between sites, so it doesn't depend on the lists or on the edits that led here.

import ./definition { defined_length, defined_score, is_sparseness }
import ./measured { Measured }
import ./nearest { Distance, NeighborCount, Site }
import ./neighborhood {
  Neighborhood, count_at, is_entry_for, is_spread_over, item_total, items_closer,
}
import ./scores { Scores }

// The other items, as one of those at `site` sees them. This has no smallest distance, so that
// can't have a part in who the neighbors are.
pub spec data View { site: Site, counts: List<Size>, measured: Measured, k: NeighborCount }

spec fn View.others_at(self, other: Site) -> Int { count_at(@counts, other) - Int(other == @site) }

spec fn View.distance(self, other: Site) -> F64 {
  if other == @site { 0.0 } else { @measured.between(@site, other) }
}

// The neighbors are the other items that are within the radius, once each.
spec fn View.has_neighbors(self, around: Neighborhood) -> Bool {
  around.neighbors.all_distinct(neighbor => neighbor.site)
    and (every neighbor in around.neighbors {
      1 <= neighbor.count == @others_at(neighbor.site)
        and neighbor.distance == @distance(neighbor.site) <= around.radius
    })
    and every other: Site {
      if @others_at(other) >= 1 and @distance(other) <= around.radius {
        any neighbor in around.neighbors { neighbor.site == other }
      }
    }
}

// The radius is the distance to the kth nearest item, or to the farthest if there are fewer.
spec fn View.has_radius(self, around: Neighborhood) -> Bool {
  (item_total(around.neighbors) >= @k
      or every other: Site { @others_at(other) < 1 or @distance(other) <= around.radius })
    and (around.radius == 0.0
      or (items_closer(around.neighbors, around.radius) < @k
        and any neighbor in around.neighbors { neighbor.distance == around.radius }))
}

// With no smallest distance, a pile is spread over the gap to the nearest other site, if there is
// one.
spec fn View.has_pile_spread(self, around: Neighborhood, smallest_distance: Distance) -> Bool {
  if smallest_distance > 0.0 { return around.pile_spread is none }
  if around.pile_spread is some(spread) {
    @others_at(@site) >= @k and any next: Site {
      @is_nearest(next) and is_spread_over(spread, @distance(next), count_at(@counts, @site), @k)
    }
  } else {
    @others_at(@site) < @k or every other: Site { other == @site or @others_at(other) == 0 }
  }
}

spec fn View.is_nearest(self, next: Site) -> Bool {
  next != @site and @others_at(next) >= 1 and every other: Site {
    other == @site or @others_at(other) == 0 or @distance(next) <= @distance(other)
  }
}

spec fn view_from(now: Scores, site: Site) -> View {
  View { site, counts: now.counts, measured: now.graph.measured, k: now.graph.k }
}

spec fn is_fresh_at(now: Scores, site: Site, smallest_distance: Distance) -> Bool {
  require now.is_well_formed(), site < now.counts.size

  view = view_from(now, site)
  around = now.neighborhoods[site]
  view.has_neighbors(around)
    and view.has_radius(around)
    and view.has_pile_spread(around, smallest_distance)
    and now.radii[site] == around.radius
    and is_sparseness(now.sparseness[site], around, now.radii, smallest_distance)
    and now.scores[site] == defined_score(now.sparseness[site], around.neighbors, now.sparseness)
}

pub spec fn is_fresh(now: Scores) -> Bool {
  now.is_well_formed() and every site, count in now.counts {
    count == 0 or is_fresh_at(now, site, now.smallest_distance)
  }
}

pub proof fn valid_is_fresh(now: Scores) {
  require now.is_valid()

  claim is_fresh(now)

  prove every site in 0..now.counts.size {
    if now.counts[site] > 0 { is_fresh_at(now, site, now.smallest_distance) }
  } by {
    site_is_fresh(now, site)
  }
}

proof fn site_is_fresh(now: Scores, site: Site) {
  require now.is_valid(), now.graph.has(site)

  claim is_fresh_at(now, site, now.smallest_distance)

  spec view = view_from(now, site)
  spec around = now.neighborhoods[site]
  spec links = now.graph.nearest[site].links
  spec own = if now.counts[site] > 1 { 1 } else { 0 }
  spec taken = around.neighbors.size - own
  prove now.graph.is_complete(site) and now.has_right_neighborhood(site)
  prove every link in links {
    link.site != site
      and view.others_at(link.site) >= 1
      and identical(link.distance, view.distance(link.site))
  }

  prove every other: Site {
    if other != site
        and view.others_at(other) >= 1
        and view.distance(other) <= now.graph.nearest[site].horizon {
      any i in 0..links.size { links[i].site == other }
    }
  }

  prove around.radius <= now.graph.nearest[site].horizon
  prove every i in 0..links.size { (i < taken) == (links[i].distance <= around.radius) }
  prove every i in 0..taken { around.neighbors[own + i].site == links[i].site }
  prove view.has_neighbors(around)
  neighborhood.total_is_at_least_size(around.neighbors)
  prove if links.size > 0 { view.is_nearest(links[0].site) }
}

// If no radius is below the smallest distance, each score is also the fresh one for having none.
pub proof fn a_low_smallest_distance_changes_no_score(now: Scores, site: Site) {
  require now.is_valid(), now.graph.has(site), now.smallest_distance > 0.0
  require every other, count in now.counts {
    count == 0 or now.radii[other] >= now.smallest_distance
  }

  claim is_fresh_at(now, site, 0.0)

  spec around = now.neighborhoods[site]
  site_is_fresh(now, site)
  definition.only_a_greater_smallest_distance_matters(around, now.radii, now.smallest_distance)
}

// A pile's sparseness is exactly the smallest distance, whatever its size and its gap, and its
// items score exactly 1.
pub proof fn a_pile_has_the_smallest_distance(now: Scores, site: Site) {
  require now.is_valid(), now.graph.has(site), now.counts[site] > now.graph.k
  require now.smallest_distance > 0.0

  // A distance function that keeps the rules never puts two sites at distance 0.
  require every other: Site {
    if other != site and now.graph.has(other) { now.graph.measured.between(site, other) > 0.0 }
  }

  spec own = now.sparseness[site]

  claim own.amount == defined_length(now.smallest_distance, own.is_magnified)
  claim own.is_magnified == (now.smallest_distance < F64.smallest_normal())
  claim now.scores[site] == 1.0

  spec around = now.neighborhoods[site]
  site_is_fresh(now, site)

  // A pile's only neighbors are its own duplicates, whose radius is 0.
  prove every neighbor in around.neighbors { neighbor.distance == 0.0 and neighbor.site == site }
  definition.a_lone_equal_neighbor_scores_1(own, around.neighbors, now.sparseness)
}
