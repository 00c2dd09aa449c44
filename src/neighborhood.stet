// Decides which of a site's nearest sites are its neighbors, counting each duplicate as an item.

part proofs/neighborhood

import ./nearest { Distance, Link, Nearest, NeighborCount, Site, distance_to, is_closest_first }

// The neighbors that are at one site. An item's own duplicates count too, at its own site.
pub data NeighborSite { site: Site, distance: Distance, count: Size }

// What the items at a site see around them.
pub data Neighborhood {
  // Closest first.
  neighbors: List<NeighborSite> = [],
  // The distance to the kth nearest item, which the literature calls the k-distance.
  radius: Distance = 0.0,
  pile_spread: Spread? = none,
}

// A pile is more than k items at one site, so its radius is 0. If they were spread evenly over the
// gap to the next site, it would be this fraction of that gap. The two are kept apart because their
// product can be too small for an F64. A smallest distance takes the place of this rule, so then a
// pile has no spread, and a change in its gap leaves its neighborhood as it was.
pub data Spread { gap: Distance, fraction: Fraction }

pub type Fraction = F64 where 0.0 <= it <= 1.0

// Says all that a neighborhood is, given the site's links, closest first.
pub spec fn is_neighborhood(
  found: Neighborhood,
  site: Site,
  links: [Link],
  counts: [Size],
  k: NeighborCount,
  smallest_distance: Distance,
) -> Bool {
  duplicates = count_at(counts, site) - 1
  own = if duplicates > 0 { 1 } else { 0 }
  taken = found.neighbors.size - own

  // The neighbors are the site's duplicates, and then its first few links, once each.
  0 <= taken <= links.size
    and (own == 0 or is_entry(found.neighbors[0], site, 0.0, duplicates))
    and (every i in 0..taken { is_entry_for(found.neighbors[own + i], links[i], counts) })
    and found.radius == (if taken == 0 { 0.0 } else { links[taken - 1].distance })
    // It only stops when it has k items, and never in the middle of a tie.
    and (taken == links.size
      or (item_total(found.neighbors) >= k and links[taken].distance > found.radius))
    // It doesn't go on when it could have stopped.
    and (found.radius == 0.0 or items_closer(found.neighbors, found.radius) < k)
    and if smallest_distance == 0.0 and duplicates >= k and links.size > 0 {
      found.pile_spread is some(spread)
        and is_spread_over(spread, links[0].distance, counts[site], k)
    } else {
      found.pile_spread is none
    }
}

pub spec fn is_entry(neighbor: NeighborSite, site: Site, distance: F64, count: Int) -> Bool {
  neighbor.site == site and neighbor.distance == distance and neighbor.count == count
}

pub spec fn is_entry_for(neighbor: NeighborSite, link: Link, counts: [Size]) -> Bool {
  is_entry(neighbor, link.site, link.distance, count_at(counts, link.site))
}

pub spec fn count_at(counts: [Size], site: Site) -> Size { counts.get(site) else 0 }

pub spec fn item_total(neighbors: [NeighborSite]) -> Int {
  neighbors.sum(neighbor => neighbor.count)
}

pub spec fn items_closer(neighbors: [NeighborSite], radius: F64) -> Int {
  neighbors.sum(neighbor => if neighbor.distance < radius { neighbor.count } else { 0 })
}

pub spec fn is_spread_over(spread: Spread, gap: F64, count: Size, k: NeighborCount) -> Bool {
  spread.gap == gap and spread.fraction == F64(k) / F64(count)
}

// count_of gives the number of items at a site. Proofs are also given those numbers as a list.
pub fn neighborhood_of(
  site: Site,
  links: [Link],
  k: NeighborCount,
  smallest_distance: Distance,
  counts: ProofOnly<List<Size>>,
  count_of: fn(Site) -> Size,
) -> Neighborhood {
  proved require is_closest_first(links), count_of(site) == count_at(counts, site) >= 1
  proved require every link in links { count_of(link.site) == count_at(counts, link.site) }

  spec duplicates = counts[site] - 1

  claim is_neighborhood(result, site, links, counts, k, smallest_distance)

  // A site is a neighbor if it's within the radius, so no tie is left out, and not otherwise.
  claim every link in links {
    if link.distance <= result.radius {
      result.neighbors.has(NeighborSite {
        site: link.site,
        distance: link.distance,
        count: count_at(counts, link.site),
      })
    }
  }

  claim every neighbor in result.neighbors { neighbor.distance <= result.radius }
  claim if duplicates > 0 {
    result.neighbors.has(NeighborSite { site, distance: 0.0, count: duplicates })
  }

  // The radius takes in k items if there are that many, and no smaller one would.
  claim duplicates + items_in(links.filter(link => link.distance <= result.radius), counts) >= k
    or every link in links { link.distance <= result.radius }

  claim result.radius == 0.0
    or duplicates + items_in(links.filter(link => link.distance < result.radius), counts) < k

  // No neighbor is made up, and none is listed twice.
  claim every neighbor in result.neighbors {
    is_entry(neighbor, site, 0.0, duplicates)
      or links.any(link => is_entry_for(neighbor, link, counts))
  }

  claim if links.all_distinct(link => link.site) and links.all(link => link.site != site) {
    result.neighbors.all_distinct(neighbor => neighbor.site)
  }

  var found = Neighborhood {}, item_count = count_of(site) - 1
  if item_count > 0 {
    found.neighbors.push(NeighborSite { site, distance: 0.0, count: item_count })
  }

  if smallest_distance == 0.0 and item_count >= k and links.first() is some(next) {
    found.pile_spread = Spread { gap: next.distance, fraction: F64(k) / F64(count_of(site)) }
  }

  spec own = found.neighbors.size
  for at, link in links {
    invariant found.neighbors.size == own + at
    invariant own == 0 or is_entry(found.neighbors[0], site, 0.0, duplicates)
    invariant every i in 0..at { is_entry_for(found.neighbors[own + i], links[i], counts) }
    invariant item_count == item_total(found.neighbors)
    invariant found.radius == 0.0 or items_closer(found.neighbors, found.radius) < k
    invariant item_count == duplicates + items_in(links[..at], counts)
    invariant found.radius == if at == 0 { 0.0 } else { links[at - 1].distance }
    invariant items_in(links[..at].filter(each => each.distance <= found.radius), counts)
      == items_in(links[..at], counts)
    invariant found.radius == 0.0
      or duplicates + items_in(links.filter(each => each.distance < found.radius), counts) < k

    if item_count >= k and link.distance > found.radius { break }
    proof closer_links_come_first(links, at, counts)
    proof closer_is_fewer(found.neighbors, link.distance, found.radius)
    count = count_of(link.site)
    found.neighbors.push(NeighborSite { site: link.site, distance: link.distance, count })
    found.radius = link.distance
    item_count += count
  }

  found
}

spec fn items_in(links: [Link], counts: [Size]) -> Int {
  links.sum(link => counts.get(link.site) else 0)
}
