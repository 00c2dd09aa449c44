// Decides which of a site's nearest sites are its neighbors, counting each duplicate as an item.

import ./nearest { Distance, Link, NeighborCount, Site, is_closest_first }

// The items at one site. An item's own duplicates are a Neighbor too, at its own site.
pub data Neighbor { site: Site, distance: Distance, count: Size }

// What the items at a site see around them.
pub data Neighborhood {
  // Closest first.
  neighbors: List<Neighbor> = [],
  // The distance to the kth nearest item, which the literature calls the k-distance.
  radius: Distance = 0.0,
  // A pile is more than k items at one site, so its radius is 0. This is what its radius would be
  // if they were spread evenly over the gap to the next site.
  pile_spread: Distance? = none,
}

// counts has the number of items at each site.
pub fn neighborhood_of(
  site: Site,
  links: [Link],
  counts: [Size],
  k: NeighborCount,
) -> Neighborhood {
  proved require is_closest_first(links)
  require counts[site] >= 1

  spec duplicates = counts[site] - 1

  // A site is a neighbor if it's within the radius, so no tie is left out, and not otherwise.
  claim every link in links {
    if link.distance <= result.radius {
      result.neighbors.has(Neighbor {
        site: link.site,
        distance: link.distance,
        count: counts[link.site],
      })
    }
  }

  claim every neighbor in result.neighbors { neighbor.distance <= result.radius }
  claim if duplicates > 0 {
    result.neighbors.has(Neighbor { site, distance: 0.0, count: duplicates })
  }

  // The radius takes in k items if there are that many, and no smaller one would.
  claim duplicates + items_in(links.filter(link => link.distance <= result.radius), counts) >= k
    or every link in links { link.distance <= result.radius }

  claim result.radius == 0.0
    or duplicates + items_in(links.filter(link => link.distance < result.radius), counts) < k

  var found = Neighborhood {}, item_count = counts[site] - 1
  if item_count > 0 {
    found.neighbors.push(Neighbor { site, distance: 0.0, count: item_count })
  }

  if item_count >= k and links.first() is some(next) {
    found.pile_spread = next.distance * (F64(k) / F64(counts[site]))
  }

  for at, link in links {
    invariant item_count == duplicates + items_in(links[..at], counts)
    invariant found.radius == if at == 0 { 0.0 } else { links[at - 1].distance }
    invariant items_in(links[..at].filter(each => each.distance <= found.radius), counts)
      == items_in(links[..at], counts)
    invariant found.radius == 0.0
      or duplicates + items_in(links.filter(each => each.distance < found.radius), counts) < k

    if item_count >= k and link.distance > found.radius { break }
    proof closer_links_come_first(links, at, counts)
    count = counts[link.site]
    found.neighbors.push(Neighbor { site: link.site, distance: link.distance, count })
    found.radius = link.distance
    item_count += count
  }

  found
}

spec fn items_in(links: [Link], counts: [Size]) -> Int {
  links.sum(link => counts.get(link.site) else 0)
}

proof fn closer_links_come_first(links: [Link], at: Size, counts: [Size]) {
  require is_closest_first(links), at < links.size

  claim items_in(links.filter(link => link.distance < links[at].distance), counts)
    <= items_in(links[..at], counts)

  filter_join(links[..at], links[at..], link => link.distance < links[at].distance)
  filter_none(links[at..], link => link.distance < links[at].distance)
}
