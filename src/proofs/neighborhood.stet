// Facts about a neighborhood, and the changes that leave one as it was.

part of neighborhood

proof fn closer_links_come_first(links: [Link], at: Size, counts: [Size]) {
  require is_closest_first(links), at < links.size

  claim items_in(links.filter(link => link.distance < links[at].distance), counts)
    <= items_in(links[..at], counts)

  filter_join(links[..at], links[at..], link => link.distance < links[at].distance)
  filter_none(links[at..], link => link.distance < links[at].distance)
}

proof fn closer_is_fewer(neighbors: [NeighborSite], radius: F64, other: F64) {
  claim items_closer(neighbors, radius) <= item_total(neighbors)
  claim if radius == other {
    items_closer(neighbors, radius) == items_closer(neighbors, other)
  }
}

// This isn't obvious to the prover, since 0 and -0 are equal without being the same.
pub proof fn an_equal_one_will_do(
  a: Neighborhood,
  b: Neighborhood,
  site: Site,
  links: [Link],
  counts: [Size],
  k: NeighborCount,
  smallest_distance: Distance,
) {
  claim if a == b and is_neighborhood(a, site, links, counts, k, smallest_distance) {
    is_neighborhood(b, site, links, counts, k, smallest_distance)
  }
}

// A neighborhood doesn't depend on spare links, or on the counts of sites that aren't listed.
pub proof fn spares_do_not_matter(
  found: Neighborhood,
  site: Site,
  before: Nearest,
  now: Nearest,
  counts_before: [Size],
  counts_now: [Size],
  k: NeighborCount,
  smallest_distance: Distance,
) {
  require is_neighborhood(found, site, before.links, counts_before, k, smallest_distance),
    now.is_trimmed_from(before, k)
  require count_at(counts_now, site) == count_at(counts_before, site)
  require every link in before.links {
    1 <= count_at(counts_before, link.site) == count_at(counts_now, link.site)
  }

  claim is_neighborhood(found, site, now.links, counts_now, k, smallest_distance)

  spec own = if count_at(counts_before, site) > 1 { 1 } else { 0 }
  spec taken = found.neighbors.size - own
  if taken > now.links.size {
    prove before.links[now.links.size].distance <= found.radius
    prove every i in own..own + k {
      found.neighbors[i].count >= 1 and found.neighbors[i].distance < found.radius
    } by {
      prove is_entry_for(found.neighbors[i], before.links[i - own], counts_before)
    }

    at_least_one_each(found.neighbors, own, own + k, found.radius)
  }
}

proof fn at_least_one_each(neighbors: [NeighborSite], from: Int, to: Int, radius: F64) {
  require 0 <= from <= to <= neighbors.size
  require every i in from..to { neighbors[i].count >= 1 and neighbors[i].distance < radius }

  claim items_closer(neighbors, radius) >= to - from

  if from < to {
    at_least_one_each(neighbors[..neighbors.size - 1], from, min(to, neighbors.size - 1), radius)
  }
}

pub proof fn total_is_at_least_size(neighbors: [NeighborSite]) {
  require every neighbor in neighbors { neighbor.count >= 1 }

  claim item_total(neighbors) >= neighbors.size
}

// A list of links has only one neighborhood.
pub proof fn there_is_only_one(
  a: Neighborhood,
  b: Neighborhood,
  site: Site,
  links: [Link],
  counts: [Size],
  k: NeighborCount,
  smallest_distance: Distance,
) {
  require is_closest_first(links)
  require is_neighborhood(a, site, links, counts, k, smallest_distance)
  require is_neighborhood(b, site, links, counts, k, smallest_distance)

  claim a == b

  none_is_longer(a, b, site, links, counts, k, smallest_distance)
  none_is_longer(b, a, site, links, counts, k, smallest_distance)
}

proof fn none_is_longer(
  a: Neighborhood,
  b: Neighborhood,
  site: Site,
  links: [Link],
  counts: [Size],
  k: NeighborCount,
  smallest_distance: Distance,
) {
  require is_closest_first(links)
  require is_neighborhood(a, site, links, counts, k, smallest_distance)
  require is_neighborhood(b, site, links, counts, k, smallest_distance)

  claim b.neighbors.size <= a.neighbors.size

  if a.neighbors.size < b.neighbors.size { a_start_is_closer(a.neighbors, b.neighbors, b.radius) }
}

proof fn a_start_is_closer(start: [NeighborSite], all: [NeighborSite], radius: F64) {
  require start.size <= all.size
  require every i in 0..start.size { start[i].count == all[i].count and all[i].distance < radius }

  claim item_total(start) <= items_closer(all, radius)

  if all.size > 0 {
    a_start_is_closer(start[..min(start.size, all.size - 1)], all[..all.size - 1], radius)
  }
}
