// One site's list of the sites that are nearest to it. A site is a spot that holds one item, or
// several exact duplicates.

part proofs/nearest

import sorted

pub type Site = Size
pub type Distance = F64 where 0.0 <= it <= F64.max_value()

// How many items make a neighborhood.
pub type NeighborCount = Size where it >= 1

pub data Link { site: Site, distance: Distance }

// The list has every site that it was offered within its horizon, and no other. So it never has
// just some of the sites that tie. The horizon is infinite until a site has been left out.
pub type Nearest { pub readonly links: List<Link> = [], pub readonly horizon: F64 = F64.infinity() }
  claim is_closest_first(@links) and ties_go_by_site(@links)
  claim every link in @links { link.distance <= @horizon }
  claim has_no_repeats(@links)
  claim @horizon >= 0.0

// The claims treat a list of links as a map from sites to distances.
pub spec fn distance_to(links: [Link], site: Site) -> Distance? {
  opaque

  claim if result is some(distance) {
    any link in links { link.site == site and identical(link.distance, distance) }
  } else {
    every link in links { link.site != site }
  }

  last = links.last() else return none
  if last.site == site { last.distance } else { distance_to(links[..links.size - 1], site) }
}

pub spec fn has_no_repeats(links: [Link]) -> Bool { links.all_distinct(link => link.site) }

// The distance, unless it's beyond the horizon.
pub spec fn within(distance: Distance?, horizon: F64) -> Distance? {
  if distance is some(known) and known <= horizon { distance } else { none }
}

// A list has at least k links, unless it has never left a site out.
pub spec fn Nearest.has_enough(self, k: NeighborCount) -> Bool {
  @links.size >= k or @horizon == F64.infinity()
}

pub spec fn Nearest.has_enough_without(self, leaving: Set<Site>, k: NeighborCount) -> Bool {
  count_without(@links, leaving) >= k or @horizon == F64.infinity()
}

pub spec fn count_without(links: [Link], leaving: Set<Site>) -> Int {
  links.count(link => not leaving.has(link.site))
}

pub spec fn Nearest.is_chosen_from(self, links: [Link], k: NeighborCount) -> Bool {
  @has_enough(k) and every site: Site {
    identical(distance_to(@links, site), within(distance_to(links, site), @horizon))
  }
}

// The list is as it was, or has only lost spare links from its far end.
pub spec fn Nearest.is_trimmed_from(self, before: Nearest, k: NeighborCount) -> Bool {
  min(k, before.links.size) <= @links.size <= before.links.size
    and (every i in 0..@links.size { identical(@links[i], before.links[i]) })
    and (@links.size == before.links.size or before.links[@links.size].distance > @horizon)
}

// What a list is once it has been offered one more link.
pub spec fn Nearest.is_after_offer(self, before: Nearest, link: Link, k: NeighborCount) -> Bool {
  @horizon <= before.horizon
    and (@has_enough(k) or not before.has_enough(k))
    and (link.distance <= @horizon or @is_trimmed_from(before, k))
    and every site: Site {
      identical(distance_to(@links, site), within(before.distance_with(link, site), @horizon))
    }
}

pub spec fn Nearest.distance_with(self, link: Link, site: Site) -> Distance? {
  if site == link.site { link.distance } else { distance_to(@links, site) }
}

pub spec fn is_closest_first(links: [Link]) -> Bool {
  every j in 0..links.size {
    every i in 0..j { links[i].distance <= links[j].distance }
  }
}

spec fn ties_go_by_site(links: [Link]) -> Bool {
  every j in 0..links.size {
    every i in 0..j {
      links[i].distance != links[j].distance or links[i].site <= links[j].site
    }
  }
}

pub fn Nearest.new() -> Nearest { Nearest {} }

// Chooses from the links to every other site.
pub fn Nearest.among(links: [Link], k: NeighborCount) -> Nearest {
  proved require has_no_repeats(links)

  claim is_permutation(result.links, links.filter(link => link.distance <= result.horizon))
  claim result.is_chosen_from(links, k)

  if links.size > capacity(k) {
    closest = sorted.smallest(links, capacity(k) + 1, comes_before)
    nearest = Nearest.cut(links, horizon_of(closest, k))

    // What `smallest` returns isn't proved, so only the speed depends on it.
    if nearest.links.size >= k { return nearest }
  }

  Nearest.cut(links, F64.infinity())
}

fn Nearest.cut(links: [Link], horizon: F64) -> Nearest {
  proved require has_no_repeats(links), horizon >= 0.0

  claim identical(result.horizon, horizon)
  claim is_permutation(result.links, links.filter(link => link.distance <= horizon))
  claim every site: Site {
    identical(distance_to(result.links, site), within(distance_to(links, site), horizon))
  }

  var kept = links.filter(link => link.distance <= horizon)
  kept.sort_with(comes_before)
  proof each_is_found(links)
  proof each_is_found(kept)
  Nearest { links: kept, horizon }
}

// Adds a link that's within the horizon, and returns those that this crowds out.
pub fn Nearest.admit(edit self, link: Link, k: NeighborCount) -> List<Link> {
  require link.distance <= @horizon
  proved require distance_to(@links, link.site) is none

  claim @links.size >= min(k, old @links.size + 1)
  claim @horizon <= old @horizon
  claim every dropped in result { dropped.distance > @horizon }
  claim is_permutation(@links + result, old @links + [link])
  claim @is_after_offer(old self, link, k)
  claim has_no_repeats(result)
  claim every site: Site {
    identical(
      distance_to(result, site),
      if distance_to(@links, site) is none { (old self).distance_with(link, site) } else { none },
    )
  }

  at = @links.partition_point(other => not comes_before(link, other))
  proof inserting(@links, at, link)
  @links.insert(at, link)
  proof all_are_within(@links, @horizon)
  if @links.size <= capacity(k) { return [] }

  edge = horizon_of(@links, k)
  kept = @links.partition_point(other => other.distance <= edge)
  proof splitting(@links, kept, edge)
  @horizon = edge
  dropped = @links.split_off(kept)
  release_room(edit @links, kept + dropped.size)
  dropped
}

pub fn Nearest.forget(edit self, site: Site) {
  claim @links == (old @links).filter(link => link.site != site)
  claim identical(@horizon, old @horizon)
  claim @links.size >= old @links.size - 1
  claim every other: Site {
    identical(
      distance_to(@links, other),
      if other == site { none } else { distance_to(old @links, other) },
    )
  }

  proof forgetting(@links, site)
  had = @links.size
  @links.retain(link => link.site != site)
  release_room(edit @links, had)
}

// Call this when a list has lost links, with the size that it had. Any list can grow as long as
// there are sites, so if each kept its room, they could take quadratic space. This frees the spare
// room when the size has dropped below a power of two, so no list has much more than it needs.
pub fn release_room(edit links: List<Link>, had: Size) {
  claim identical(links, old links)

  if links.size.bit_width() < had.bit_width() { links.shrink_to_fit() }
}

// Whether losing these sites would leave too few, while there may be others beyond the horizon.
pub fn Nearest.is_short_without(self, leaving: Set<Site>, k: NeighborCount) -> Bool {
  claim result == not @has_enough_without(leaving, k)

  // Most lists have spares enough for all of them, and needn't be searched.
  proof few_are_leaving(@links, leaving)
  if @links.size - leaving.size >= k { return false }
  @horizon.is_finite() and @links.count(link => not leaving.has(link.site)) < k
}

// A list holds spare links, so that it seldom has to be measured again when it loses one.
fn capacity(k: NeighborCount) -> Int { 2 * k }

// Where to cut a sorted list that's over its capacity. A tie that crosses the capacity could be of
// any size, so it's dropped whole unless it includes the kth link.
fn horizon_of(links: [Link], k: NeighborCount) -> Distance {
  require links.size > capacity(k)

  var last = capacity(k) - 1
  while last >= k and links[last].distance == links[capacity(k)].distance { last -= 1 }
  links[last].distance
}

// Ties go by site, so that a list that's measured again comes out in the order that it had. Another
// order would look like a new neighborhood, and its score could round differently.
fn comes_before(a: Link, b: Link) -> Bool {
  a.distance < b.distance or (a.distance == b.distance and a.site < b.site)
}
