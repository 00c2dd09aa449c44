// One site's list of the sites that are nearest to it. A site is a spot that holds one item, or
// several exact duplicates.

import sorted

pub type Site = Size
pub type Distance = F64 where 0.0 <= it <= F64.max_value()

// How many items make a neighborhood.
pub type NeighborCount = Size where it >= 1

pub data Link { site: Site, distance: Distance }

// The list has every site that it was offered within its horizon, and no other. So it never has
// just some of the sites that tie. The horizon is infinite until a site has been left out.
pub type Nearest { pub readonly links: List<Link> = [], pub readonly horizon: F64 = F64.infinity() }
  claim is_closest_first(@links) and ties_go_by_site(@links)
  claim every link in @links { link.distance <= @horizon }

pub spec fn is_closest_first(links: [Link]) -> Bool {
  every j in 0..links.size {
    every i in 0..j { links[i].distance <= links[j].distance }
  }
}

spec fn ties_go_by_site(links: [Link]) -> Bool {
  every j in 0..links.size {
    every i in 0..j {
      links[i].distance != links[j].distance or links[i].site <= links[j].site
    }
  }
}

pub fn Nearest.new() -> Nearest { Nearest {} }

// Chooses from the links to every other site.
pub fn Nearest.among(links: [Link], k: NeighborCount) -> Nearest {
  claim is_permutation(result.links, links.filter(link => link.distance <= result.horizon))

  var horizon = F64.infinity()
  if links.size > capacity(k) {
    closest = sorted.smallest(links, capacity(k) + 1, comes_before)
    horizon = horizon_of(closest, k)
  }

  var within = links.filter(link => link.distance <= horizon)
  within.sort_with(comes_before)
  Nearest { links: within, horizon }
}

// Adds a link that's within the horizon, and returns those that this crowds out.
pub fn Nearest.admit(edit self, link: Link, k: NeighborCount) -> List<Link> {
  require link.distance <= @horizon

  claim @links.size >= min(k, old @links.size + 1)
  claim @horizon <= old @horizon
  claim every dropped in result { dropped.distance > @horizon }
  claim is_permutation(@links + result, old @links + [link])

  at = @links.partition_point(other => not comes_before(link, other))
  @links.insert(at, link)
  if @links.size <= capacity(k) { return [] }

  edge = horizon_of(@links, k)
  kept = @links.partition_point(other => other.distance <= edge)
  @horizon = edge
  @links.split_off(kept)
}

pub fn Nearest.forget(edit self, site: Site) {
  claim @links == (old @links).filter(link => link.site != site)
  claim identical(@horizon, old @horizon)

  @links.retain(link => link.site != site)
}

// Whether losing one link would leave too few, while there may be others beyond the horizon.
pub fn Nearest.has_none_to_spare(self, k: NeighborCount) -> Bool {
  @links.size <= k and @horizon.is_finite()
}

// A list holds spare links, so that it seldom has to be measured again when it loses one.
fn capacity(k: NeighborCount) -> Int { 2 * k }

// Where to cut a sorted list that's over its capacity. A tie that crosses the capacity could be of
// any size, so it's dropped whole unless it includes the kth link.
fn horizon_of(links: [Link], k: NeighborCount) -> Distance {
  require links.size > capacity(k)

  var last = capacity(k) - 1
  while last >= k and links[last].distance == links[capacity(k)].distance { last -= 1 }
  links[last].distance
}

// Ties go by site, so that a list that's measured again comes out in the order that it had. Another
// order would look like a new neighborhood, and its score could round differently.
fn comes_before(a: Link, b: Link) -> Bool {
  a.distance < b.distance or (a.distance == b.distance and a.site < b.site)
}
