// Every site's list of its nearest sites, and the reverse of those lists.
//
// Nothing here calls the distance function. The caller measures first and then passes in the
// results, so that a distance function that fails can't leave an edit half done.

import ./nearest { Link, Nearest, NeighborCount, Site }

pub type Graph {
  pub readonly k: NeighborCount,
  pub readonly nearest: List<Nearest> = [],
  // For each site, the sites whose lists it's in, in no particular order.
  pub readonly listed_by: List<List<Link>> = [],
  // The numbers of removed sites, which are used again.
  vacant: List<Site> = [],
}

// A new list for a site whose old one is about to run short.
pub data Refill { site: Site, nearest: Nearest }

pub fn Graph.new(k: NeighborCount) -> Graph { Graph { k } }

// Adds a site, given its links to all of the others.
pub fn Graph.add(edit self, links: [Link]) -> Site {
  site = @vacant.pop() else @grow()
  for link in links {
    if link.distance > @nearest[link.site].horizon { continue }
    @listed_by[site].push(link)
    dropped = @nearest[link.site].admit(Link { site, distance: link.distance }, @k)
    @unlist(link.site, dropped)
  }

  @set_nearest(site, Nearest.among(links, @k))
  site
}

// The sites that need a Refill if this one is removed.
pub fn Graph.short_without(self, site: Site) -> List<Site> {
  @listers(site).filter(other => @nearest[other].has_none_to_spare(@k))
}

// There has to be a refill for each site that short_without names.
pub fn Graph.remove(edit self, site: Site, take refills: List<Refill>) {
  for refill in take refills { @set_nearest(refill.site, refill.nearest) }
  for link in replace(edit @listed_by[site], []) { @nearest[link.site].forget(site) }
  @set_nearest(site, Nearest.new())
  @vacant.push(site)
}

// The sites whose lists this one is in.
pub fn Graph.listers(self, site: Site) -> List<Site> { @listed_by[site].map(link => link.site) }

fn Graph.grow(edit self) -> Site {
  @nearest.push(Nearest.new())
  @listed_by.push([])
  @nearest.size - 1
}

fn Graph.set_nearest(edit self, site: Site, take nearest: Nearest) {
  for link in nearest.links {
    @listed_by[link.site].push(Link { site, distance: link.distance })
  }

  previous = replace(edit @nearest[site], nearest)
  @unlist(site, previous.links)
}

// Removes the reverses of links that have left a site's list.
fn Graph.unlist(edit self, site: Site, dropped: [Link]) {
  for link in dropped {
    edit reverses = @listed_by[link.site]
    at = reverses.find(Link { site, distance: link.distance }) else panic("each link has a reverse")
    _ = reverses.swap_remove(at)
  }
}
