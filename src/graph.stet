// Every site's list of its nearest sites, and the reverse of those lists.
//
// Nothing here calls the distance function. The caller measures first and then passes in the
// results, so that a distance function that fails can't leave an edit half done.

part proofs/graph

import sorted { SortedMap }
import ./measured { Measured }
import ./nearest {
  Distance, Link, Nearest, NeighborCount, Site, distance_to, has_no_repeats, release_room, within,
}

pub type Graph {
  pub readonly k: NeighborCount,
  pub readonly nearest: List<Nearest> = [],
  // For each site, the sites whose lists it's in, in no particular order.
  pub readonly listed_by: List<List<Link>> = [],
  // The numbers of removed sites, which are used again.
  vacant: List<Site> = [],
  // Most numbers may be vacant, so a walk over the sites goes by this. A SortedSet has no claims.
  in_use: SortedMap<Site, ()> = SortedMap.new(),
  pub readonly measured: ProofOnly<Measured> = proof_only(Measured.new()),
}
  // This can't be part of is_valid. It calls ordinary code, which an importer's release doesn't
  // allow in a `proved require`.
  claim @in_use.is_valid()

// The sites that a walk over a graph hasn't reached yet.
pub type Sites { entries: sorted.Iter<Site, ()> }
  claim @entries.is_valid() and not @entries.is_reversed()

pub spec fn Sites.remaining(self) -> [Site] { @entries.entries().map(entry => entry.key) }

pub Sites is Iterator {
  inline fn next(edit self) -> Site? {
    claim if result is some(site) {
      (old self).remaining() == [site] + @remaining()
    } else {
      (old self).remaining().is_empty() and @remaining().is_empty()
    }

    @entries.next()?.key
  }
}

// A new list for a site whose old one is about to run short.
pub data Refill { site: Site, nearest: Nearest, chosen_from: ProofOnly<List<Link>> }

pub fn Refill.new(site: Site, links: [Link], k: NeighborCount) -> Refill {
  proved require has_no_repeats(links)

  claim result.site == site and identical(result.chosen_from, links)
  claim result.nearest.is_chosen_from(links, k)

  Refill { site, nearest: Nearest.among(links, k), chosen_from: proof_only(links) }
}

pub spec fn Graph.has(self, site: Site) -> Bool { site < @nearest.size and is_key(site, @in_use) }

spec fn is_key(site: Site, sites: SortedMap<Site, ()>) -> Bool {
  opaque
  sites.entries().any(entry => entry.key == site)
}

// The distance to a site that's in another's list.
pub spec fn Graph.listed(self, from: Site, to: Site) -> Distance? {
  if from < @nearest.size { distance_to(@nearest[from].links, to) } else { none }
}

pub spec fn Graph.is_valid(self) -> Bool {
  (every site: Site { is_key(site, @in_use) == @has(site) })
    and @reverses_match()
    and (every site in 0..@nearest.size { @is_complete(site) })
    and @vacant.all_distinct(site => site)
    and every site in @vacant { site < @nearest.size and not @has(site) }
}

// The site's list has every other site that's within its horizon, and nothing else.
pub spec fn Graph.is_complete(self, site: Site) -> Bool {
  site < @nearest.size and @nearest[site].has_enough(@k) and every other: Site {
    identical(
      @listed(site, other),
      if @has(site) and @has(other) and other != site {
        within(@measured.between(site, other), @nearest[site].horizon)
      } else {
        none
      },
    )
  }
}

// Each link has just one reverse, and each reverse has a link.
pub spec fn Graph.reverses_match(self) -> Bool {
  @listed_by.size == @nearest.size
    and (every to in 0..@listed_by.size { has_no_repeats(@listed_by[to]) })
    and every to in 0..@listed_by.size {
      every from: Site {
        identical(distance_to(@listed_by[to], from), @listed(from, to))
      }
    }
}

// There's one link to each site, apart from those that are skipped.
pub spec fn Graph.is_covered_by(self, links: [Link], skipped: [Site]) -> Bool {
  has_no_repeats(links) and every site: Site {
    (distance_to(links, site) is not none) == (@has(site) and not skipped.has(site))
  }
}

pub spec fn Graph.is_refill(self, refill: Refill, leaving: Set<Site>) -> Bool {
  @is_short_without(refill.site, leaving)
    and @is_covered_by(refill.chosen_from, [refill.site] + leaving.keys())
    and refill.nearest.is_chosen_from(refill.chosen_from, @k)
}

pub spec fn Graph.lists_any(self, from: Site, sites: [Site]) -> Bool {
  any to in sites { @listed(from, to) is not none }
}

// The site is staying, and would be left with too few links.
pub spec fn Graph.is_short_without(self, site: Site, leaving: Set<Site>) -> Bool {
  @lists_any(site, leaving.keys())
    and not leaving.has(site)
    and not @nearest[site].has_enough_without(leaving, @k)
}

// There's a refill for each site that short_without names.
pub spec fn Graph.can_remove(self, leaving: Set<Site>, refills: [Refill]) -> Bool {
  (every site in leaving { @has(site) })
    and (every refill in refills { @is_refill(refill, leaving) })
    and every site: Site {
      if @is_short_without(site, leaving) {
        any refill in refills { refill.site == site }
      }
    }
}

// The refill found each distance to be what it had been.
pub spec fn Graph.agrees_with(self, refill: Refill) -> Bool {
  every to: Site {
    if distance_to(refill.chosen_from, to) is some(distance) {
      distance == @measured.between(refill.site, to)
    }
  }
}

pub fn Graph.new(k: NeighborCount) -> Graph {
  claim result.is_valid()

  Graph { k }
}

// Walks the sites that are in use, lowest first. Making a list of them would slow every insertion.
pub fn Graph.sites(self) -> Sites {
  proved require @is_valid()

  claim result.remaining().all_distinct(site => site)
  claim every site: Site { result.remaining().has(site) == @has(site) }

  Sites { entries: @in_use.iter() }
}

pub fn Graph.site_count(self) -> Size { @in_use.size }

// The number that `add` would give a site.
pub fn Graph.next_site(self) -> Site { @vacant.last() else @nearest.size }

// Adds a site, given its links to all of the others.
pub fn Graph.add(edit self, links: [Link]) -> Site {
  proved require @is_valid(), @is_covered_by(links, [])

  claim @is_valid() and @k == old @k
  claim result <= old @nearest.size and @nearest.size == max(old @nearest.size, result + 1)
  claim result == (old self).next_site() and not (old self).has(result)
  claim every site: Site { @has(site) == (site == result or (old self).has(site)) }
  claim identical(
    @measured,
    (old @measured).with_links_from(result, links).with_links_to(result, links),
  )

  // A list that the new site isn't in may only have lost spares.
  claim every site in 0..old @nearest.size {
    if site != result and @listed(site, result) is none {
      @nearest[site].is_trimmed_from((old @nearest)[site], @k)
    }
  }

  site = @vacancy()
  spec before = self
  @offer_to_all(site, links)
  @set_nearest(site, Nearest.among(links, @k))
  _ = @in_use.put(site, ())
  @measured = proof_only(@measured.with_links_from(site, links).with_links_to(site, links))
  prove every other in 0..@nearest.size { @is_complete(other) } by {
    prove before.is_complete(other)
  }

  site
}

// The sites that need a Refill if these are removed.
pub fn Graph.short_without(self, leaving: Set<Site>) -> List<Site> {
  proved require @is_valid(), every site in leaving { @has(site) }

  claim every other in result { @is_short_without(other, leaving) }
  claim every other: Site {
    if @is_short_without(other, leaving) { result.has(other) }
  }

  @with_listers(leaving.keys()).filter(other => {
    @nearest[other].is_short_without(leaving, @k) and not leaving.has(other)
  })
}

pub fn Graph.remove(edit self, leaving: Set<Site>, take refills: List<Refill>) {
  proved require @is_valid(), @can_remove(leaving, refills)

  claim @is_valid() and @k == old @k and @nearest.size == old @nearest.size
  claim every other: Site {
    @has(other) == (not leaving.has(other) and (old self).has(other))
  }

  claim if every refill in refills { (old self).agrees_with(refill) } {
    @measured.is_same_as(old @measured)
  }

  // Only the lists that had one of the sites have changed.
  claim every other in 0..@nearest.size {
    if not leaving.has(other) and not (old self).lists_any(other, leaving.keys()) {
      identical(@nearest[other], (old @nearest)[other])
    }
  }

  for at, refill in take refills {
    invariant @is_being_refilled(old self, leaving)
    invariant every done in (old refills)[..at] { @can_do_without(done.site, leaving) }

    @refill(refill, proof_only(old self), proof_only(leaving))
  }

  prove every other in 0..@nearest.size {
    leaving.has(other) or @can_do_without(other, leaving)
  } by {
    prove (old self).is_complete(other)
    if not (old self).lists_any(other, leaving.keys()) {
      nearest.none_is_leaving((old @nearest)[other].links, leaving)
    }

    cases (old self).is_short_without(other, leaving)
  }

  spec refilled = self
  sites = leaving.keys()
  for at, site in sites {
    invariant @is_being_vacated(refilled, leaving)
    invariant every other: Site {
      @has(other) == (refilled.has(other) and not sites[..at].has(other))
    }

    invariant every done in sites[..at] { @is_vacated(done) }

    @vacate(site, proof_only(refilled), proof_only(leaving))
  }

  prove every other in 0..@nearest.size { @is_complete(other) } by {
    prove (old self).is_complete(other)
    if leaving.has(other) {
      prove @is_vacated(other)
    } else {
      prove @can_do_without(other, leaving)
    }
  }
}

// The sites whose lists this one is in.
pub fn Graph.listers(self, site: Site) -> List<Site> {
  proved require @reverses_match(), site < @nearest.size

  claim result.all_distinct(other => other)
  claim every other in result { @listed(other, site) is not none }
  claim every other: Site {
    if @listed(other, site) is not none { result.has(other) }
  }

  @listed_by[site].map(link => link.site)
}

// These sites, and those whose lists any of them is in.
pub fn Graph.with_listers(self, sites: [Site]) -> List<Site> {
  proved require @is_valid(), every site in sites { site < @nearest.size }

  claim result.all_distinct(other => other)
  claim every other: Site {
    result.has(other) == (sites.has(other) or @lists_any(other, sites))
  }

  // One site's listers have no repeats, so a single removal needn't pay for a Set.
  if sites.size == 1 { return @listers(sites[0]) + sites }
  var found = Set.of(sites)
  for at, site in sites {
    invariant every other: Site {
      found.has(other) == (sites.has(other) or @lists_any(other, sites[..at]))
    }

    found.extend(@listers(site))
  }

  found.keys()
}

// Takes a number that no site has.
fn Graph.vacancy(edit self) -> Site {
  proved require @is_valid()

  claim @is_valid() and @k == old @k and identical(@measured, old @measured)
  claim result <= old @nearest.size and @nearest.size == max(old @nearest.size, result + 1)
  claim result == (old self).next_site() and not @has(result) and not @vacant.has(result)
  claim every site: Site { @has(site) == (old self).has(site) }
  claim every site in 0..old @nearest.size { identical(@nearest[site], (old @nearest)[site]) }

  if @vacant.pop() is some(site) { return site }
  @nearest.push(Nearest.new())
  @listed_by.push([])
  @nearest.size - 1
}

// Offers a new site to the list of each site that it has a link to.
fn Graph.offer_to_all(edit self, site: Site, links: [Link]) {
  proved require @is_valid(), has_no_repeats(links), site < @nearest.size
  proved require every other: Site { @listed(other, site) is none }
  proved require every link in links { link.site < @nearest.size }

  claim @reverses_match() and @only_lists_differ_from(old self)
  claim every other in 0..@nearest.size {
    @was_offered(old self, other, site, distance_to(links, other))
  }

  // Every list may drop the same site. So its reverses are swept once, and not searched for each.
  var dropped = List<Site>()
  for link in links {
    // Until the sweep, only the dropped sites have reverses that are stale.
    invariant @reverses_match_once_swept(dropped)

    if link.distance <= @nearest[link.site].horizon {
      @admit(link.site, Link { site, distance: link.distance }, edit dropped)
    }
  }

  @sweep(dropped)
}

// Adds a link to a site's list, and notes the sites that it crowds out, whose reverses are stale.
fn Graph.admit(edit self, site: Site, link: Link, edit dropped: List<Site>) {
  proved require site < @nearest.size,
    link.site < @nearest.size,
    link.distance <= @nearest[site].horizon
  proved require @reverses_match_once_swept(dropped),
    distance_to(@listed_by[link.site], site) is none
  proved require every to: Site { @listed(site, to) is none or to < @nearest.size }

  claim @reverses_match_once_swept(dropped) and @only_list_differs_from(old self, site)
  claim @nearest[site].is_after_offer((old @nearest)[site], link, @k)
  claim identical(
    @listed_by[link.site],
    (old @listed_by)[link.site] + [Link { site, distance: link.distance }],
  )

  @listed_by[link.site].push(Link { site, distance: link.distance })
  dropped.append(@nearest[site].admit(link, @k).map(gone => gone.site))
}

// Removes the reverses of the links to these sites that are now beyond a horizon.
fn Graph.sweep(edit self, dropped: [Site]) {
  proved require @reverses_match_once_swept(dropped)

  claim @reverses_match()
    and @only_lists_differ_from(old self)
    and identical(@nearest, old @nearest)

  sites = Set.of(dropped).keys()
  for at, site in sites {
    invariant @reverses_match_once_swept(sites[at..])

    proof sweeping(@listed_by[site], @nearest)
    had = @listed_by[site].size
    @listed_by[site].retain(link => link.distance <= @nearest[link.site].horizon)
    release_room(edit @listed_by[site], had)
  }
}

// Replaces one list. Proofs are also given the graph as it was before any refill.
fn Graph.refill(
  edit self,
  take refill: Refill,
  before: ProofOnly<Graph>,
  leaving: ProofOnly<Set<Site>>,
) {
  proved require @is_being_refilled(before, leaving),
    before.is_refill(refill, leaving),
    before.is_valid()

  claim @is_being_refilled(before, leaving)
  claim every other: Site {
    if other == refill.site or (old self).can_do_without(other, leaving) {
      @can_do_without(other, leaving)
    }
  }

  claim if before.agrees_with(refill) and (old @measured).is_same_as(before.measured) {
    @measured.is_same_as(before.measured)
  }

  prove before.is_complete(refill.site)
  proof nearest.each_is_found(refill.nearest.links)
  proof nearest.none_is_leaving(refill.nearest.links, leaving)
  @measured = proof_only(@measured.with_links_from(refill.site, refill.chosen_from))
  @set_nearest(refill.site, refill.nearest)
  prove @can_do_without((old refill).site, leaving)
}

// Takes out one of the sites that are leaving, and frees its number. Proofs are also given the
// graph as it was before the first of them.
fn Graph.vacate(edit self, site: Site, before: ProofOnly<Graph>, leaving: ProofOnly<Set<Site>>) {
  proved require @is_being_vacated(before, leaving), @has(site), leaving.has(site)

  claim @is_being_vacated(before, leaving)
  claim every other: Site { @has(other) == (other != site and (old self).has(other)) }
  claim every other: Site {
    if other == site or (old self).is_vacated(other) { @is_vacated(other) }
  }

  @forget_everywhere(site)
  @set_nearest(site, Nearest.new())
  @vacant.push(site)
  _ = @in_use.remove(site)
  prove every other in 0..@nearest.size {
    leaving.has(other) or @can_do_without(other, leaving)
  } by {
    if not leaving.has(other) {
      nearest.as_many_stay((old @nearest)[other].links, @nearest[other].links, leaving)
    }
  }
}

// Takes a site out of every list that has it.
fn Graph.forget_everywhere(edit self, site: Site) {
  proved require @reverses_match(), site < @nearest.size

  claim @reverses_match() and @only_lists_differ_from(old self)
  claim every other in 0..@nearest.size {
    @has_forgotten(old self, other, site, (old self).listed(other, site))
  }

  listers = replace(edit @listed_by[site], [])
  for at, link in listers {
    invariant every other in 0..@nearest.size {
      @has_forgotten(old self, other, site, distance_to(listers[..at], other))
    }

    @nearest[link.site].forget(site)
  }
}

fn Graph.set_nearest(edit self, site: Site, take nearest: Nearest) {
  proved require @reverses_match(), every link in nearest.links { link.site < @nearest.size }

  claim @reverses_match() and @only_list_differs_from(old self, site)
  claim identical(@nearest[site], nearest)

  unlist(edit @listed_by, site, @nearest[site].links)
  enlist(edit @listed_by, site, nearest.links)
  @nearest[site] = nearest
}

// Adds the reverses of links that have joined a site's list.
fn enlist(edit listed_by: List<List<Link>>, site: Site, links: [Link]) {
  proved require has_no_repeats(links), every reverses in listed_by { has_no_repeats(reverses) }
  proved require every to in 0..listed_by.size { distance_to(listed_by[to], site) is none }
  proved require every link in links { link.site < listed_by.size }

  claim has_added_reverses(listed_by, old listed_by, site, links)

  for at, link in links {
    invariant has_added_reverses(listed_by, old listed_by, site, links[..at])

    listed_by[link.site].push(Link { site, distance: link.distance })
  }
}

// Removes the reverses of links that have left a site's list.
fn unlist(edit listed_by: List<List<Link>>, site: Site, dropped: [Link]) {
  proved require every reverses in listed_by { has_no_repeats(reverses) }
  proved require has_no_repeats(dropped)

  claim has_removed_reverses(listed_by, old listed_by, site, dropped)

  for done, link in dropped {
    proof nearest.one_more(dropped, done)
    edit reverses = listed_by[link.site]
    at = reverses.find(Link { site, distance: link.distance }) else panic("each link has a reverse")
    proof nearest.swapping_out(reverses, at)
    _ = reverses.swap_remove(at)
    release_room(edit reverses, reverses.size + 1)
  }
}
