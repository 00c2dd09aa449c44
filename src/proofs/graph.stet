// What the graph's helpers have done, partway through an edit.

part of graph

spec fn Graph.only_lists_differ_from(self, before: Graph) -> Bool {
  @k == before.k
    and @nearest.size == before.nearest.size
    and identical(@vacant, before.vacant)
    and identical(@in_use, before.in_use)
    and identical(@measured, before.measured)
}

spec fn Graph.only_list_differs_from(self, before: Graph, site: Site) -> Bool {
  @only_lists_differ_from(before) and site < @nearest.size and every other in 0..@nearest.size {
    other == site or identical(@nearest[other], before.nearest[other])
  }
}

// The site's list was offered the newcomer at this distance, or is as it was if there's none.
spec fn Graph.was_offered(
  self,
  before: Graph,
  site: Site,
  newcomer: Site,
  distance: Distance?,
) -> Bool {
  site < @nearest.size
    and site < before.nearest.size
    and if distance is some(known) {
      @nearest[site].is_after_offer(
        before.nearest[site],
        Link { site: newcomer, distance: known },
        @k,
      )
    } else {
      identical(@nearest[site], before.nearest[site])
    }
}

// The reverses match, except that those of these sites may have more, beyond a list's horizon.
spec fn Graph.reverses_match_once_swept(self, dropped: [Site]) -> Bool {
  @listed_by.size == @nearest.size
    and (every to in dropped { to < @listed_by.size })
    and (every to in 0..@listed_by.size { has_no_repeats(@listed_by[to]) })
    and every to in 0..@listed_by.size {
      every from: Site {
        identical(
          if dropped.has(to) {
            swept(@listed_by[to], from, @nearest)
          } else {
            distance_to(@listed_by[to], from)
          },
          @listed(from, to),
        )
      }
    }
}

spec fn horizon_at(lists: [Nearest], site: Site) -> F64 { lists.get(site)?.horizon else -1.0 }

spec fn swept(reverses: [Link], from: Site, lists: [Nearest]) -> Distance? {
  within(distance_to(reverses, from), horizon_at(lists, from))
}

proof fn sweeping(reverses: [Link], lists: [Nearest]) {
  require has_no_repeats(reverses)

  spec after = reverses.filter(link => link.distance <= horizon_at(lists, link.site))

  claim has_no_repeats(after)
  claim every from: Site {
    identical(distance_to(after, from), swept(reverses, from, lists))
  }

  if not reverses.is_empty() { sweeping(reverses[..reverses.size - 1], lists) }
  nearest.each_is_found(after)
}

spec fn has_added_reverses(
  now: [List<Link>],
  before: [List<Link>],
  site: Site,
  links: [Link],
) -> Bool {
  now.size == before.size
    and (every to in 0..now.size { has_no_repeats(now[to]) })
    and every to in 0..now.size {
      every from: Site {
        identical(
          distance_to(now[to], from),
          if from == site { distance_to(links, to) } else { distance_to(before[to], from) },
        )
      }
    }
}

spec fn has_removed_reverses(
  now: [List<Link>],
  before: [List<Link>],
  site: Site,
  links: [Link],
) -> Bool {
  now.size == before.size
    and (every to in 0..now.size { has_no_repeats(now[to]) })
    and every to in 0..now.size {
      every from: Site {
        identical(
          distance_to(now[to], from),
          if from == site and distance_to(links, to) is not none {
            none
          } else {
            distance_to(before[to], from)
          },
        )
      }
    }
}

// The site's list has lost its link to `gone`, or is as it was if it had none.
spec fn Graph.has_forgotten(self, before: Graph, site: Site, gone: Site, link: Distance?) -> Bool {
  site < @nearest.size
    and site < before.nearest.size
    and if link is none {
      identical(@nearest[site], before.nearest[site])
    } else {
      identical(@nearest[site].horizon, before.nearest[site].horizon)
        and @nearest[site].links.size >= before.nearest[site].links.size - 1
        and every to: Site {
          identical(@listed(site, to), if to == gone { none } else { before.listed(site, to) })
        }
    }
}

// The site's list will be complete once it has lost its links to those that are leaving.
spec fn Graph.can_do_without(self, site: Site, leaving: Set<Site>) -> Bool {
  site < @nearest.size and @nearest[site].has_enough_without(leaving, @k) and every other: Site {
    leaving.has(other)
      or identical(
        @listed(site, other),
        if @has(site) and @has(other) and other != site {
          within(@measured.between(site, other), @nearest[site].horizon)
        } else {
          none
        },
      )
  }
}

// Each list is either as it was, or would have run short and has been refilled.
spec fn Graph.is_being_refilled(self, before: Graph, leaving: Set<Site>) -> Bool {
  @reverses_match()
    and @k == before.k
    and @nearest.size == before.nearest.size
    and identical(@vacant, before.vacant)
    and identical(@in_use, before.in_use)
    and every site in 0..@nearest.size {
      (identical(@nearest[site], before.nearest[site]) and @is_complete(site))
        or (before.is_short_without(site, leaving) and @can_do_without(site, leaving))
    }
}

// No list has the site, and its own is empty.
spec fn Graph.is_vacated(self, site: Site) -> Bool {
  site < @nearest.size
    and identical(@nearest[site], Nearest.new())
    and every from: Site { @listed(from, site) is none }
}

// Each list that's staying has only lost links to sites that are leaving, and can do without the
// rest of those.
spec fn Graph.is_being_vacated(self, before: Graph, leaving: Set<Site>) -> Bool {
  @reverses_match()
    and @k == before.k
    and @nearest.size == before.nearest.size
    and (every site: Site { is_key(site, @in_use) == @has(site) })
    and identical(@measured, before.measured)
    and @vacant.all_distinct(site => site)
    and (every site in @vacant { site < @nearest.size and not @has(site) })
    and (every site in 0..@nearest.size { leaving.has(site) or @can_do_without(site, leaving) })
    and every site in 0..@nearest.size {
      leaving.has(site)
        or before.lists_any(site, leaving.keys())
        or identical(@nearest[site], before.nearest[site])
    }
}
