// How each edit of a list of links changes what distance_to finds in it.

part of nearest

pub proof fn each_is_found(links: [Link]) {
  require has_no_repeats(links)

  claim every link in links { identical(distance_to(links, link.site), link.distance) }
}

proof fn all_are_within(links: [Link], horizon: F64) {
  require every link in links { link.distance <= horizon }

  claim every site: Site {
    identical(within(distance_to(links, site), horizon), distance_to(links, site))
  }
}

proof fn inserting(links: [Link], at: Size, link: Link) {
  require has_no_repeats(links), distance_to(links, link.site) is none, at <= links.size

  spec after = links[..at] + [link] + links[at..]

  claim has_no_repeats(after)
  claim every site: Site {
    identical(
      distance_to(after, site),
      if site == link.site { link.distance } else { distance_to(links, site) },
    )
  }
}

proof fn splitting(links: [Link], at: Size, horizon: F64) {
  require has_no_repeats(links), at <= links.size
  require every i in 0..links.size { (links[i].distance <= horizon) == (i < at) }

  claim has_no_repeats(links[..at]) and has_no_repeats(links[at..])
  claim every site: Site {
    identical(distance_to(links[..at], site), within(distance_to(links, site), horizon))
  }

  claim every site: Site {
    identical(
      distance_to(links[at..], site),
      if distance_to(links[..at], site) is none { distance_to(links, site) } else { none },
    )
  }
}

proof fn forgetting(links: [Link], site: Site) {
  require has_no_repeats(links)

  spec after = links.filter(link => link.site != site)

  claim has_no_repeats(after)
  claim after.size == links.size - if distance_to(links, site) is none { 0 } else { 1 }
  claim every other: Site {
    identical(
      distance_to(after, other),
      if other == site { none } else { distance_to(links, other) },
    )
  }

  if not links.is_empty() { forgetting(links[..links.size - 1], site) }
}

pub proof fn none_is_leaving(links: [Link], leaving: Set<Site>) {
  require every site in leaving { distance_to(links, site) is none }

  claim count_without(links, leaving) == links.size
}

// Each site that leaves takes one link at most.
proof fn few_are_leaving(links: [Link], leaving: Set<Site>) {
  require has_no_repeats(links)

  claim count_without(links, leaving) >= links.size - leaving.size

  spec gone = links.filter(link => leaving.has(link.site))
  pigeonhole(gone, link => link.site, leaving.keys())
}

pub proof fn as_many_stay(before: [Link], after: [Link], leaving: Set<Site>) {
  require has_no_repeats(before)
  require every site: Site {
    leaving.has(site) or identical(distance_to(after, site), distance_to(before, site))
  }

  claim count_without(after, leaving) >= count_without(before, leaving)

  spec staying = before.filter(link => not leaving.has(link.site))
  spec stayed = after.filter(link => not leaving.has(link.site))
  pigeonhole(staying, link => link.site, stayed.map(link => link.site))
}

// For a loop over links that has done those before `at`.
pub proof fn one_more(links: [Link], at: Size) {
  require has_no_repeats(links), at < links.size

  claim distance_to(links[..at], links[at].site) is none
  claim every site: Site {
    identical(
      distance_to(links[..at + 1], site),
      if site == links[at].site { links[at].distance } else { distance_to(links[..at], site) },
    )
  }
}

pub proof fn swapping_out(links: [Link], at: Size) {
  require has_no_repeats(links), at < links.size

  claim has_no_repeats(links.swap_removed(at))
  claim every site: Site {
    identical(
      distance_to(links.swap_removed(at), site),
      if site == links[at].site { none } else { distance_to(links, site) },
    )
  }
}

// Two lists of the same sites start alike, since a list has only one order.
pub proof fn a_nearer_horizon_trims(short: Nearest, long: Nearest, k: NeighborCount) {
  require short.has_enough(k), is_part_of(short, long)

  claim short.is_trimmed_from(long, k)

  starts_alike(short, long, short.links.size)
  each_is_found(long.links)
}

pub spec fn is_part_of(short: Nearest, long: Nearest) -> Bool {
  every site: Site {
    identical(distance_to(short.links, site), within(distance_to(long.links, site), short.horizon))
  }
}

proof fn starts_alike(short: Nearest, long: Nearest, n: Size) {
  require is_part_of(short, long), n <= short.links.size

  claim n <= long.links.size and every i in 0..n { identical(short.links[i], long.links[i]) }

  if n > 0 {
    starts_alike(short, long, n - 1)
    each_is_found(short.links)
  }
}
