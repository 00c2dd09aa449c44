// Why a forecast comes true. A draft has the neighborhoods that complete lists give, and those are
// the only ones that the sites can have afterward. The rest follows from the formulas.

part of forecast

// The list has each other site that's within its horizon, given these counts and distances.
spec fn is_complete(
  list: Nearest,
  site: Site,
  counts: [Size],
  measured: Measured,
  now: Scores,
) -> Bool {
  count_at(counts, site) > 0 and list.has_enough(now.graph.k) and every other: Site {
    identical(
      distance_to(list.links, other),
      if count_at(counts, other) > 0 and other != site {
        within(measured.between(site, other), list.horizon)
      } else {
        none
      },
    )
  }
}

// Some complete list gives this neighborhood.
spec fn is_foreseen(
  around: Neighborhood,
  site: Site,
  counts: [Size],
  measured: Measured,
  now: Scores,
) -> Bool {
  any list: Nearest {
    is_complete(list, site, counts, measured, now)
      and is_neighborhood(around, site, list.links, counts, now.graph.k, now.smallest_distance)
  }
}

spec fn Draft.is_right_so_far(self, now: Scores, measured: Measured) -> Bool {
  every site: Site {
    if @neighborhoods.get(site) is some(around) {
      is_foreseen(around, site, @counts_for_proofs, measured, now)
    }
  }
}

spec fn Draft.has_counts_over(self, now: Scores) -> Bool {
  has_one_more(@counts_for_proofs, now.counts, @site)
    and @count == count_at(@counts_for_proofs, @site)
}

// The radii are those of the neighborhoods, and each change to one has made its sites stale.
spec fn Draft.is_drawn_from(self, now: Scores, newcomer: Site) -> Bool {
  @site == newcomer
    and @neighborhoods.has(@site)
    and @counts_for_proofs.size == now.counts.size + 1
    and @has_counts_over(now)
    and identical(@radii.current, now.radii)
    and (every site in 0..@radii.for_proofs.size {
      @radii.for_proofs[site] == (@neighborhoods.get(site)?.radius else value_at(now.radii, site))
    })
    and every site: Site {
      every other: Site {
        if site != @site
            and now.sees(other, site)
            and value_at(@radii.for_proofs, site) != value_at(now.radii, site) {
          @stale.has(other)
        }
      }
    }
}

// A site that hasn't been revised doesn't list the newcomer's, and wouldn't have to.
spec fn Draft.is_finished(self, now: Scores, measured: Measured) -> Bool {
  @is_drawn_from(now, @site) and @is_right_so_far(now, measured) and every site: Site {
    if now.graph.has(site) and not @neighborhoods.has(site) {
      now.graph.listed(site, @site) is none
        and is_complete(now.graph.nearest[site], site, @counts_for_proofs, measured, now)
    }
  }
}

spec fn Draft.agrees_with(self, now: Scores, after: Scores) -> Bool {
  now.is_valid()
    and has_arrived(after, now, @site, after.graph.measured)
    and @is_finished(now, after.graph.measured)
}

proof fn a_list_is_still_complete(now: Scores, joined: Site, site: Site, counts: [Size]) {
  require now.is_valid(), now.graph.has(joined), now.graph.has(site)
  require has_one_more(counts, now.counts, joined)

  claim is_complete(now.graph.nearest[site], site, counts, now.graph.measured, now)
}

proof fn a_duplicate_changes_no_other(draft: Draft, now: Scores) {
  require now.is_valid(), now.graph.has(draft.site)
  require draft.is_drawn_from(now, draft.site), draft.is_right_so_far(now, now.graph.measured)
  require every lister in now.graph.listed_by[draft.site] { draft.neighborhoods.has(lister.site) }

  claim draft.is_finished(now, now.graph.measured)

  prove every site: Site {
    if now.graph.has(site) {
      is_complete(now.graph.nearest[site], site, draft.counts_for_proofs, now.graph.measured, now)
    }
  }
}

proof fn a_list_that_admits_it(
  now: Scores,
  links: [Link],
  link: Link,
  list: Nearest,
  counts: [Size],
) {
  require now.is_valid(), now.graph.is_covered_by(links, []), now.graph.has(link.site)
  require identical(distance_to(links, link.site), link.distance)
  require has_one_more(counts, now.counts, now.graph.next_site())
  require list.is_after_offer(
    now.graph.nearest[link.site],
    Link { site: now.graph.next_site(), distance: link.distance },
    now.graph.k,
  )

  claim is_complete(list, link.site, counts, measured_with(now, links), now)
  claim every near in list.links {
    near.site == now.graph.next_site() or now.graph.has(near.site)
  }

  prove now.graph.is_complete(link.site) and not now.graph.has(now.graph.next_site())

  // An importer's release doesn't always find this itself.
  prove every near in list.links {
    near.site == now.graph.next_site() or now.graph.listed(link.site, near.site) is not none
  } by {
    // What's known of the list is in terms of distance_to.
    prove distance_to(list.links, near.site) is not none
  }
}

proof fn a_new_site_changes_no_other(draft: Draft, now: Scores, links: [Link]) {
  require now.is_valid(), now.graph.is_covered_by(links, [])
  require draft.is_drawn_from(now, now.graph.next_site()),
    draft.is_right_so_far(now, measured_with(now, links))
  require every link in links {
    link.site < now.graph.nearest.size
      and (draft.neighborhoods.has(link.site)
        or link.distance > now.graph.nearest[link.site].horizon)
  }

  claim draft.is_finished(now, measured_with(now, links))

  prove every site: Site {
    if now.graph.has(site) and not draft.neighborhoods.has(site) {
      now.graph.listed(site, draft.site) is none
        and is_complete(
          now.graph.nearest[site],
          site,
          draft.counts_for_proofs,
          measured_with(now, links),
          now,
        )
    }
  } by {
    prove now.graph.is_complete(site)
  }
}

// Two complete lists only differ in their spares, so they give the same neighborhood.
proof fn any_complete_list_will_do(
  around: Neighborhood,
  site: Site,
  list: Nearest,
  counts: [Size],
  now: Scores,
  after: Scores,
) {
  require after.is_valid(), after.has_same_settings(now)
  require every other: Site { count_at(counts, other) == count_at(after.counts, other) }
  require is_complete(list, site, counts, after.graph.measured, now)
  require is_neighborhood(around, site, list.links, counts, now.graph.k, now.smallest_distance)

  claim after.graph.has(site) and around == after.neighborhoods[site]

  spec kept = after.graph.nearest[site]
  spec found = after.neighborhoods[site]
  spec k = now.graph.k
  spec smallest = now.smallest_distance
  prove is_complete(kept, site, counts, after.graph.measured, now)
  if kept.horizon <= list.horizon {
    nearest.a_nearer_horizon_trims(kept, list, k)
    neighborhood.spares_do_not_matter(around, site, list, kept, counts, after.counts, k, smallest)
    neighborhood.there_is_only_one(around, found, site, kept.links, after.counts, k, smallest)
  } else {
    // This mirrors the case above.
    nearest.a_nearer_horizon_trims(list, kept, k)
    neighborhood.spares_do_not_matter(found, site, kept, list, after.counts, counts, k, smallest)
    neighborhood.there_is_only_one(around, found, site, list.links, counts, k, smallest)
  }
}

spec fn Draft.neighborhood(self, now: Scores, site: Site) -> Neighborhood {
  @neighborhoods.get(site) else now.neighborhoods.get(site) else Neighborhood {}
}

proof fn neighborhood_is_foreseen(draft: Draft, now: Scores, after: Scores, site: Site) {
  require draft.agrees_with(now, after), after.graph.has(site)

  claim draft.neighborhood(now, site) == after.neighborhoods[site]
  claim value_at(draft.radii.for_proofs, site) == value_at(after.radii, site)

  spec around = draft.neighborhood(now, site)
  spec k = now.graph.k
  spec smallest = now.smallest_distance
  if draft.neighborhoods.has(site) {
    prove is_foreseen(around, site, draft.counts_for_proofs, after.graph.measured, now)
    prove every list: Nearest {
      if is_complete(list, site, draft.counts_for_proofs, after.graph.measured, now)
          and is_neighborhood(around, site, list.links, draft.counts_for_proofs, k, smallest) {
        around == after.neighborhoods[site]
      }
    } by {
      any_complete_list_will_do(around, site, list, draft.counts_for_proofs, now, after)
    }
  } else {
    spec list = now.graph.nearest[site]
    any_complete_list_will_do(around, site, list, draft.counts_for_proofs, now, after)
  }
}

proof fn sparseness_is_foreseen(draft: Draft, now: Scores, after: Scores, site: Site) {
  require draft.agrees_with(now, after), after.graph.has(site)

  spec around = draft.neighborhood(now, site)
  spec smallest = now.smallest_distance

  claim definition.is_sparseness(after.sparseness[site], around, draft.radii.for_proofs, smallest)
  claim if not draft.neighborhoods.has(site) and not draft.stale.has(site) {
    now.graph.has(site) and now.sparseness[site] == after.sparseness[site]
  }

  spec found = after.neighborhoods[site]
  neighborhood_is_foreseen(draft, now, after, site)
  scores.neighbors_are_seen(after, site)
  prove every near in found.neighbors {
    value_at(after.radii, near.site) == value_at(draft.radii.for_proofs, near.site)
  } by {
    neighborhood_is_foreseen(draft, now, after, near.site)
  }

  definition.equal_reaches(found, around, after.radii, draft.radii.for_proofs, smallest, false)
  definition.equal_reaches(found, around, after.radii, draft.radii.for_proofs, smallest, true)
  if not draft.neighborhoods.has(site) and not draft.stale.has(site) {
    scores.neighbors_are_seen(now, site)

    // The site isn't stale, so none of its neighbors has a new radius.
    prove every near in around.neighbors {
      value_at(now.radii, near.site) == value_at(draft.radii.for_proofs, near.site)
    }

    definition.equal_reaches(around, around, now.radii, draft.radii.for_proofs, smallest, false)
    definition.equal_reaches(around, around, now.radii, draft.radii.for_proofs, smallest, true)
  }
}

proof fn score_is_foreseen(
  draft: Draft,
  now: Scores,
  after: Scores,
  own: Sparseness,
  theirs: [Sparseness],
  made: Forecast,
) {
  require draft.agrees_with(now, after)
  require identical(made.neighbors, draft.neighborhood(now, draft.site).neighbors)
  require made.score == (definition.defined_mean(made.neighbors, made.ratios) else 1.0)
  require made.ratios.size == theirs.size == made.neighbors.size
  require own == sparseness_at(after.sparseness, draft.site)
  require every i, near in made.neighbors {
    identical(made.ratios[i], defined_ratio(own, theirs[i]))
      and (theirs[i] == sparseness_at(after.sparseness, near.site)
        or not after.graph.has(near.site))
  }

  claim made.came_true(after, draft.site)

  prove after.graph.has(draft.site) and after.has_right_score(draft.site)

  neighborhood_is_foreseen(draft, now, after, draft.site)
  scores.neighbors_are_seen(after, draft.site)
  spec found = after.neighborhoods[draft.site].neighbors
  spec ratios = definition.ratios(after.sparseness[draft.site], found, after.sparseness)
  prove every i in 0..found.size {
    after.graph.has(made.neighbors[i].site) and made.ratios[i] == ratios[i]
  } by {
    definition.equal_ratios(
      own,
      theirs[i],
      after.sparseness[draft.site],
      after.sparseness[found[i].site],
    )
  }

  definition.equal_means(made.neighbors, found, made.ratios, ratios)
}
