// What's known at each step of a repair.

part of scores

spec fn Scores.has_same_inputs(self, before: Scores) -> Bool {
  identical(@graph, before.graph)
    and identical(@counts, before.counts)
    and @has_same_settings(before)
}

spec fn Scores.can_be_repaired(self, edited: [Site], listers: [Site]) -> Bool {
  @is_well_formed()
    and (every site in edited { @graph.has(site) })
    and (every site in listers { @graph.has(site) })
    and every site: Site {
      if @graph.has(site) and not edited.has(site) {
        if @has_right_neighborhood(site) {
          @has_right_sparseness(site) and @has_right_score(site)
        } else {
          listers.has(site)
        }
      }
    }
}

// A site whose neighborhood is wrong needn't be in stale yet, since it's added when that's mended.
spec fn Scores.is_in_step_1(self, stale: Set<Site>) -> Bool {
  @is_well_formed() and (every site in stale { @graph.has(site) }) and every site: Site {
    if @graph.has(site) and @has_right_neighborhood(site) and not stale.has(site) {
      @has_right_sparseness(site) and @has_right_score(site)
    }
  }
}

spec fn Scores.is_in_step_2(self, stale: Set<Site>) -> Bool {
  @is_well_formed() and (every site in stale { @graph.has(site) }) and every site: Site {
    if @graph.has(site) {
      @has_right_neighborhood(site) and (stale.has(site) or @has_right_score(site))
    }
  }
}

// These are the set's first sites, in its own order.
spec fn starts_with(sites: Set<Site>, first: [Site]) -> Bool {
  first.size <= sites.size and every i, site in first { sites.keys()[i] == site }
}

pub proof fn neighbors_are_seen(now: Scores, site: Site) {
  require now.is_well_formed(), now.graph.has(site), now.has_right_neighborhood(site)

  claim every neighbor in now.neighborhoods[site].neighbors {
    now.graph.has(neighbor.site) and (neighbor.site == site or now.sees(site, neighbor.site))
  }
}

// Some sites have come, gone or changed their counts, and nothing has been repaired yet.
spec fn Scores.is_edited_from(self, before: Scores, edited: [Site], listers: [Site]) -> Bool {
  before.is_valid()
    and @is_well_formed()
    and @has_same_settings(before)
    and (every site in edited { @graph.has(site) })
    and (every site in listers { @graph.has(site) })
    and (every site: Site {
      if @graph.has(site) { edited.has(site) or before.graph.has(site) }
    })
    and (every site: Site {
      if @graph.has(site) and before.graph.has(site) { @has_same_values(before, site) }
    })
    and every site: Site {
      if @graph.has(site) and not edited.has(site) and not listers.has(site) {
        @is_untouched(before, site)
      }
    }
}

spec fn Scores.has_same_values(self, before: Scores, site: Site) -> Bool {
  identical(@neighborhoods.get(site), before.neighborhoods.get(site))
    and identical(@radii.get(site), before.radii.get(site))
    and identical(@sparseness.get(site), before.sparseness.get(site))
    and identical(@scores.get(site), before.scores.get(site))
}

// The site's list has only lost spares, and no count that it can see has changed.
spec fn Scores.is_untouched(self, before: Scores, site: Site) -> Bool {
  site < min(@graph.nearest.size, before.graph.nearest.size)
    and @graph.nearest[site].is_trimmed_from(before.graph.nearest[site], @graph.k)
    and every other: Site {
      if other == site or before.graph.listed(site, other) is not none {
        count_at(@counts, other) == count_at(before.counts, other)
      }
    }
}

// A removal doesn't touch a site if neither it nor any site in its list loses an item.
proof fn the_removal_misses(before: Scores, now: Scores, removal: Removal, site: Site) {
  require not removal.left.has(site), not before.graph.lists_any(site, removal.left.keys())
  require site < now.graph.nearest.size == before.graph.nearest.size
  require removal.leaving.has(site)
    or before.graph.lists_any(site, removal.leaving.keys())
    or identical(now.graph.nearest[site], before.graph.nearest[site])
  require now.counts.size == before.counts.size,
    every other in 0..now.counts.size {
      now.counts[other] == (removal.left.get(other) else before.counts[other])
    }

  claim now.is_untouched(before, site)
}

proof fn the_rest_carries_over(before: Scores, now: Scores, edited: [Site], listers: [Site]) {
  require now.is_edited_from(before, edited, listers)

  claim now.can_be_repaired(edited, listers)

  prove every other: Site {
    if now.graph.has(other) and not edited.has(other) and not listers.has(other) {
      now.has_right_neighborhood(other)
    }
  } by {
    neighborhood_carries_over(before, now, other)
  }

  prove every other: Site {
    if now.graph.has(other) and not edited.has(other) and now.has_right_neighborhood(other) {
      now.has_right_sparseness(other) and now.has_right_score(other)
    }
  } by {
    values_carry_over(before, now, other)
  }
}

proof fn neighborhood_carries_over(before: Scores, now: Scores, site: Site) {
  require before.is_valid(), now.is_well_formed(), now.has_same_settings(before)
  require before.graph.has(site), now.has_same_values(before, site), now.is_untouched(before, site)

  claim now.has_right_neighborhood(site)

  prove before.graph.is_complete(site) and before.has_right_neighborhood(site)

  neighborhood.spares_do_not_matter(
    before.neighborhoods[site],
    site,
    before.graph.nearest[site],
    now.graph.nearest[site],
    before.counts,
    now.counts,
    now.graph.k,
    now.smallest_distance,
  )
}

proof fn values_carry_over(before: Scores, now: Scores, site: Site) {
  require before.is_valid(), now.is_well_formed(), now.has_same_settings(before)
  require before.graph.has(site), now.graph.has(site), now.has_right_neighborhood(site)
  require every other: Site {
    if now.graph.has(other) and before.graph.has(other) { now.has_same_values(before, other) }
  }

  claim now.has_right_sparseness(site) and now.has_right_score(site)

  neighbors_are_seen(before, site)
  neighbors_are_seen(now, site)
  definition.only_neighbors_radii_matter(
    now.neighborhoods[site],
    before.radii,
    now.radii,
    now.smallest_distance,
  )
  definition.only_neighbors_sparseness_matters(
    now.sparseness[site],
    now.neighborhoods[site].neighbors,
    before.sparseness,
    now.sparseness,
  )
}

spec fn Scores.has_same_neighborhood(self, before: Scores, site: Site) -> Bool {
  identical(@neighborhoods.get(site), before.neighborhoods.get(site))
    and identical(value_at(@radii, site), value_at(before.radii, site))
}

// These sites have their right neighborhoods, and nothing else has changed.
spec fn Scores.has_mended(self, before: Scores, sites: [Site]) -> Bool {
  @has_same_inputs(before)
    and identical(@sparseness, before.sparseness)
    and identical(@scores, before.scores)
    and every site: Site {
      @has_right_neighborhood(site) == (sites.has(site) or before.has_right_neighborhood(site))
        and (sites.has(site) or @has_same_neighborhood(before, site))
    }
}

// All that repair_neighborhood does.
spec fn Scores.is_after_step_1(
  self,
  last: Scores,
  site: Site,
  last_stale: Set<Site>,
  stale: Set<Site>,
) -> Bool {
  has_changed = @neighborhoods.get(site) != last.neighborhoods.get(site)
  has_new_radius = value_at(@radii, site) != value_at(last.radii, site)
  @is_well_formed()
    and @has_same_inputs(last)
    and identical(@sparseness, last.sparseness)
    and identical(@scores, last.scores)
    and (every other: Site {
      (other == site and has_changed) or @has_same_neighborhood(last, other)
    })
    and (has_new_radius or identical(@radii, last.radii))
    and every other: Site {
      stale.has(other)
        == (last_stale.has(other)
          or (other == site and has_changed)
          or (has_new_radius and last.sees(other, site)))
    }
}

// All that repair_sparseness does.
spec fn Scores.is_after_step_2(
  self,
  last: Scores,
  site: Site,
  last_stale: Set<Site>,
  stale: Set<Site>,
) -> Bool {
  has_changed = sparseness_at(@sparseness, site) != sparseness_at(last.sparseness, site)
  identical(self, Scores { ..last, sparseness: @sparseness })
    and @sparseness.size == last.sparseness.size
    and (every other in 0..@sparseness.size {
      (other == site and has_changed) or identical(@sparseness[other], last.sparseness[other])
    })
    and every other: Site {
      stale.has(other) == (last_stale.has(other) or (has_changed and last.sees(other, site)))
    }
}

proof fn step_1_misses_nothing(
  last: Scores,
  now: Scores,
  site: Site,
  last_stale: Set<Site>,
  stale: Set<Site>,
) {
  require last.is_in_step_1(last_stale),
    last.graph.has(site),
    now.is_after_step_1(last, site, last_stale, stale)

  claim now.is_in_step_1(stale)

  prove every other in stale { now.graph.has(other) }

  prove every other: Site {
    if now.graph.has(other) and now.has_right_neighborhood(other) and not stale.has(other) {
      now.has_right_sparseness(other) and now.has_right_score(other)
    }
  } by {
    prove now.has_same_neighborhood(last, other) and last.has_right_neighborhood(other)
    neighbors_are_seen(last, other)
    definition.only_neighbors_radii_matter(
      now.neighborhoods[other],
      last.radii,
      now.radii,
      now.smallest_distance,
    )
  }
}

proof fn step_2_misses_nothing(
  last: Scores,
  now: Scores,
  site: Site,
  last_stale: Set<Site>,
  stale: Set<Site>,
) {
  require last.is_in_step_2(last_stale),
    last_stale.has(site),
    now.is_after_step_2(last, site, last_stale, stale)

  claim now.is_in_step_2(stale)

  prove every other: Site {
    if now.graph.has(other) and not stale.has(other) { now.has_right_score(other) }
  } by {
    neighbors_are_seen(last, other)
    definition.only_neighbors_sparseness_matters(
      now.sparseness[other],
      now.neighborhoods[other].neighbors,
      last.sparseness,
      now.sparseness,
    )
  }
}

proof fn step_1_adds_the_affected(
  before: Scores,
  last: Scores,
  now: Scores,
  edited: [Site],
  site: Site,
  last_stale: Set<Site>,
  stale: Set<Site>,
) {
  require last.all_are_affected(last_stale, before, edited),
    last.has_same_neighborhood(before, site)
  require last.is_well_formed(), now.is_after_step_1(last, site, last_stale, stale)

  claim now.all_are_affected(stale, before, edited)
}

proof fn step_2_adds_the_affected(
  before: Scores,
  last: Scores,
  now: Scores,
  edited: [Site],
  site: Site,
  last_stale: Set<Site>,
  stale: Set<Site>,
) {
  require last.all_are_affected(last_stale, before, edited),
    now.is_after_step_2(last, site, last_stale, stale)
  require identical(sparseness_at(last.sparseness, site), sparseness_at(before.sparseness, site))

  claim now.all_are_affected(stale, before, edited)
}
