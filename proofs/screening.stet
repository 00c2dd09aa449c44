// Ties a newcomer's report to what explain gives once it has been inserted, and shows that a list's
// ranking loses nothing by being cut short as it goes.

part of lof

spec fn Detector.site_for(self, links: [Link]) -> Site {
  duplicate_site(links) else @sites.graph.next_site()
}

// What `add` does with an item that has these links, as far as the item's report depends on it.
spec fn Detector.has_added(self, before: Detector<T>, links: [Link]) -> Bool {
  site = before.site_for(links)
  measured = if duplicate_site(links) is none {
    forecast.measured_with(before.sites, links)
  } else {
    before.sites.graph.measured
  }

  forecast.has_arrived(@sites, before.sites, site, measured)
    and @site_of.get(Id { number: before.inserted }) == site
    and every other: Site {
      if before.has_site(other) { @oldest_at(other) == before.oldest_at(other) }
    }
}

// Adding an item that has these links would give it this report.
spec fn Detector.foresees(self, links: [Link], report: Report) -> Bool {
  every after: Detector<T> {
    if after.has_added(self, links) { after.has_report(Id { number: @inserted }, report) }
  }
}

// Each of the forecast's neighbors is named by its oldest item.
spec fn Detector.are_named(self, named: [Neighbor], foreseen: Forecast) -> Bool {
  named.size == foreseen.neighbors.size <= foreseen.ratios.size
    and every i, near in foreseen.neighbors {
      @has_site(near.site)
        and named[i].id.number == @oldest_at(near.site)
        and named[i].count == near.count
        and named[i].distance == near.distance
        and named[i].density_ratio == foreseen.ratios[i]
    }
}

proof fn a_report_comes_true<T: Owned>(
  before: Detector<T>,
  links: [Link],
  foreseen: Forecast,
  named: [Neighbor],
  report: Report,
) {
  require before.are_named(named, foreseen), is_arranged(report.neighbors, named)
  require report.score == foreseen.score
  require every after: Detector<T> {
    if after.has_added(before, links) { foreseen.came_true(after.sites, before.site_for(links)) }
  }

  claim before.foresees(links, report)

  spec id = Id { number: before.inserted }
  prove every after: Detector<T> {
    if after.has_added(before, links) { after.has_report(id, report) }
  } by {
    if after.explain(id) returns explained {
      spec outlier = explained else never
      spec found = after.neighbors_of(id)
      spec site = before.site_for(links)
      spec around = after.sites.neighborhoods[site].neighbors
      prove foreseen.came_true(after.sites, site)
      fresh.valid_is_fresh(after.sites)
      prove around.all_distinct(near => near.site)
      prove every i in 0..found.size { found[i] == named[i] } by {
        prove foreseen.neighbors[i] == around[i]
        prove before.oldest_at(around[i].site) < before.inserted
      }

      there_is_one_arrangement(outlier.neighbors, report.neighbors, found, named)
    }
  }
}

proof fn there_is_one_arrangement(a: [Neighbor], b: [Neighbor], xs: [Neighbor], ys: [Neighbor]) {
  require is_arranged(a, xs), is_arranged(b, ys), xs == ys, xs.all_distinct(near => near.id)

  claim a == b

  same_members_are_equal(a, b)
}

spec fn is_strictly_in_order(shown: [Neighbor]) -> Bool {
  every j in 0..shown.size {
    every i in 0..j { not is_in_order(shown[j], shown[i]) }
  }
}

proof fn same_members_are_equal(a: [Neighbor], b: [Neighbor]) {
  require is_strictly_in_order(a), is_strictly_in_order(b)
  require every x in a { b.has(x) }, every y in b { a.has(y) }

  claim a == b

  if a.size > 0 and b.size > 0 {
    prove b.has(a[a.size - 1]) and a.has(b[b.size - 1])
    same_members_are_equal(a[..a.size - 1], b[..b.size - 1])
  }
}

proof fn the_first_account_for_as_much(entries: [Checked], ranked: [Checked], limit: Size) {
  require is_permutation(ranked, entries), is_ranked(ranked)

  spec first = ranked[..min(limit, ranked.size)]

  claim every one: Candidate {
    if is_accounted_for(one, entries, limit) { is_accounted_for(one, first, limit) }
  } by {
    prove count_above(one, ranked) == count_above(one, entries)
  }
}
