// Ties a newcomer's report to what explain gives once it has been inserted, and shows that a list's
// ranking loses nothing by being cut short as it goes.

part of lof

// The report is what explain gives for this item, to the last digit. This is only public so that
// claims in other modules, such as proved.stet, can name it.
pub spec fn Detector.has_report(self, id: Id, report: Report) -> Bool {
  if @explain(id) returns explained {
    explained?.score == report.score and explained?.neighbors == report.neighbors
  }
}

spec fn Detector.site_for(self, links: [Link]) -> Site {
  duplicate_site(links) else @sites.graph.next_site()
}

// The scores have taken in an item that has these links. This is as much of what `add` does as the
// item's report depends on.
spec fn Detector.has_scored_newcomer(self, before: Detector<T>, links: [Link]) -> Bool {
  site = before.site_for(links)
  measured = if duplicate_site(links) is none {
    forecast.measured_with(before.sites, links)
  } else {
    before.sites.graph.measured
  }

  forecast.has_arrived(@sites, before.sites, site, measured)
    and @site_of.get(Id { number: before.inserted }) == site
    and every other: Site {
      if before.has_site(other) { @oldest_at(other) == before.oldest_at(other) }
    }
}

// Adding an item that has these links would give it this report.
spec fn Detector.foresees(self, links: [Link], report: Report) -> Bool {
  every after: Detector<T> {
    if after.has_scored_newcomer(self, links) { after.has_report(Id { number: @inserted }, report) }
  }
}

// Each of the forecast's neighbors is named by its oldest item.
spec fn Detector.are_named(self, named: [Neighbor], foreseen: Forecast) -> Bool {
  named.size == foreseen.neighbors.size <= foreseen.ratios.size
    and every i, near in foreseen.neighbors {
      @has_site(near.site)
        and named[i].id.number == @oldest_at(near.site)
        and named[i].count == near.count
        and named[i].distance == near.distance
        and named[i].density_ratio == foreseen.ratios[i]
    }
}

proof fn a_report_comes_true<T: Owned>(
  before: Detector<T>,
  links: [Link],
  foreseen: Forecast,
  named: [Neighbor],
  report: Report,
) {
  require before.are_named(named, foreseen), is_arranged(report.neighbors, named)
  require report.score == foreseen.score
  require every after: Detector<T> {
    if after.has_scored_newcomer(before, links) {
      foreseen.came_true(after.sites, before.site_for(links))
    }
  }

  claim before.foresees(links, report)

  spec id = Id { number: before.inserted }
  prove every after: Detector<T> {
    if after.has_scored_newcomer(before, links) { after.has_report(id, report) }
  } by {
    if after.explain(id) returns explained {
      spec outlier = explained else never
      spec found = after.neighbors_of(id)
      spec site = before.site_for(links)
      spec around = after.sites.neighborhoods[site].neighbors
      prove foreseen.came_true(after.sites, site)
      fresh.valid_is_fresh(after.sites)
      prove around.all_distinct(near => near.site)
      prove every i in 0..found.size { found[i] == named[i] } by {
        prove foreseen.neighbors[i] == around[i]
        prove before.oldest_at(around[i].site) < before.inserted
      }

      there_is_one_arrangement(outlier.neighbors, report.neighbors, found, named)
    }
  }
}

// The entry has the report that `check` gives for the item at its position.
spec fn Detector.is_entry_for<T: Owned, E>(
  self,
  entry: Checked,
  items: [T],
  distance: fn(T, T) -> F64 fails E,
) -> Bool {
  entry.position < items.size
    and @check(items[entry.position], distance) returns report
    and identical(report, entry.report)
}

spec fn is_ranked(entries: [Checked]) -> Bool {
  every j in 0..entries.size {
    every i in 0..j {
      ranking.belongs_above(entries[i].candidate(), entries[j].candidate())
    }
  }
}

// It's among the entries, or enough of them rank above it.
spec fn is_accounted_for(one: Candidate, entries: [Checked], limit: Size) -> Bool {
  entries.any(entry => entry.candidate() == one) or count_above(one, entries) >= limit
}

spec fn count_above(one: Candidate, entries: [Checked]) -> Int {
  entries.count(entry => ranking.belongs_above(entry.candidate(), one))
}

proof fn the_first_account_for_as_much(entries: [Checked], ranked: [Checked], limit: Size) {
  require is_permutation(ranked, entries), is_ranked(ranked)

  spec first = ranked[..min(limit, ranked.size)]

  claim every one: Candidate {
    if is_accounted_for(one, entries, limit) { is_accounted_for(one, first, limit) }
  } by {
    prove count_above(one, ranked) == count_above(one, entries)
  }
}
