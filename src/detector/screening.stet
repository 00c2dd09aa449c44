// Turns a newcomer's forecast into its report, and ranks the reports of a list.

part of lof

fn Detector.report_for(self, links: [Link]) -> Report {
  proved require @sites.graph.is_covered_by(links, [])

  claim @foresees(links, result)

  foreseen = if duplicate_site(links) is some(site) {
    forecast.of_duplicate(@sites, site)
  } else {
    forecast.of_new_site(@sites, links)
  }

  neighbors = List.filled_by(foreseen.neighbors.size, at => {
    near = foreseen.neighbors[at]
    Neighbor {
      id: Id { number: @group_at(near.site).oldest.number },
      count: near.count,
      distance: near.distance,
      density_ratio: foreseen.ratios[at],
    }
  })

  spec named = neighbors
  report = Report { score: foreseen.score, neighbors: in_order(neighbors) }
  proof a_report_comes_true(self, links, foreseen, named, report)
  report
}

fn keep_oddest(edit entries: List<Checked>, limit: Size) {
  proved require entries.all_distinct(entry => entry.position)

  claim entries.size <= limit
    and is_ranked(entries)
    and entries.all_distinct(entry => entry.position)
  claim every kept in entries {
    any entry in old entries { identical(entry, kept) }
  }

  claim every one: Candidate {
    if is_accounted_for(one, old entries, limit) { is_accounted_for(one, entries, limit) }
  }

  entries.sort_with((a, b) => ranking.ranks_above(a.candidate(), b.candidate()))
  proof the_first_account_for_as_much(old entries, entries, limit)
  entries.truncate(limit)
}

fn Checked.candidate(self) -> Candidate { Candidate { number: @position, score: @report.score } }
