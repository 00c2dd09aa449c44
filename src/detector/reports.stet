// Gathers the scores that outliers ranks, and the neighbors that explain lists.

part of lof

fn Detector.candidates(self, min_score: Score) -> List<Candidate> {
  claim result.all_distinct(candidate => candidate.number)
  claim every candidate in result {
    @score(Id { number: candidate.number }) == candidate.score and candidate.score >= min_score
  }

  claim every id, _ in @site_of {
    if @score(id) is some(score) and score >= min_score {
      result.has(Candidate { number: id.number, score })
    }
  }

  var candidates = List<Candidate>()
  for id, site in @site_of {
    score = @sites.scores[site]
    if score >= min_score { candidates.push(Candidate { number: id.number, score }) }
  }

  candidates
}

// The neighbors that an item's score was worked out from, with the ratios that it's the mean of.
fn Detector.neighbors_of(self, id: Id) -> List<Neighbor> {
  proved require @site_of.has(id)

  spec own = @site_of[id]
  spec around = @sites.neighborhoods[own].neighbors

  claim result.size == around.size
  claim every i in 0..around.size {
    @site_of.get(result[i].id) == around[i].site
      and result[i].id != id
      and (result[i].id.number == @oldest_at(around[i].site)
        or id.number == @oldest_at(around[i].site))
      and result[i].count == around[i].count
      and result[i].distance == around[i].distance
      and result[i].density_ratio
        == definition.ratios(@sites.sparseness[own], around, @sites.sparseness)[i]
  }

  site = @site_of[id]
  @sites.neighborhoods[site].neighbors.map(near => {
    Neighbor {
      id: @oldest_apart_from(id, near.site),
      count: near.count,
      distance: near.distance,
      density_ratio: formula.density_ratio(@sites.sparseness[site], @sites.sparseness[near.site]),
    }
  })
}

fn Detector.oldest_apart_from(self, id: Id, site: Site) -> Id {
  claim @site_of.get(result) == site and result != id
  claim result.number == @oldest_at(site) or id.number == @oldest_at(site)

  Id { number: @group_at(site).oldest_apart_from(id.number) }
}

fn in_order(take neighbors: List<Neighbor>) -> List<Neighbor> {
  claim if are_measured(old neighbors) { is_arranged(result, old neighbors) }

  neighbors.sort_by(neighbor => (-neighbor.density_ratio, neighbor.distance, neighbor.id))
  neighbors
}
