// Takes one item from each of these sites. The items' numbers don't matter to the scores.
fn Scores.removal_from(self, sites: [Site]) -> Removal {
  var removal = Removal.new(first: 0, last: sites.size - 1)
  for site in sites { removal.count_out(site, @counts[site]) }
  removal
}

// One item at each position on a line. Each site's number is its position's index.
fn on_a_line(positions: [F64], k: NeighborCount) -> Scores {
  var scores = Scores.new(k, 0.0)
  for at, position in positions {
    links = List.filled_by(at, site => Link { site, distance: (position - positions[site]).abs() })
    _ = scores.add_site(links)
  }

  scores
}

test "a new site changes the scores of those around it" {
  expect on_a_line([0.0, 1.0, 5.0], 1).scores == [1.0, 1.0, 4.0]
  expect on_a_line([0.0, 1.0, 5.0, 7.0], 1).scores == [1.0, 1.0, 1.0, 1.0]
}

test "a change of count spreads to the sites that see it" {
  var scores = on_a_line([0.0, 1.0, 5.0], 1)
  scores.set_count(0, 4)
  expect scores.scores == [1.0, 4.0, 4.0]
  scores.set_count(0, 1)
  expect scores.scores == [1.0, 1.0, 4.0]
}

test "a removal leaves a distant cluster alone" {
  var scores = on_a_line([0.0, 1.0, 100.0, 102.0, 105.0], 1)
  expect scores.graph.short_without(Set.of([4])).is_empty()
  scores.remove_items(scores.removal_from([4]), [])
  expect scores.rescored.is_empty()
}

test "a removal from several sites rescores what any of them affects" {
  var scores = on_a_line([0.0, 1.0, 100.0, 101.0, 105.0, 200.0, 201.0], 1)
  scores.set_count(0, 4)
  expect scores.graph.short_without(Set.of([4])).is_empty()
  scores.remove_items(scores.removal_from([0, 0, 4]), [])
  expect scores.counts == [2, 1, 1, 1, 0, 1, 1] and scores.scores[..4] == [1.0, 2.0, 1.0, 1.0]
  expect scores.rescored == Set.of([0, 1])
}
