// Site 0's neighborhood, when sites 1, 2 and so on are at these distances.
fn around(distances: [F64], counts: [Size], k: NeighborCount) -> Neighborhood {
  links = List.filled_by(distances.size, i => Link { site: i + 1, distance: distances[i] })
  neighborhood_of(0, links, k, 0.0, proof_only(counts), site => counts[site])
}

fn Neighborhood.sites(self) -> List<Site> { @neighbors.map(neighbor => neighbor.site) }

test "sites that tie with the kth are all neighbors" {
  found = around([1.0, 2.0, 2.0, 2.0, 3.0], [1, 1, 1, 1, 1, 1], 2)
  expect found.sites() == [1, 2, 3, 4] and found.radius == 2.0
}

test "duplicates count toward k, at the site itself and at others" {
  found = around([1.0, 2.0, 3.0], [2, 2, 1, 1], 3)
  expect found.neighbors == [
    NeighborSite { site: 0, distance: 0.0, count: 1 },
    NeighborSite { site: 1, distance: 1.0, count: 2 },
  ]
}

test "with fewer than k other items, they're all neighbors" {
  found = around([1.0, 7.0], [1, 1, 1], 5)
  expect found.sites() == [1, 2] and found.radius == 7.0
}

test "a pile is its own neighborhood, and is spread over the gap to the next site" {
  found = around([10.0, 11.0], [8, 1, 1], 2)
  expect found.sites() == [0]
    and found.radius == 0.0
    and found.pile_spread == Spread { gap: 10.0, fraction: 0.25 }
}

test "k items at one site aren't yet a pile" {
  found = around([10.0, 11.0], [2, 1, 1], 2)
  expect found.sites() == [0, 1] and found.pile_spread is none
}
