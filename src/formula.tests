// Site 0 has one item, and site 1 has three.
fn two_sites(first: Distance, second: Distance) -> List<NeighborSite> {
  [
    NeighborSite { site: 0, distance: first, count: 1 },
    NeighborSite { site: 1, distance: second, count: 3 },
  ]
}

fn plain(amount: Distance) -> Sparseness { Sparseness { amount } }

test "a neighbor is at least its own radius away" {
  around = Neighborhood { neighbors: two_sites(1.0, 2.0), radius: 2.0 }
  expect sparseness_from_radii(around, [6.0, 0.5], 0.0) == plain((6.0 + 3.0 * 2.0) / 4.0)
}

test "a neighbor is at least the smallest distance away" {
  around = Neighborhood { neighbors: two_sites(1.0, 2.0), radius: 2.0 }
  expect sparseness_from_radii(around, [6.0, 0.5], 4.0) == plain((6.0 + 3.0 * 4.0) / 4.0)
}

test "a score is the mean of the neighbors' density ratios" {
  expect score_of(plain(8.0), two_sites(1.0, 2.0), [plain(1.0), plain(2.0)])
    == (8.0 + 3.0 * 4.0) / 4.0
  expect score_of(plain(0.0), [], []) == 1.0
}

test "the mean of huge distances is right, though their sum overflows" {
  around = Neighborhood { neighbors: two_sites(4e307, 1.6e308), radius: 1.6e308 }
  expect (sparseness_from_radii(around, [0.0, 0.0], 0.0).amount / 1.3e308 - 1.0).abs() < 1e-15
}

test "a score that's too large for an F64 is the largest one" {
  tiny = plain(each(0.0, 1e-300))
  expect score_of(plain(1e300), two_sites(1.0, 2.0), [tiny, tiny]) == F64.max_value()
}
