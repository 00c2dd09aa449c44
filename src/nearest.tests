fn offered(distances: [F64], k: NeighborCount) -> Nearest {
  var nearest = Nearest.new()
  for site, distance in distances {
    if distance <= nearest.horizon { _ = nearest.admit(Link { site, distance }, k) }
  }

  nearest
}

fn Nearest.sites(self) -> List<Site> { @links.map(link => link.site) }

test "the closest sites are kept, with all that tie at the edge" {
  expect offered([5.0, 3.0, 9.0, 1.0, 3.0, 3.0], 2).sites() == [3, 1, 4, 5]
}

test "a closer site crowds out a whole tie" {
  var nearest = offered([3.0, 3.0, 3.0], 1)
  expect nearest.admit(Link { site: 3, distance: 1.0 }, 1).size == 3
  expect nearest.sites() == [3]
}

test "a list that has every site never runs short" {
  var nearest = offered([1.0, 2.0], 2)
  expect not nearest.is_short_without(Set.of([0]), 2)
  nearest.forget(0)
  expect nearest.sites() == [1] and not nearest.is_short_without(Set.of([1]), 2)
}

test "a list that left a site out can run short" {
  var nearest = offered([1.0, 2.0, 3.0, 4.0, 5.0], 2)
  expect nearest.sites() == [0, 1, 2, 3]
  nearest.forget(0)
  expect not nearest.is_short_without(Set.of([3]), 2)
  nearest.forget(3)
  expect nearest.is_short_without(Set.of([1]), 2)
}

test "only the leaving sites that are in a list can make it short" {
  nearest = offered([1.0, 2.0, 3.0, 4.0, 5.0], 2)
  expect not nearest.is_short_without(Set.of([0, 3, 4]), 2)
  expect nearest.is_short_without(Set.of([0, 1, 3]), 2)
}

test "choosing all at once and admitting one at a time both start with the k nearest" (
  steps: List<u8>,
  extra: u8,
) {
  k = 1 + Int(extra) % 4
  distances = steps.map(step => F64(step % 8))
  links = List.filled_by(distances.size, site => Link { site, distance: distances[site] })
  in_order = links.sorted_by(link => link.distance)
  nearest = if each(true, false) { Nearest.among(links, k) } else { offered(distances, k) }
  expect nearest.links == in_order.filter(link => link.distance <= nearest.horizon)
  expect nearest.links.size >= min(k, links.size)

  // Only a tie with the kth link can take the list over its capacity.
  if nearest.links.size > 2 * k { expect nearest.horizon == in_order[k - 1].distance }
}
