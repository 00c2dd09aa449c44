// Sites on a short line, so that many distances tie.
type Position = Int where 0 <= it < 24
type SmallK = Int where 1 <= it <= 3

fn links_from(position: Int, positions: Map<Site, Int>) -> List<Link> {
  positions
    .filter((_, other) => other != position)
    .map((site, other) => Link { site, distance: F64((position - other).abs()) })
}

// Removes the sites that are at any of these positions, all at once.
fn remove_at(edit graph: Graph, edit positions: Map<Site, Int>, span: [Int]) {
  leaving = Set.of(positions.keys().filter(site => span.has(positions[site])))
  positions.retain((site, _) => not leaving.has(site))
  refills = graph.short_without(leaving).map(short => {
    Refill.new(short, links_from(positions[short], positions), graph.k)
  })

  graph.remove(leaving, refills)
}

// Removes the site that's at a position, or adds one if there is none.
fn toggle(edit graph: Graph, edit positions: Map<Site, Int>, position: Int) {
  if positions.values().has(position) {
    remove_at(edit graph, edit positions, [position])
  } else {
    added = graph.add(links_from(position, positions))
    positions[added] = position
  }
}

fn by_site(links: [Link]) -> List<Link> { links.sorted_by(link => link.site) }

fn expect_complete(graph: Graph, positions: Map<Site, Int>) {
  for site, position in positions {
    others = by_site(links_from(position, positions))
    nearest = graph.nearest[site]
    expect nearest.links.size >= min(graph.k, others.size)
    expect by_site(nearest.links) == others.filter(link => link.distance <= nearest.horizon)
    expect by_site(graph.listed_by[site])
      == others.filter(link => graph.nearest[link.site].links.any(back => back.site == site))
  }
}

test "each list has all within its horizon, and the reverses match" (
  k: SmallK,
  steps: List<Position>,
) {
  var graph = Graph.new(k), positions = Map<Site, Int>()
  for step in steps {
    toggle(edit graph, edit positions, step)
    expect_complete(graph, positions)
  }
}

test "the same holds when any sites leave together, and when their numbers are used again" (
  k: SmallK,
  span: List<Position>,
) {
  var graph = Graph.new(k), positions = Map<Site, Int>()
  for position in 0..24 { toggle(edit graph, edit positions, position) }
  remove_at(edit graph, edit positions, span.map(position => Int(position)))
  expect_complete(graph, positions)

  for position in Set.of(span) { toggle(edit graph, edit positions, position) }
  expect_complete(graph, positions)
  expect graph.nearest.size == 24
}

test "a steady turnover of sites needs no more room" {
  var graph = Graph.new(2), positions = Map<Site, Int>()
  for position in 0..100 {
    toggle(edit graph, edit positions, position)
    if position >= 5 { toggle(edit graph, edit positions, position - 5) }
  }

  expect graph.nearest.size == 6
}
