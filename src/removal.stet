// What a removal takes away. This is worked out first, and each later step goes by it.

import ./nearest { Site }

pub type Removal {
  // The items that go are all of those whose numbers run from first to last.
  pub readonly first: Size,
  pub readonly last: Size,
  // How many items will be left at each site that loses any.
  pub readonly left: Map<Site, Size> = Map(),
  // The sites that will have none left, and so are removed too.
  pub readonly leaving: Set<Site> = Set(),
}
  claim every site: Site { @leaving.has(site) == (@left.get(site) == 0) }

// Call count_out for each of the items next.
pub fn Removal.new(first: Size, last: Size) -> Removal { Removal { first, last } }

// Notes that one more item goes from a site, which has `count` items before the removal.
pub fn Removal.count_out(edit self, site: Site, count: Size) {
  left = (@left.get(site) else count) - 1
  @left[site] = left
  if left == 0 { @leaving.add(site) }
}
