// Takes items out of the detector.

part of lof

// How many items each of these items' sites would have left, and which of them would have none.
fn Detector.counts_without(self, ids: [Id]) -> (Map<Site, Size>, Set<Site>) {
  claim every site, _ in result.0 { @sites.graph.has(site) }
  claim every site: Site { result.1.has(site) == (result.0.get(site) == 0) }
  claim every site, count in @sites.counts {
    (result.0.get(site) else count) == count - number_at(site, ids, @site_of)
  }

  var left = Map<Site, Size>(), leaving = Set<Site>()
  for id in ids {
    invariant every site, _ in left { @sites.graph.has(site) }

    site = @site_of[id]
    count = (left.get(site) else @sites.counts[site]) - 1
    left[site] = count
    if count == 0 { leaving.add(site) }
  }

  (left, leaving)
}

fn take_all<T: Owned>(
  edit groups: List<Group<T>?>,
  edit site_of: Map<Id, Site>,
  ids: [Id],
) -> List<Dropped<T>> {
  proved require is_indexed(groups, site_of)

  claim has_lost(groups, old groups, ids, old site_of) and is_without(site_of, old site_of, ids)
  claim is_indexed(groups, site_of) and are_taken(result, ids, old groups, old site_of)

  var dropped = List<Dropped<T>>()
  for at, id in ids {
    invariant has_lost(groups, old groups, ids[..at], old site_of)
    invariant is_without(site_of, old site_of, ids[..at]) and is_indexed(groups, site_of)
    invariant are_taken(dropped, ids[..at], old groups, old site_of)

    site = site_of.swap_remove(id) else panic("the item is in the detector")
    dropped.push(Dropped { id, item: take_out(edit groups[site], id.number) })
  }

  dropped
}
