// Takes items out of the detector.

part of lof

// Removes these items in one edit, and returns them. They're in order of age, and no item that
// stays is between two of them. This and take_all are inline, since a call is a noticeable part of
// a removal from a pile.
inline fn Detector.remove_all<T: Owned, E>(
  edit self,
  ids: [Id],
  distance: fn(T, T) -> F64 fails E,
) -> List<Dropped<T>> fails InvalidDistance | E {
  claim if fails { identical(self, old self) }
  claim if succeeds { @has_removed(old self, ids, result) }
  claim if (old self).is_measured_by(distance) { @is_measured_by(distance) }

  site = @site_of[ids[0]]
  if ids.size == 1 and @sites.counts[site] > 1 {
    // This is only for speed. In a pile, making a Removal would take as long as all the rest.
    @sites.set_count(site, @sites.counts[site] - 1)
  } else {
    removal = @removal_of(ids)

    // All of the measuring comes first, since it may fail.
    refills = @refills_for(removal, distance)
    @sites.remove_items(removal, refills)
  }

  // Either way, the counts are already what the groups are about to have.
  prove every other, count in old @sites.counts {
    @sites.counts[other] == count - number_at(other, ids, @site_of)
  }

  dropped = take_all(edit @groups, edit @site_of, ids)
  queue.tidy(edit @by_age, @site_of)
  proof if (old self).is_measured_by(distance) { removing(old self, self, distance) }
  dropped
}

fn Detector.removal_of(self, ids: [Id]) -> Removal {
  claim every site, _ in result.left { @sites.graph.has(site) }
  claim every site, count in @sites.counts {
    (result.left.get(site) else count) == count - number_at(site, ids, @site_of)
  }

  var removal = Removal.new(first: ids[0].number, last: ids[ids.size - 1].number)
  for id in ids {
    invariant every site, _ in removal.left { @sites.graph.has(site) }

    site = @site_of[id]
    removal.count_out(site, @sites.counts[site])
  }

  removal
}

inline fn take_all<T: Owned>(
  edit groups: List<Group<T>?>,
  edit site_of: Map<Id, Site>,
  ids: [Id],
) -> List<Dropped<T>> {
  proved require is_indexed(groups, site_of)

  claim has_lost(groups, old groups, ids, old site_of) and is_without(site_of, old site_of, ids)
  claim is_indexed(groups, site_of) and are_taken(result, ids, old groups, old site_of)

  var dropped = List<Dropped<T>>()
  dropped.reserve(ids.size)
  for at, id in ids {
    invariant has_lost(groups, old groups, ids[..at], old site_of)
    invariant is_without(site_of, old site_of, ids[..at]) and is_indexed(groups, site_of)
    invariant are_taken(dropped, ids[..at], old groups, old site_of)

    site = site_of.swap_remove(id) else panic("the item is in the detector")
    dropped.push(Dropped { id, item: take_out(edit groups[site], id.number) })
  }

  dropped
}
