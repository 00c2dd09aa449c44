// What a removal measures, and what it leaves of the groups and their index.

part of lof

// These items have gone, and nothing else has changed. Each is older than the next, and than every
// item that's still here.
spec fn Detector.has_dropped(self, before: Detector<T>, dropped: [Dropped<T>]) -> Bool {
  @inserted == before.inserted
    and @sites.has_same_settings(before.sites)
    and @size() + dropped.size == before.size()
    and (every gone in dropped { identical(before.get(gone.id), gone.item) })
    and (every j in 0..dropped.size {
      every i in 0..j { dropped[i].id.number < dropped[j].id.number }
    })
    and (every gone in dropped {
      every id, _ in @site_of { gone.id.number < id.number }
    })
    and every id: Id {
      dropped.any(gone => gone.id == id) or identical(@get(id), before.get(id))
    }
}

// There's one for each site that stays.
spec fn Detector.are_stand_ins(self, found: [StandIn], leaving: Set<Site>) -> Bool {
  found.all_distinct(one => one.site)
    and (every one in found { item_at(@groups, one.site, one.number) is not none })
    and every site: Site {
      found.any(one => one.site == site) == (@sites.graph.has(site) and not leaving.has(site))
    }
}

spec fn number_at(site: Site, ids: [Id], site_of: Map<Id, Site>) -> Int {
  ids.count(id => site_of.get(id) == site)
}

spec fn is_without(site_of: Map<Id, Site>, before: Map<Id, Site>, ids: [Id]) -> Bool {
  site_of.size == before.size - ids.size and every id: Id {
    site_of.get(id) == if ids.has(id) { none } else { before.get(id) }
  }
}

// site_of is the index as it was before.
spec fn has_lost<T: Owned>(
  groups: [Group<T>?],
  before: [Group<T>?],
  ids: [Id],
  site_of: Map<Id, Site>,
) -> Bool {
  groups.size == before.size
    and (every site in 0..groups.size {
      (groups[site]?.size() else 0) == (before[site]?.size() else 0) - number_at(site, ids, site_of)
    })
    and (every site: Site {
      every number: Size {
        item_at(groups, site, number) is none
          or identical(item_at(groups, site, number), item_at(before, site, number))
      }
    })
    and every later: Size {
      if are_older_than(before, later) { are_older_than(groups, later) }
    }
}

spec fn are_older_than<T: Owned>(groups: [Group<T>?], number: Size) -> Bool {
  every entry in groups {
    if entry is some(group) { group.is_older_than(number) }
  }
}

// There's an entry for each id, with the item that was in these groups.
spec fn are_taken<T: Owned>(
  dropped: [Dropped<T>],
  ids: [Id],
  groups: [Group<T>?],
  site_of: Map<Id, Site>,
) -> Bool {
  dropped.size == ids.size and every i, id in ids {
    dropped[i].id == id
      and site_of.get(id) is some(site)
      and identical(item_at(groups, site, id.number), dropped[i].item)
  }
}

// Just these items have gone, and `dropped` has them.
spec fn Detector.has_removed(self, before: Detector<T>, ids: [Id], dropped: [Dropped<T>]) -> Bool {
  @inserted == before.inserted
    and @sites.has_same_settings(before.sites)
    and has_lost(@groups, before.groups, ids, before.site_of)
    and is_without(@site_of, before.site_of, ids)
    and are_taken(dropped, ids, before.groups, before.site_of)
}

proof fn the_oldest_have_gone<T: Owned>(
  before: Detector<T>,
  now: Detector<T>,
  ids: [Id],
  dropped: [Dropped<T>],
) {
  require now.has_removed(before, ids, dropped), queue.is_rising(ids)
  require every other, _ in before.site_of {
    ids.has(other) or every id in ids { id < other }
  }

  claim now.has_dropped(before, dropped)

  // Each item was either returned or left as it was.
  prove every id: Id {
    if ids.has(id) { dropped.any(gone => gone.id == id) }
  }

  prove every id: Id {
    if not ids.has(id) { identical(now.get(id), before.get(id)) }
  }
}
