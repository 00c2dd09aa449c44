// Which items a detector has, and where they are.

part of lof

// site_of has just the items that are in the groups.
spec fn is_indexed<T: Owned>(groups: [Group<T>?], site_of: Map<Id, Site>) -> Bool {
  every site: Site {
    every number: Size {
      (item_at(groups, site, number) is not none) == (site_of.get(Id { number }) == site)
    }
  }
}

spec fn item_at<T: Owned>(groups: [Group<T>?], site: Site, number: Size) -> read T? {
  if site < groups.size { groups[site]?.get(number) } else { none }
}

spec fn Detector.has_site(self, site: Site) -> Bool {
  site < @groups.size and @groups[site] is not none
}

spec fn Detector.oldest_at(self, site: Site) -> Size {
  if site < @groups.size { @groups[site]?.oldest.number else 0 } else { 0 }
}

// The item is there under the next id, and no other item has changed.
spec fn Detector.has_new_item(self, before: Detector<T>, id: Id, item: T) -> Bool {
  id.number == before.inserted
    and @inserted == before.inserted + 1
    and @site_of.has(id)
    and @size() == before.size() + 1
    and identical(@get(id), item)
    and @has_same_others(before, id)
}

// k and the smallest distance are as they were, and so is every item but this one.
spec fn Detector.has_same_others(self, before: Detector<T>, id: Id) -> Bool {
  @sites.has_same_settings(before.sites)
    and every other: Id { other == id or identical(@get(other), before.get(other)) }
}
