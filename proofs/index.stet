// site_of follows the members as they come and go.

part of lof

proof fn index_after_insertion<T: Owned>(
  members: [List<Member<T>>],
  site_of: Map<Id, Site>,
  new_members: [List<Member<T>>],
  new_site_of: Map<Id, Site>,
  site: Site,
  id: Id,
) {
  require is_indexed(members, site_of), every older, _ in site_of { older.number < id.number }
  require site <= members.size, new_members.size == max(members.size, site + 1)
  require every other in 0..members.size {
    other == site or identical(new_members[other], members[other])
  }

  require new_members[site].last() is some(last) and last.id == id
  require identical(
    new_members[site][..new_members[site].size - 1],
    if site < members.size { members[site] } else { [] },
  )
  require every other: Id {
    new_site_of.get(other) == if other == id { site } else { site_of.get(other) }
  }

  claim is_indexed(new_members, new_site_of)
}

proof fn index_after_removal<T: Owned>(
  members: [List<Member<T>>],
  site_of: Map<Id, Site>,
  new_members: [List<Member<T>>],
  new_site_of: Map<Id, Site>,
  site: Site,
  at: Size,
) {
  require is_indexed(members, site_of), site < members.size, at < members[site].size
  require identical(new_members, members.with_item_at(site, members[site].without(at)))
  require every id: Id {
    new_site_of.get(id) == if id == members[site][at].id { none } else { site_of.get(id) }
  }

  claim is_indexed(new_members, new_site_of)
}
