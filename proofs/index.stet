// site_of follows the members as they come and go.

part of lof

proof fn index_after_removal<T: Owned>(
  members: [List<Member<T>>],
  site_of: Map<Id, Site>,
  new_members: [List<Member<T>>],
  new_site_of: Map<Id, Site>,
  site: Site,
  at: Size,
) {
  require is_indexed(members, site_of), site < members.size, at < members[site].size
  require identical(new_members, members.with_item_at(site, members[site].without(at)))
  require every id: Id {
    new_site_of.get(id) == if id == members[site][at].id { none } else { site_of.get(id) }
  }

  claim is_indexed(new_members, new_site_of)

  prove is_oldest_first(members[site])
  prove every member in new_members[site] { member.id != members[site][at].id }
  prove every member in members[site] {
    member.id == members[site][at].id or new_members[site].any(kept => kept.id == member.id)
  }
}
