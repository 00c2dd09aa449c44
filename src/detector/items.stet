// Finds an item's duplicates, and adds a newcomer to them or at a site of its own.

part of lof

fn Detector.group_at(self, site: Site) -> read Group<T> {
  @groups[site] else panic("the site is in use")
}

// Oldest first.
fn Detector.ids_at(self, site: Site) -> List<Id> {
  @group_at(site).numbers().map(number => Id { number })
}

// Adds an item that has been measured.
fn Detector.add(edit self, take item: T, links: [Link]) -> Id {
  proved require @sites.graph.is_covered_by(links, [])

  claim @has_new_item(old self, result, item) and @has_scored_newcomer(old self, links)
  claim @has_recorded_links(old self, @site_of[result], result.number, links)

  id = Id { number: @inserted }
  var site = 0
  if duplicate_site(links) is some(duplicate) {
    site = duplicate
    edit group = @groups[site] else panic("a link leads to a site that's in use")
    group.add(id.number, item)
    @sites.set_count(site, group.size())
  } else {
    site = @sites.add_site(links)
    if site == @groups.size { @groups.push(none) }
    @groups[site] = Group.new(id.number, item)
  }

  @inserted += 1
  @site_of[id] = site
  @by_age.push_back(id)
  id
}

// The site that a newcomer with these links would join, if it's a duplicate.
fn duplicate_site(links: [Link]) -> Site? { links.first_where(link => link.distance == 0.0)?.site }
