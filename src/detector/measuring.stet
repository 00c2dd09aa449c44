// Every call of the distance function. These only read the detector, and an edit calls them before
// it changes anything, so one that fails leaves no trace.

part of lof

// Measures a newcomer against the oldest item at each site.
fn Detector.links_to_newcomer<T: Owned, E>(
  self,
  item: T,
  distance: fn(T, T) -> F64 fails E,
) -> List<Link> fails InvalidDistance | E {
  claim if @size() == 0 { succeeds == can_be_first(item, distance) }
  claim if succeeds { @sites.graph.is_covered_by(result, []) }
  claim if succeeds { @are_links_to(item, result, distance) }

  if @size() == 0 {
    vet_first_item(item, distance)
    prove every site: Site { not @has_site(site) } by {
      prove item_at(@groups, site, @oldest_at(site)) is none
    }

    return []
  }

  var links = List<Link>()
  links.reserve(@sites.graph.site_count())
  for site in @sites.graph.sites() {
    links.push(Link { site, distance: valid_distance(distance(@group_at(site).oldest.item, item)) })
  }

  links
}

// A first item that can't be measured would block every later one, so it's measured against itself.
// A negative answer is allowed, since rounding can put an item just below 0 from itself.
fn vet_first_item<T: Owned, E>(item: T, distance: fn(T, T) -> F64 fails E)
    fails InvalidDistance | E {
  claim succeeds == can_be_first(item, distance)

  to_itself = distance(item, item)
  if not to_itself.is_finite() { fail InvalidDistance { distance: to_itself } }
}

// Measures a new list for each site that the removal would leave with too few links.
fn Detector.refills_for<T: Owned, E>(
  self,
  removal: Removal,
  distance: fn(T, T) -> F64 fails E,
) -> List<Refill> fails InvalidDistance | E {
  proved require every site in removal.leaving { @sites.graph.has(site) }

  claim if succeeds { @sites.graph.can_remove(removal.leaving, result) }
  claim if succeeds and @is_measured_by(distance) {
    every refill in result { @sites.graph.agrees_with(refill) }
  }

  short = @sites.graph.short_without(removal.leaving)
  if short.is_empty() { return [] }
  staying = @stand_ins(removal)

  // This isn't a `map`, since the proof can't follow one whose function has effects.
  var refills = List<Refill>()
  for at, site in short {
    invariant refills.size == at
    invariant every i in 0..at { refills[i].site == short[i] }

    refills.push(@refill(@stand_in(site, removal), staying, proof_only(removal.leaving), distance))
  }

  refills
}

// The item that's measured for a site during a removal, which is the oldest that stays there.
data StandIn { site: Site, number: Size }

fn Detector.stand_in(self, site: Site, removal: Removal) -> StandIn {
  StandIn { site, number: @group_at(site).oldest_outside(removal.first, removal.last) }
}

fn Detector.stand_ins(self, removal: Removal) -> List<StandIn> {
  claim @are_stand_ins(result, removal.leaving)

  var found = List<StandIn>()
  found.reserve(@sites.graph.site_count())
  for site in @sites.graph.sites() {
    // There's a stand-in for each site that's done and stays.
    invariant _rest.remaining().all_distinct(other => other)
    invariant every other: Site {
      found.any(one => one.site == other)
        == (@sites.graph.has(other)
          and not _rest.remaining().has(other)
          and not removal.leaving.has(other))
    }

    if not removal.leaving.has(site) { found.push(@stand_in(site, removal)) }
  }

  found
}

// Finds a site's nearest sites again, among those that stay.
fn Detector.refill<T: Owned, E>(
  self,
  own: StandIn,
  staying: [StandIn],
  leaving: ProofOnly<Set<Site>>,
  distance: fn(T, T) -> F64 fails E,
) -> Refill fails InvalidDistance | E {
  proved require @sites.graph.is_short_without(own.site, leaving), @are_stand_ins(staying, leaving)

  claim if succeeds {
    result.site == own.site and @sites.graph.is_refill(result, leaving)
  }

  claim if succeeds and @is_measured_by(distance) { @sites.graph.agrees_with(result) }

  Refill.new(own.site, @links_from(own, staying, leaving, distance), @sites.graph.k)
}

fn Detector.links_from<T: Owned, E>(
  self,
  own: StandIn,
  staying: [StandIn],
  leaving: ProofOnly<Set<Site>>,
  distance: fn(T, T) -> F64 fails E,
) -> List<Link> fails InvalidDistance | E {
  proved require @are_stand_ins(staying, leaving)

  claim if succeeds {
    @sites.graph.is_covered_by(result, [own.site] + leaving.keys())
  }

  claim if succeeds and @is_measured_by(distance) {
    every link in result { link.distance == @between(own.site, link.site) }
  }

  item = @item_of(own)
  var links = List<Link>()
  links.reserve(staying.size)
  for at, other in staying {
    invariant has_no_repeats(links)
    invariant every site: Site {
      (distance_to(links, site) is not none)
        == (site != own.site and staying[..at].any(done => done.site == site))
    }

    // No earlier stand-in is at this site. An importer's release doesn't always find that itself.
    prove not staying[..at].any(done => done.site == other.site)
    prove distance_to(links, other.site) is none
    prove every link in links { link.site != other.site }

    if other.site != own.site {
      links.push(Link {
        site: other.site,
        distance: @measure_stand_ins(own, item, other, distance),
      })
    }
  }

  links
}

// The older item goes first, as it does in insert. A function that rounds differently in the two
// directions would otherwise make and break ties.
fn Detector.measure_stand_ins<T: Owned, E>(
  self,
  own: StandIn,
  item: T,
  other: StandIn,
  distance: fn(T, T) -> F64 fails E,
) -> Distance fails InvalidDistance | E {
  proved require identical(item_at(@groups, own.site, own.number), item)

  claim if succeeds and @is_measured_by(distance) and own.site != other.site {
    result == @between(own.site, other.site)
  } by {
    prove @is_pair_measured_by(own.site, own.number, other.site, other.number, distance)
    prove @is_pair_measured_by(other.site, other.number, own.site, own.number, distance)
  }

  theirs = @item_of(other)
  valid_distance(
    if other.number < own.number { distance(theirs, item) } else { distance(item, theirs) }
  )
}

fn Detector.item_of(self, one: StandIn) -> read T {
  @group_at(one.site).get(one.number) else panic("a stand-in is at its site")
}

fn valid_distance(distance: F64) -> Distance fails InvalidDistance {
  Distance.of(distance) else fail InvalidDistance { distance }
}
