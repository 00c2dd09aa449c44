// Ties the distances that the scores rest on to the caller's distance function.

part of lof

// What the distance function gives, or none if it fails or gives a number that's refused.
spec fn answer<T: Owned, E>(distance: fn(T, T) -> F64 fails E, a: T, b: T) -> Distance? {
  if distance(a, b) returns found { return Distance.of(found) }
  none
}

spec fn Detector.between(self, from: Site, to: Site) -> F64 {
  @sites.graph.measured.between(from, to)
}

spec fn Detector.has_site(self, site: Site) -> Bool {
  site < @members.size and @members[site].size > 0
}

// README.md's rules for a distance function.
pub spec fn is_lawful<T: Owned, E>(distance: fn(T, T) -> F64 fails E) -> Bool {
  (every a: T {
    every b: T { answer(distance, a, b) == answer(distance, b, a) }
  })
    and every a: T {
      every b: T {
        every c: T {
          if answer(distance, a, b) == 0.0 { answer(distance, a, c) == answer(distance, b, c) }
        }
      }
    }
}

// Items share a site just if they're at distance 0. For any other two, the distance that's recorded
// between their sites is the one that the function gives.
pub spec fn Detector.is_measured_by<T: Owned, E>(self, distance: fn(T, T) -> F64 fails E) -> Bool {
  every from in 0..@members.size {
    every to in 0..@members.size {
      every i in 0..@members[from].size {
        every j in 0..@members[to].size { @is_pair_measured_by(from, i, to, j, distance) }
      }
    }
  }
}

spec fn Detector.is_pair_measured_by<T: Owned, E>(
  self,
  from: Site,
  i: Size,
  to: Site,
  j: Size,
  distance: fn(T, T) -> F64 fails E,
) -> Bool {
  require from < @members.size, to < @members.size, i < @members[from].size, j < @members[to].size

  given = answer(distance, @members[from][i].item, @members[to][j].item)
  if from == to {
    i == j or given == 0.0
  } else {
    given == @between(from, to)
      and @between(from, to) > 0.0
      and @between(from, to) == @between(to, from)
  }
}

proof fn removing<T: Owned, E>(
  before: Detector<T>,
  now: Detector<T>,
  site: Site,
  at: Size,
  distance: fn(T, T) -> F64 fails E,
) {
  require site < before.members.size, at < before.members[site].size
  require identical(
    now.members,
    before.members.with_item_at(site, before.members[site].without(at)),
  )
  require before.is_measured_by(distance),
    now.sites.graph.measured.is_same_as(before.sites.graph.measured)

  claim now.is_measured_by(distance)

  prove every from in 0..now.members.size {
    every to in 0..now.members.size {
      every i in 0..now.members[from].size {
        every j in 0..now.members[to].size { now.is_pair_measured_by(from, i, to, j, distance) }
      }
    }
  } by {
    spec old_i = if from == site and i >= at { i + 1 } else { i }
    spec old_j = if to == site and j >= at { j + 1 } else { j }
    prove before.is_pair_measured_by(from, old_i, to, old_j, distance)
  }
}

spec fn Detector.size_at(self, site: Site) -> Size {
  if site < @members.size { @members[site].size } else { 0 }
}

// The item has been added at the end of this site, after it was measured against the oldest item at
// each site.
spec fn Detector.has_joined<T: Owned, E>(
  self,
  before: Detector<T>,
  site: Site,
  distance: fn(T, T) -> F64 fails E,
) -> Bool {
  if not @has_site(site) { return false }
  item = @members[site][@size_at(site) - 1].item
  (every other: Site {
    @size_at(other) == before.size_at(other) + Int(other == site)
  })
    and (every other in 0..before.members.size {
      every i in 0..before.members[other].size {
        identical(@members[other][i], before.members[other][i])
      }
    })
    and (every from: Site {
      every to: Site {
        if before.has_site(from) and before.has_site(to) {
          @between(from, to) == before.between(from, to)
        }
      }
    })
    and if before.has_site(site) {
      answer(distance, before.members[site][0].item, item) == 0.0
    } else {
      every other: Site {
        if before.has_site(other) {
          answer(distance, before.members[other][0].item, item) == @between(other, site)
            and @between(site, other) == @between(other, site)
            and @between(site, other) > 0.0
        }
      }
    }
}

proof fn inserting<T: Owned, E>(
  before: Detector<T>,
  now: Detector<T>,
  site: Site,
  distance: fn(T, T) -> F64 fails E,
) {
  require now.has_joined(before, site, distance),
    before.is_measured_by(distance),
    is_lawful(distance)

  claim now.is_measured_by(distance)

  prove every from in 0..now.members.size {
    every to in 0..now.members.size {
      every i in 0..now.members[from].size {
        every j in 0..now.members[to].size { now.is_pair_measured_by(from, i, to, j, distance) }
      }
    }
  } by {
    if i < before.size_at(from) and j < before.size_at(to) {
      prove before.is_pair_measured_by(from, i, to, j, distance)
    } else {
      if i < before.size_at(from) { newcomer_is_measured(before, now, site, from, i, distance) }
      if j < before.size_at(to) { newcomer_is_measured(before, now, site, to, j, distance) }
    }
  }
}

// The new item was only measured against one item at each site, which stands for the rest.
proof fn newcomer_is_measured<T: Owned, E>(
  before: Detector<T>,
  now: Detector<T>,
  site: Site,
  other: Site,
  i: Size,
  distance: fn(T, T) -> F64 fails E,
) {
  require now.has_joined(before, site, distance),
    before.is_measured_by(distance),
    is_lawful(distance)
  require i < before.size_at(other)

  claim now.is_pair_measured_by(other, i, site, before.size_at(site), distance)
  claim now.is_pair_measured_by(site, before.size_at(site), other, i, distance)

  prove now.size_at(other) >= before.size_at(other)
    and now.size_at(site) == before.size_at(site) + 1

  spec item = now.members[site][before.size_at(site)].item
  spec older = before.members[other][i].item
  prove answer(distance, item, older) == answer(distance, older, item)
  if before.has_site(site) {
    spec twin = before.members[site][0].item
    prove answer(distance, twin, older) == answer(distance, item, older)
    prove answer(distance, twin, older) == answer(distance, older, twin)
    prove before.is_pair_measured_by(site, 0, other, i, distance)
    prove before.is_pair_measured_by(other, i, site, 0, distance)
  } else {
    prove before.is_pair_measured_by(other, 0, other, i, distance)
  }
}
