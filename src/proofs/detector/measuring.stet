// Ties the distances that the scores rest on to the caller's distance function.

part of lof

// What the distance function gives, or none if it fails or gives a number that's refused.
spec fn answer<T: Owned, E>(distance: fn(T, T) -> F64 fails E, a: T, b: T) -> Distance? {
  if distance(a, b) returns found { return Distance.of(found) }
  none
}

// The item's distance to itself is a finite number, which may be negative.
spec fn can_be_first<T: Owned, E>(item: T, distance: fn(T, T) -> F64 fails E) -> Bool {
  distance(item, item) returns found and found.is_finite()
}

spec fn Detector.between(self, from: Site, to: Site) -> F64 {
  @sites.graph.measured.between(from, to)
}

// README.md's rules for a distance function. This is only public so that claims in other modules,
// such as proved.stet, can name it.
pub spec fn is_lawful<T: Owned, E>(distance: fn(T, T) -> F64 fails E) -> Bool {
  (every a: T {
    every b: T { answer(distance, a, b) == answer(distance, b, a) }
  })
    and every a: T {
      every b: T {
        every c: T {
          if answer(distance, a, b) == 0.0 { answer(distance, a, c) == answer(distance, b, c) }
        }
      }
    }
}

// Items share a site just if they're at distance 0. For any other two, the distance that's recorded
// between their sites is the one that the function gives. Like is_lawful, this is only public for
// claims.
pub spec fn Detector.is_measured_by<T: Owned, E>(self, distance: fn(T, T) -> F64 fails E) -> Bool {
  every from: Site {
    every to: Site {
      every i: Size {
        every j: Size { @is_pair_measured_by(from, i, to, j, distance) }
      }
    }
  }
}

// i and j are the numbers of items, and this only says anything if they're at those sites.
spec fn Detector.is_pair_measured_by<T: Owned, E>(
  self,
  from: Site,
  i: Size,
  to: Site,
  j: Size,
  distance: fn(T, T) -> F64 fails E,
) -> Bool {
  a = item_at(@groups, from, i) else return true
  b = item_at(@groups, to, j) else return true
  given = answer(distance, a, b)
  if from == to {
    i == j or given == 0.0
  } else {
    given == @between(from, to)
      and @between(from, to) > 0.0
      and @between(from, to) == @between(to, from)
  }
}

proof fn removing<T: Owned, E>(
  before: Detector<T>,
  now: Detector<T>,
  distance: fn(T, T) -> F64 fails E,
) {
  require every site: Site {
    every i: Size {
      item_at(now.groups, site, i) is none
        or identical(item_at(now.groups, site, i), item_at(before.groups, site, i))
    }
  }

  require before.is_measured_by(distance),
    now.sites.graph.measured.is_same_as(before.sites.graph.measured)

  claim now.is_measured_by(distance)
}

// The item with this number has been added at this site, and the recorded distances agree with its
// links to the others.
spec fn Detector.has_recorded_links(
  self,
  before: Detector<T>,
  site: Site,
  number: Size,
  links: [Link],
) -> Bool {
  item_at(@groups, site, number) is not none
    and item_at(before.groups, site, number) is none
    and (every other: Site {
      every i: Size {
        (other == site and i == number)
          or identical(item_at(@groups, other, i), item_at(before.groups, other, i))
      }
    })
    and (every from: Site {
      every to: Site {
        if before.has_site(from) and before.has_site(to) {
          @between(from, to) == before.between(from, to)
        }
      }
    })
    and if before.has_site(site) {
      distance_to(links, site) == 0.0
    } else {
      every other: Site {
        if before.has_site(other) {
          distance_to(links, other) == @between(other, site)
            and @between(site, other) == @between(other, site)
            and @between(site, other) > 0.0
        }
      }
    }
}

// The links have what the distance function gives for the item and the oldest at each site.
spec fn Detector.are_links_to<T: Owned, E>(
  self,
  item: T,
  links: [Link],
  distance: fn(T, T) -> F64 fails E,
) -> Bool {
  every site: Site {
    if @has_site(site) {
      @answer_from(site, item, distance) == distance_to(links, site)
    }
  }
}

// What the distance function gives from a site's oldest item to this one.
spec fn Detector.answer_from<T: Owned, E>(
  self,
  site: Site,
  item: T,
  distance: fn(T, T) -> F64 fails E,
) -> Distance? {
  answer(distance, try item_at(@groups, site, @oldest_at(site)), item)
}

proof fn inserting<T: Owned, E>(
  before: Detector<T>,
  now: Detector<T>,
  site: Site,
  number: Size,
  links: [Link],
  distance: fn(T, T) -> F64 fails E,
) {
  require now.has_recorded_links(before, site, number, links),
    before.is_measured_by(distance),
    is_lawful(distance)
  require item_at(now.groups, site, number) is some(item)
    and before.are_links_to(item, links, distance)

  claim now.is_measured_by(distance)

  prove every from: Site {
    every to: Site {
      every i: Size {
        every j: Size { now.is_pair_measured_by(from, i, to, j, distance) }
      }
    }
  } by {
    if item_at(before.groups, from, i) is not none {
      newcomer_is_measured(before, now, site, number, links, from, i, distance)
    }

    if item_at(before.groups, to, j) is not none {
      newcomer_is_measured(before, now, site, number, links, to, j, distance)
    }
  }
}

// The new item was only measured against one item at each site, which stands for the rest.
proof fn newcomer_is_measured<T: Owned, E>(
  before: Detector<T>,
  now: Detector<T>,
  site: Site,
  number: Size,
  links: [Link],
  other: Site,
  i: Size,
  distance: fn(T, T) -> F64 fails E,
) {
  require now.has_recorded_links(before, site, number, links),
    before.is_measured_by(distance),
    is_lawful(distance)
  require item_at(now.groups, site, number) is some(newcomer)
    and before.are_links_to(newcomer, links, distance)
  require item_at(before.groups, other, i) is not none

  claim now.is_pair_measured_by(other, i, site, number, distance)
  claim now.is_pair_measured_by(site, number, other, i, distance)

  spec item = item_at(now.groups, site, number) else never
  spec older = item_at(before.groups, other, i) else never
  prove answer(distance, item, older) == answer(distance, older, item)
  if before.has_site(site) {
    spec twin = item_at(before.groups, site, before.oldest_at(site)) else never
    prove answer(distance, twin, older) == answer(distance, item, older)
    prove answer(distance, twin, older) == answer(distance, older, twin)
    prove before.is_pair_measured_by(site, before.oldest_at(site), other, i, distance)
    prove before.is_pair_measured_by(other, i, site, before.oldest_at(site), distance)
  } else {
    prove before.is_pair_measured_by(other, before.oldest_at(other), other, i, distance)
  }
}
