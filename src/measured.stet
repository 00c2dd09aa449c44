// Every distance that has been measured between two sites. Only proofs keep this, so it costs
// nothing. The two directions are kept apart, since a distance function may not be symmetric.

import ./nearest { Distance, Link, Site, distance_to }

pub spec type Measured { pairs: SpecMap<(Site, Site), Distance> }

pub spec fn Measured.new() -> Measured { Measured { pairs: SpecMap<(Site, Site), Distance>() } }

// With a plain 0.0, an importer's release would take `between` for code that may panic.
const unmeasured: Distance = 0.0

pub spec fn Measured.between(self, from: Site, to: Site) -> Distance {
  opaque
  @pairs.get((from, to)) else unmeasured
}

pub spec fn Measured.is_same_as(self, other: Measured) -> Bool {
  every from: Site {
    every to: Site { @between(from, to) == other.between(from, to) }
  }
}

// Records a site's distances to others.
pub spec fn Measured.with_links_from(self, site: Site, links: [Link]) -> Measured {
  opaque

  claim every from: Site {
    every to: Site {
      identical(
        result.between(from, to),
        if from == site {
          distance_to(links, to) else @between(from, to)
        } else {
          @between(from, to)
        },
      )
    }
  }

  last = links.last() else return self
  rest = @with_links_from(site, links[..links.size - 1])
  Measured { pairs: rest.pairs.with_entry((site, last.site), last.distance) }
}

// Records the distances of others to a site.
pub spec fn Measured.with_links_to(self, site: Site, links: [Link]) -> Measured {
  opaque

  claim every from: Site {
    every to: Site {
      identical(
        result.between(from, to),
        if to == site {
          distance_to(links, from) else @between(from, to)
        } else {
          @between(from, to)
        },
      )
    }
  }

  last = links.last() else return self
  rest = @with_links_to(site, links[..links.size - 1])
  Measured { pairs: rest.pairs.with_entry((last.site, site), last.distance) }
}
