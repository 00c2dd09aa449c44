// Every site's radius as it would be with a newcomer there. Only those that would change are
// stored, since the whole list is as long as the most sites that there have ever been.

import ./definition { value_at }
import ./nearest { Distance, Site }

pub type RevisedRadii {
  pub readonly current: [Distance],
  revised: Map<Site, Distance> = Map(),
  // The two together, with room for a site that has never been used. Only proofs have this.
  pub readonly for_proofs: ProofOnly<List<Distance>>,
}
  claim @for_proofs.size == @current.size + 1
  claim every site: Site {
    identical(value_at(@for_proofs, site), @revised.get(site) else @current.get(site) else 0.0)
  }

// `expected` is about how many radii will be revised.
pub fn RevisedRadii.new(current: [Distance], expected: Size) -> RevisedRadii {
  var radii = RevisedRadii { current, for_proofs: proof_only(current + [0.0]) }
  radii.revised.reserve(expected)
  radii
}

pub fn RevisedRadii.has(self, site: Site) -> Bool { site < @current.size or @revised.has(site) }

// Only ask for a site that `has` accepts. That rules out the 0, but an importer's release refuses
// an index that may panic here.
pub inline fn RevisedRadii.at(self, site: Site) -> Distance {
  @revised.get(site) else @current.get(site) else 0.0
}

pub fn RevisedRadii.set(edit self, site: Site, radius: Distance) {
  proved require site < @for_proofs.size

  @revised[site] = radius
  @for_proofs = proof_only(@for_proofs.with_item_at(site, radius))
}
