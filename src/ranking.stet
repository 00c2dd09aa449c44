// Picks the highest scores.

import sorted
import ./formula { Score }

// A lower number is an older item.
pub data Candidate { number: Size, score: Score }

// Returns `limit` candidates, or all if there are fewer. The highest score is first, and the older
// item is first where two are equal. No two candidates may have the same number.
pub fn highest(candidates: [Candidate], limit: Size) -> List<Candidate> {
  claim every shown in result { candidates.has(shown) }
  claim every i in 1..result.size { result[i - 1].score >= result[i].score }
  claim every candidate in candidates {
    result.has(candidate) or every shown in result { shown.score >= candidate.score }
  }

  var best = copy candidates
  if limit < best.size {
    sorted.select_nth(edit best, limit, ranks_above)
    first_left_out = best[limit]
    best = candidates.filter(candidate => ranks_above(candidate, first_left_out))
  }

  best.sort_with(ranks_above)
  best
}

fn ranks_above(a: Candidate, b: Candidate) -> Bool {
  a.score > b.score or (a.score == b.score and a.number < b.number)
}
