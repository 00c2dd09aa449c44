// Picks the highest scores.

import sorted
import ./formula { Score }

// The number settles equal scores. It's an item's id in outliers, and its position in check_list.
pub data Candidate { number: Size, score: Score }

// A higher score goes first, and the lower number goes first where two are equal.
pub spec fn belongs_above(a: Candidate, b: Candidate) -> Bool {
  if a.score == b.score { a.number < b.number } else { a.score > b.score }
}

// Returns the first `limit` candidates in that order, or all if there are fewer.
pub fn highest(candidates: [Candidate], limit: Size) -> List<Candidate> {
  proved require candidates.all_distinct(candidate => candidate.number)

  claim result.size == min(limit, candidates.size)
  claim every shown in result { candidates.has(shown) }
  claim result.all_distinct(shown => shown.number)
  claim every i in 1..result.size { belongs_above(result[i - 1], result[i]) }
  claim every candidate in candidates {
    result.has(candidate) or every shown in result { belongs_above(shown, candidate) }
  }

  var best = shortlist(candidates, limit)
  best.sort_with(ranks_above)
  best.truncate(limit)
  best
}

// Leaves out candidates that can't be among the first `limit`, so that there are fewer to sort.
fn shortlist(candidates: [Candidate], limit: Size) -> List<Candidate> {
  proved require candidates.all_distinct(candidate => candidate.number)

  claim result.size >= min(limit, candidates.size)
  claim result.size <= candidates.size
  claim every kept in result { candidates.has(kept) }
  claim result.all_distinct(kept => kept.number)
  claim every candidate in candidates {
    result.has(candidate) or every kept in result { belongs_above(kept, candidate) }
  }

  if limit >= candidates.size { return copy candidates }
  var shuffled = copy candidates
  sorted.select_nth(edit shuffled, limit, ranks_above)
  first_left_out = shuffled[limit]
  best = candidates.filter(candidate => ranks_above(candidate, first_left_out))

  // The order that select_nth leaves isn't proved, so only the speed depends on it.
  if best.size >= limit { best } else { copy candidates }
}

pub fn ranks_above(a: Candidate, b: Candidate) -> Bool {
  a.score > b.score or (a.score == b.score and a.number < b.number)
}
