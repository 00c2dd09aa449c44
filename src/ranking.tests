test "a shortlist has no more than it needs" (scores: List<u8>, limit: u8) {
  candidates =
    List.filled_by(scores.size, number => { Candidate { number, score: F64(scores[number] % 4) } })

  expect shortlist(candidates, limit % 8).size == min(Int(limit % 8), candidates.size)
}
