# Reviews

## 2027-01-07, after `keep_newest` (15cf6ee)
No bug found.

### What I tried
- 175,000 random calls of `insert`, `remove`, `offer`, `check_list` and `keep_newest` from an importing program, against a model in exact fractions that I wrote from README.md. They had piles, ties, tables with no triangle inequality, distances from -0 and 5e-324 to the largest F64, k from 1 to 20 and 2^56, and 7,500 calls that failed. Scores, reports, ranking, ids, dropped items and duplicates all matched. So did `rescored`, which I compared exactly for whole distances where no pile's gap counts.
- Dropping 500 of 20,000 items, 1, 2 and 500 at a time, against removing them by id: scattered, drifting, beside old and new piles, around a hub and in large ties. The results were the same. The slowest case was a signal that repeats every 500 readings, where one call took 2.0 to 2.1 times as long as 500 removals. That's right at the ticket's "about twice", and README.md's costs don't mention it.
- Releasing an importer whose items can't be copied or hold lists, with distance functions that fail or read files. It passed in 2 minutes. README.md's two examples and the demo run as described.

### For the owner to decide
I saw each of these. They follow from the rules as written, but could hurt a user. The worst is first.

1. **README.md's monitor can come to reject a normal reading for good, though nothing has shifted.** Use its settings (k = 10, smallest distance 0.5, level 3, the newest 100), and start with eighty readings of 20 mixed with twenty of 30. Then offer 100,000, each a 30 with a chance of one in five. Once chance leaves too few 30s among the newest, every later one is turned away. In three runs, that began after 868, 3,408 and 14,499 readings, and gave 17,000 to 20,000 false alarms. With nothing dropped there were none. "Keep well over k items" isn't enough: it takes well over k of each normal kind.
2. **A bad first item blocks every later one.** An empty detector measures nothing, so it lets in a reading of NaN. Inserting or offering a good reading then fails with `InvalidDistance`, which doesn't say which item is at fault. The detector stays at one item, so `keep_newest(100, …)` never drops it.
3. **A detector that was once large stays slow.** With k = 10 and 100 items, an offer and `keep_newest` take 41 µs together. They take 84 µs if it once had 20,000 items, and 528 µs if it had 100,000. NOTES.md mentions only the memory that's kept.
4. **`keep_newest` can fail where removing one by one works,** if the distance function can no longer measure the expired items, as when their files are gone. With k = 1, insert 0, 1, 2, 0 and 9, and have the function fail for the first three. Removing those by id succeeds. Keeping the newest 2 fails and drops nothing. NOTES.md says that a dropped duplicate may be measured, but README.md doesn't.
5. **Measuring again on removal isn't always "rare with a usual k".** With k = 20, keep the newest 5,000 readings of noise in 64 dimensions, whose spread doubles over that many. Each drop then measures 42,000 distances on average, and takes 15 times as long as an insertion. With steady noise it measured none.
6. **`keep_newest(Int.max_value(), …)` panics,** as does any count above 2^56, though a caller might mean "no limit" by it. README.md says only that a negative count does.

These are already in README.md, and still behave as it says:
- With k = 10, a reading of 1,000,000,000 scores 1 beside ten or fewer readings of 20, even with a smallest distance. With none, it scores 1.1 beside eleven.
- Another detector's id removed a different item, with no warning.
- A function that breaks the rules gives scores that depend on the order of insertion. With k = 2, and any difference below 0.5 counted as 0, a 5 scores 5.9 after 0, 0.4 and 0.8, but 1.5 after 0.4, 0 and 0.8.

### What's called proved
I found three places where README.md's list could mislead, and corrected them:
- It read as if scores matched a fresh detector's to the last digit, but the definition leaves the order of each sum open. With k = 3, insert 7, 8, 5, 0, 9, 6, 1 and 3, keeping the newest 6 after each. The 6 scores 1.0555555555555556, and ranks above the 9. In a fresh detector of those six, both score 1.0555555555555554, and the 9 is first. SPEC.md allows that.
- That only affected scores are worked out is claimed of `Scores.repair` alone. No claim carries it to a whole edit, or says anything of what `Detector.rescored` returns.
- `keep_newest` was said to leave the newest items, with no "if it succeeds". Its claims would let it fail whenever there's something to drop.

## 2027-01-07, a second look (f1d91d6)
No bug found.

### What I tried
- 600,000 random calls with a distance function that breaks every rule. It gave a new answer each time, including 0, -0 and the smallest and largest F64, and failed 8,500 of the calls. Nothing panicked, no item was lost, each failed call left no trace, and `rescored` named every score that changed.
- A distance function that waits, with deadlines that cut offers and `keep_newest` short, and fifty checks at once. The answers were those of a detector that never waited.
- Long and large runs against a fresh calculation: 100,000 points through a window of 2,000, k of 100 and 500, and 10,000 sets of tags. The scores agreed to 3 parts in 10^15.
- Timing 20,000 items that are categories, have huge fill values among them, or have 32 dimensions and an idle spell. Dropping 500 at once was always faster than removing them by id, and left the same scores.
- An importer whose items may be none, and whose distance functions are an edit distance, one that fills a cache and one that asks another detector. It runs, and its release and `stet prove deps` pass. So does the package's own release.

### For the owner to decide
I saw each of these. The rules allow them, but they could hurt a user. The worst is first.

1. **Exactly k readings of one kind let a wild fault in, and it then becomes normal.** Use README.md's monitor (k = 10, smallest distance 0.5, level 3, the newest 100). Insert ninety readings of 20 and then ten of 70, as someone might who is teaching it a new level. Then offer 200 a thousand times. The first scores 2.6, none raises an alarm, and afterwards a 20 scores 360. With nine or eleven 70s among the hundred, the first scores 320 or 260, and all thousand raise one. It's the same if the readings are 0.01 apart, and not duplicates. The paper's formula gives this, but README.md doesn't warn of it.
2. **Ordinary sparse data has the large ties that take minutes.** Give each item three tags, each the whole part of 10,000^u for a random u from 0 to 1, and use Jaccard distance with k = 20. Inserting 5,000 items takes 76 s, and 10,000 take 341 s. A fresh calculation of those 10,000 takes 1.4 s. The cost of ties has been accepted, but README.md's only example is that all distances are equal, so someone with tags or short texts may not see that it applies.
3. **A large k is slow to load too.** Inserting 2,000 scattered points in two dimensions takes 0.13 s with k = 20, 2 s with k = 100 and 32 s with k = 500. README.md doesn't say how time grows with k, and no call adds many items with one repair.
4. **Rounding can let in a reading that's exactly at the level, depending on a pile's size.** With k = 10 and a smallest distance of 0.1, offer 0.2 at level 2 beside a pile of 0s. By README.md's rule it scores 2, and beside 42 or 44 of them it's turned away. Beside 43 it scores 1.9999999999999998 and is let in, as it is for 47 of the sizes up to 1,000. A level that lies between two of the sensor's steps would avoid this.
5. **`rescored` takes time in proportion to a pile,** since a new duplicate rescores all of it. Inserting 50,000 readings of 20 takes 5 ms, or 7 s if `rescored` is called after each. README.md's costs don't mention that call.
