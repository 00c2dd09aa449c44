# Notes

## Open questions about the spec
- **What should duplicates score?** The spec only says that it's finite. The textbook formula divides by zero for a *pile*, which is more than k items at one spot. Here a pile's items score 1, and its density is what it would be if they were spread evenly over the gap to the nearest different item. Every score that the textbook formula defines is left as it is. The price is that a lone item beside a lone pile scores (size of the pile) / k however far away it is, since nothing else gives a scale. With k = 10, a reading of 1,000,000,000 beside eleven readings of 20 scores 1.1, and a reading of 20.000001 beside a thousand scores 100. The alternative is for the caller to give a smallest distance that matters.
- **Should a near duplicate count as one?** Today it doesn't, so one noisy reading can shrink a pile's gap to almost nothing. Beside thirty readings of 0.3, with k = 10, the readings 0.4, 0.4 and 0.5 score 3 to 6. Add 0.1 + 0.2, and they score over 10^15. A smallest distance would settle this too.
- **Are large ties expected?** Including every tie makes them slow: 2,000 items that are all equally far apart take about a minute and 300 MB. Sets with nothing in common are like that under Jaccard distance. The memory is quadratic even if a nearer pile keeps the tied items from being neighbors. The alternative is a limit on ties, which the spec rules out.
- **Should an id from another detector be refused?** Today it may find a different item, and `remove` would take that out. Refusing it needs a name for each detector, from the caller or from a random source.
- **Should a distance function that breaks README.md's rules be detected?** Today it isn't. Its scores are finite, but may not match a fresh calculation. Checking symmetry alone would double the calls.
- **What is an exact duplicate?** Items are only known through the distance function, so it's an item at distance 0. Duplicates are taken to be equally far from everything else, which is true of any metric.
- **Does every operation take the distance function?** Only `insert` and `remove` do. The others read what those have stored, and would never call it.

## Rules that must always hold
1. After any series of edits, my scores are those of a fresh calculation, up to rounding.
2. Items that tie at the edge of a neighborhood are all in it.
3. I never see an infinite or undefined score, however many duplicates I add.
4. An edit that fails changes nothing.
5. An edit recalculates only the scores that it affects.
6. The ranking leaves out nothing that's odder than what it shows, and the neighbors that it lists account for each score.

## Other rules
- With fewer than k other items, an item's neighbors are all of them. An item that's alone, or has only duplicates, scores 1.
- An edit affects a score if it changes who the item's neighbors are, a neighbor's radius or density, or a pile's gap. So `rescored` may name an item whose score came out the same.
- Equal scores are ranked oldest first. Scores that differ only by rounding aren't equal.
- An outlier's neighbors are all listed, greatest density ratio first, then nearest, then oldest.
- A density ratio that's too large for an F64 counts as the largest F64.
- The distance function gets the older item first, and is only called on the oldest of a group of duplicates.
- A k below 1, a negative `limit`, or a `min_score` that's negative, infinite or NaN is the caller's mistake, and panics.
- A detector keeps a small entry for each of the most items that it has held at once, even after they're removed.
