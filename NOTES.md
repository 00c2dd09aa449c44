# Notes

## Open questions about the spec
- **What should duplicates score?** The spec only says that it's finite. The textbook formula divides by zero for a *pile*, which is more than k items at one spot. Here a pile's items score 1, and its density is what it would be if they were spread evenly over the gap to the nearest different item. Every score that the textbook formula defines is left as it is. The price is that a lone item beside a lone pile scores (size of the pile) / k however far away it is, since nothing else gives a scale.
- **What is an exact duplicate?** Items are only known through the distance function, so it's an item at distance 0. Duplicates are taken to be equally far from everything else, which is true of any metric.
- **Does every operation take the distance function?** Only `insert` and `remove` do. The others read what those have stored, and would never call it.

## Rules that must always hold
1. After any series of edits, my scores are those of a fresh calculation, up to rounding.
2. Items that tie at the edge of a neighborhood are all in it.
3. I never see an infinite or undefined score, however many duplicates I add.
4. An edit that fails changes nothing.
5. An edit recalculates only the scores that it affects.
6. The ranking leaves out nothing that's odder than what it shows, and the neighbors that it lists account for each score.

## Other rules
- With fewer than k other items, an item's neighbors are all of them. An item that's alone, or has only duplicates, scores 1.
- An edit affects a score if it changes who the item's neighbors are, a neighbor's radius or density, or a pile's gap. So `rescored` may name an item whose score came out the same.
- Equal scores are ranked oldest first. Scores that differ only by rounding aren't equal.
- An outlier's neighbors are all listed, greatest density ratio first, then nearest, then oldest.
- A density ratio that's too large for an F64 counts as the largest F64.
- The distance function gets the older item first, and is only called on the oldest of a group of duplicates.
- A distance function that breaks README.md's rules isn't detected. Its scores are finite, but may not match a fresh calculation.
- An id doesn't know which detector it came from, so in another one it may find a different item.
