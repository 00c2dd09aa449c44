# Notes

## Open questions about the spec
None.

## Rules that must always hold
1. After any series of edits, with any smallest distance or none, my scores are those of a fresh calculation, up to rounding.
2. Items that tie at the edge of a neighborhood are all in it.
3. I never see an infinite or undefined score, however many duplicates I add, and whatever smallest distance I give.
4. An edit that fails changes nothing.
5. An edit recalculates only the scores that it affects.
6. The ranking leaves out nothing that's odder than what it shows, and the neighbors that it lists account for each score.
7. A smallest distance never changes who an item's neighbors are.
8. If no item's radius is below the smallest distance, giving it changes no score.
9. Screening an item tells me exactly the score and neighbors that inserting it then would give.
10. A check, an offer that's turned away, or a call that fails leaves no trace: the items, the scores, the rescored list and the next id are as they were.
11. After I keep the newest N items, the detector has exactly those, or all that it had if they were fewer, under the ids that they had.
12. I get back every item that it drops, once, oldest first.
13. An item whose distance to itself is NaN or infinite never gets into an empty detector, and trying leaves no trace.
14. Keeping the newest never measures an item that it drops.
15. A detector's speed doesn't depend on how many items it once had.

## Other rules
- A detector may be given a smallest distance when it's made, and keeps it for life. 0 is the same as none.
- In an item's density, a neighbor counts as the greatest of its distance, its own radius and the smallest distance. A report's density ratios follow that, and its distances are the measured ones.
- A duplicate is an item at distance 0. One that's merely close isn't, even within the smallest distance.
- A *pile* is more than k duplicates, and its items score 1. With a smallest distance, its density is one over that, whatever its size and its gap. With none, it's what it would be if they were spread evenly over the gap to the nearest different item.
- Every tie is included, however large, at the cost that README.md gives.
- An id from another detector is the caller's mistake, and isn't detected. It may find or remove a different item.
- A distance function that breaks README.md's rules isn't detected. Its scores are finite, but may not match a fresh calculation.
- Only the calls that have to measure take the distance function: `insert`, `remove`, `keep_newest`, `check`, `check_list` and `offer`.
- A newcomer's report includes what its arrival would do to the radii and densities of the others, and has no id.
- Each item in a list is checked against the collection alone. Equal scores go by position, and duplicates in the list each get an entry.
- Every item in a list is measured, even with a limit of 0, so whether the call fails doesn't depend on the limit or the lowest score.
- An offer is let in only if its score is below the level, and is then an ordinary insertion that doesn't measure again. Being turned away isn't a failure, and gives the item back. An offer that fails drops its item, as an insertion does.
- An alarm level is for one offer. No item is ever removed because its score rises later.
- An item's age is that of its insertion, or of the offer that let it in. Each duplicate has its own.
- Keeping the newest N is one edit, however many items it drops. If it fails, it drops none, and afterwards `rescored` names the items that the whole call affected.
- With N items or fewer, it measures nothing and leaves `rescored` as it was. N is for one call, and may be 0.
- With fewer than k other items, an item's neighbors are all of them. An item that's alone, or has only duplicates, scores 1.
- An edit affects a score if it changes who the item's neighbors are, or a neighbor's radius or density. A pile's gap counts too, but only with no smallest distance. So `rescored` may name an item whose score came out the same, as when a neighbor's radius changes but stays below the smallest distance.
- Equal scores are ranked oldest first. Scores that differ only by rounding aren't equal.
- An outlier's neighbors are all listed, greatest density ratio first, then nearest, then oldest.
- A density ratio that's too large for an F64 counts as the largest F64.
- The distance function gets the older item first, so a newcomer is second, and is only called on the oldest of a group of duplicates. During a removal, that's the oldest that stays, whose age also decides which of a pair is first.
- A k below 1, a negative `limit` or number of items to keep, or a `min_score`, alarm level or smallest distance that's negative, infinite or NaN is the caller's mistake, and panics.
