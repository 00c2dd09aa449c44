# Notes

## Open questions about the spec
None.

## Rules that must always hold
1. After any series of edits, with any smallest distance or none, my scores are those of a fresh calculation, up to rounding.
2. Items that tie at the edge of a neighborhood are all in it, however many there are.
3. I never see an infinite or undefined score, however many duplicates I add, and whatever smallest distance I give.
4. A check, an offer that's turned away, or a call that fails leaves no trace: the items, the scores, the rescored list and the next id are as they were.
5. An edit recalculates only the scores that it affects.
6. The ranking leaves out nothing that's odder than what it shows, and the neighbors that it lists account for each score.
7. A smallest distance never changes who an item's neighbors are, and it changes no score unless some item's radius is below it.
8. Screening an item tells me exactly the score and neighbors that inserting it then would give.
9. After I keep the newest N items, the detector has exactly those, or all that it had if they were fewer, under the ids that they had. I get back every item that it drops, once, oldest first.
10. Keeping the newest never measures an item that it drops.
11. An item whose distance to itself is NaN or infinite never gets into an empty detector.
12. A detector's speed doesn't depend on how many items it once had.
13. If my program claims that a call other than `keep_newest` terminates, it releases.
14. Adding the package reports no loop that may not terminate.

## Other rules
- With fewer than k other items, an item's neighbors are all of them. An item that's alone, or has only duplicates, scores 1.
- An edit affects a score if it changes who the item's neighbors are, or a neighbor's radius or density. A pile's gap counts too, but only with no smallest distance. So `rescored` may name an item whose score came out the same, as when a neighbor's radius changes but stays below the smallest distance.
- Scores that differ only by rounding aren't equal in a ranking.
- A density ratio that's too large for an F64 counts as the largest F64.
- A report's distances are the measured ones, even below the smallest distance.
- `check_list` measures every item, even with a limit of 0, and fails as a whole. Duplicates in the list each get an entry.
- An offer that's let in is an ordinary insertion, and its item stays even if its score rises later. An offer that fails drops its item, as an insertion does.
- An item's age is that of its insertion, or of the offer that let it in. Each duplicate has its own.
- Keeping the newest N is one edit, so afterwards `rescored` names the items that the whole call affected. With N items or fewer, it measures nothing and leaves `rescored` as it was. N is for one call, and the detector may grow past it again.
- During a removal, the age of the oldest duplicate that stays decides which of a pair the distance function gets first.
