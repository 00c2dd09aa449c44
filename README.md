# lof
Finds the items that are odd among their own neighbors, by local outlier factor, and keeps their scores up to date as items come and go. A score near 1 is ordinary. A score of 3 says that an item's neighbors are three times as crowded as it is.

Add it to a program with `stet add DIR local/lof`, where DIR is this folder.

```stet
import local/lof { Detector }

fn apart(a: F64, b: F64) -> F64 { (a - b).abs() }

fn main() {
  // Compare each item with its 2 nearest. The sensor reads to the nearest 0.1.
  var readings = Detector<F64>.new(2, smallest_distance: 0.1)
  for x in [1.0, 1.1, 1.2, 1.3, 100.0, 120.0, 140.0, 160.0] { _ = readings.insert(x, apart) }
  odd = readings.insert(3.0, apart)

  for outlier in readings.outliers(5, min_score: 1.5) {
    item = readings.get(outlier.id) else continue
    Console.print("{item} scores {outlier.score.to_fixed(1)}")  // 3 scores 11.7
  }

  _ = readings.remove(odd, apart)
}
```

demo/main.stet is a longer example, which also prints why an item is odd. Build it with `stet build demo/main.stet -o tmp/demo`.

| Call | What it does |
|-|-|
| `Detector<T>.new(k, smallest_distance = 0.0)` | Makes an empty detector, whose neighborhoods have k items. 10 to 20 is usual. Scores say little until there are well over k items. Give a smallest distance if items may repeat (see below). |
| `insert(item, distance)` | Adds an item and returns its `Id`. |
| `remove(id, distance)` | Takes the item out and returns it. |
| `keep_newest(count, distance)` | Removes all but the `count` newest items, and returns the others, oldest first, each with its `id` and `item`. |
| `check(item, distance)` | Returns the `Report` that the item would have if it were inserted now: its `score` and `neighbors`. |
| `check_list(items, limit, distance, min_score = 0.0)` | Checks each item, and returns the highest scores first, each with its `position` and `report`. |
| `offer(item, level, distance)` | Inserts the item only if its score would be below the level. Returns `:let_in(id, report)` or `:turned_away(item, report)`. |
| `score(id)` | Returns the item's score. |
| `outliers(limit, min_score = 0.0)` | Returns the highest scores first, each with its neighbors and how many times as crowded each of those is. |
| `explain(id)` | Returns the same for one item. |
| `duplicates_of(id)` | Returns the other items at distance 0. A list of neighbors gives duplicates one entry, with a count. |
| `rescored()` | Returns the items whose scores the last edit worked out. No other score has changed. |
| `get(id)`, `size()` | Return an item, and the number of items. |

A call that takes an id returns none if that item has been removed. Only give a detector its own ids. One from another detector isn't detected, and may find or remove a different item.

## Screening
A fault that's kept soon hides itself, since its readings become each other's neighbors. So a monitor should offer each reading, which keeps the odd ones out. It should also keep only its newest readings, or it gets slower, and what was normal long ago still looks normal:

```stet
import local/lof { Detector }

fn apart(a: F64, b: F64) -> F64 { (a - b).abs() }

fn main() {
  // Start with readings that are known to be normal, and well over k of each kind.
  var normal = Detector<F64>.new(10, smallest_distance: 0.5)
  for _ in 0..1000 { _ = normal.insert(20.0, apart) }

  for reading in [20.5, 70.0, 70.0, 70.0, 20.0] {
    match normal.offer(reading, 3.0, apart) {
      :let_in(_, _) => {}
      // Each 70 raises an alarm, however long the fault lasts.
      :turned_away(odd, report) => Console.print("Alarm: {odd} scores {report.score.to_fixed(1)}")
    }

    // Each reading that's let in pushes out the oldest. 1,000 has room for five times k of a
    // normal kind that's one reading in twenty.
    for dropped in normal.keep_newest(1000, apart) { Console.print("Archived: {dropped.item}") }
  }
}
```

**A real and lasting shift is turned away for good.** The detector can't tell it from a fault, and never learns from what it turns away. If the new readings are the new normal, add them with a plain `insert`. **Insert more than k readings of a new level before you offer anything else.** Offers like them will then be let in.

**Exactly k readings of one kind can let a wild fault in.** Each of them has only k - 1 others of its kind, so its kth nearest is of another kind, and they all count as spread over that whole gap. A fault beyond them is compared only with them, and looks ordinary. With the settings above, insert ninety 20s and then ten 70s. A 200 now scores 2.6, so a thousand offers of it raise no alarm, and afterwards a 20 scores 360. With nine or eleven 70s, all thousand raise one. That's what the paper's formula gives. It also happens as an old level fades from the newest items, for as long as just k of it are left: beside ten 20s and 990 70s, a -110 is let in.

- A report is exactly what `explain` would give after inserting the item, to the last digit, apart from the id. It includes what the item's arrival would do to the radii and densities of the others.
- `check` and `check_list` only read the detector, and you keep the items. They, an offer that's turned away and a call that fails all leave the items, the scores, `rescored` and the next id as they were.
- `check_list` checks each item against the collection alone, so a burst of one fault can't hide itself. It ranks as `outliers` does, with the earlier position first among equal scores, and duplicates each get an entry. It measures every item whatever the limit, and fails as a whole.
- An offer whose score is exactly the level is turned away. One that's let in is an ordinary insertion, and stays even if its score rises later.
- A negative limit panics, as does a level or `min_score` that's negative, infinite or NaN.

## Keeping the newest
Call `keep_newest` after each reading or once an hour, as you like.

**Keep enough for about five times k of your rarest normal kind.** With k = 10, that's 250 items if one reading in five is of that kind, and 1,000 if one in twenty is. Otherwise chance will sooner or later leave fewer than k of them. The next one then looks odd and is turned away, so the rest age out with none to replace them, and that kind raises a false alarm for good. Where one reading in five is a 30 and the rest are 20, the monitor above gave no alarm in 100,000 readings, but over 16,000 when it kept only 100. To recover, `insert` more than k of that kind, and keep more.

- An item's age is that of its insertion, or of the offer that let it in. Each duplicate has its own, so the older ones of a pile may go while the newer ones stay.
- The count is for that call alone, and the detector may grow past it again. With that many items or fewer, the call returns an empty list and does nothing. A count of 0 empties the detector, and a negative one panics.
- The distance function is never given an item that's being dropped, so you may already have deleted what it would read. Where only part of a group of duplicates goes, the oldest that stays is measured for the group.
- The call is one edit, however many items it drops. If the distance function fails, it drops none. Otherwise `rescored` names the items that the whole call affected, so if you want to know what an offer rescored, ask before this call.

## The smallest distance
This is the smallest difference that matters to you. **Give one whenever the same item may come many times,** as readings do from a sensor that's steady, coarse or stuck. More than k duplicates are a *pile*, and without a smallest distance, the scores beside a pile can miss a wild reading or raise a false alarm. With k = 10:

| Reading | Beside | Score with none | Score with one |
|-|-|-|-|
| 1,000,000,000 | eleven readings of 20 | 1.1 | 1,999,999,960 with 0.5 |
| 20.000001 | a thousand readings of 20 | 100 | 1 with 0.5 |
| 0.5 | thirty of 0.3, two of 0.4, and one of 0.1 + 0.2 | over 10^15 | 1.9 with 0.1 |

Choose what your distance function gives for two items that you can only just tell apart, which is usually one step of the sensor's resolution. If the function squares or scales differences, do the same to that step. A lone reading beside a pile scores its distance divided by the smallest distance, or 1 if it's nearer than that. So too small a value makes harmless noise look odd, and too large a value hides real differences.

An item's density is one over the mean of how far away its neighbors count as being. Each counts as the greatest of its distance, its own *radius* (the distance to its kth nearest item) and the smallest distance. So if no radius is below the smallest distance, giving it changes no score. It has no part in who the neighbors are, what ties or what's a duplicate, and a report's distances are the measured ones.

It's fixed for the detector's life, and 0 is the same as none. One that's negative, infinite or NaN panics.

## The distance function
Pass the same one to every edit and check of a detector. It has to be symmetric, and items at distance 0 have to be equally far from everything else. It doesn't have to obey the triangle inequality. If it returns a number that's negative, infinite or NaN, the call fails with `InvalidDistance`. It may also fail in its own way, or have effects such as reading a file. A function that isn't symmetric, or whose duplicates differ, isn't detected, and its scores may not match a fresh calculation.

An empty detector has nothing else to measure a newcomer against, so it measures it once against itself. That goes for `insert`, `offer`, `check` and each item of `check_list`. If the answer is infinite or NaN, or the function fails, so does the call. Any finite answer is ignored, even a negative one.

**An item that only fails against others can still get in first,** as a vector of the wrong length might. Every later newcomer then fails, and keeping the newest 1,000 never drops it. To get it out, `remove` it by its id, or call `keep_newest(0, distance)`. Neither measures it.

Distances are compared exactly, so round away any noise in yours. Cosine distance, for one, can come out just above or below 0 for equal items, and 0.1 + 0.2 isn't a duplicate of 0.3. A smallest distance keeps such noise from inflating scores, but it still breaks ties, and a distance below 0 between two items is still refused.

## Ties and duplicates
An item's neighbors are its k nearest items, and all that tie with the last of those. Its duplicates count among them.

With no smallest distance, scores are those of Breunig, Kriegel, Ng and Sander (2000) wherever their formula gives a number. It doesn't for a pile, whose density would be infinite. Here a pile's items score 1, and its density is `count / (k * gap)`, where gap is the distance to the nearest different item. So an item beside a pile scores more if the pile is larger, or if it's farther away than others are. A lone item beside a lone pile scores `count / k` however near or far it is, and one near duplicate shrinks the gap to almost nothing.

With a smallest distance, a pile's density is one over that, whatever its size and its gap, and its items still score 1.

## Cost
An insertion measures the distance to each distinct item once. A removal does the same for each item that it leaves without enough neighbors, which is rare with a usual k, since each item keeps up to k spares. Memory is proportional to k times the number of distinct items. A duplicate adds little, and is added or removed as quickly however many there are.

With 20,000 points in four dimensions and k = 20, removing one and inserting another takes 0.3 to 1 ms, and the top ten take 0.2 ms (bench/main.stet). Large ties cost more, since each item keeps all that tie with its kth nearest distinct item. If all distances are equal, memory and an edit's time are quadratic, and inserting 1,000 items takes 5 s.

Screening measures each newcomer as an insertion does, and an offer that's let in doesn't measure again. A check takes about as long as an insertion, with 20,000 items or beside a large pile: 0.5 to 1.2 times as long with a very cheap distance function (bench/screening.stet). A newcomer that ties with hundreds of items or more takes up to twice as long, since its report lists them all in order. An offer takes no longer than a check and an insertion. `check_list` holds about twice `limit` reports at most, however long the list is.

`keep_newest` measures no more than removing its items one by one would, and repairs the scores once. With 20,000 items, dropping one takes about as long as removing it by its id, even from a large pile. Dropping 500 takes a tenth as long as removing them one by one where readings drift, and about as long where they're scattered (bench/keep_newest.stet).

A detector that was once large keeps a small entry for each of the most items that it has held at once, but its calls don't visit those. However it shrank, they take at most about twice as long as in one that was never larger, and usually about as long.

A release of your program proves some of this package's claims again, for your items and distance function. The first one takes a few minutes.

## What's proved
These rules are proved for any k, and for any smallest distance or none. The proofs have three limits:
- They say what a call does when it succeeds or fails. That it succeeds when its distances are valid, and doesn't panic or hang, is only tested.
- They use Ints as the items, and a distance function that looks each pair up in any finite table, so it may give any number or fail.
- A rule marked † is only proved for a function that always gives the same answer for a pair. The others are also proved for one that asks something outside the program, and so may change its answers.

Scores:
- † **After any series of insertions, removals, offers and calls of `keep_newest`, each score is that of a fresh calculation, up to rounding,** if the distance function keeps the rules above. An item's neighbors are exactly its k nearest and all that tie with the last, each counted once. Its density and score are what the formulas in src/fresh.stet and src/definition.stet give for those. That those formulas are the ones described above, and that the rounding error is small, is only tested. A score's last digits can depend on earlier edits, so two nearly equal scores may rank the other way in a fresh detector.
- Even if the function breaks the rules, the neighbors and scores are up to date for the distances that were last measured.
- Scores and density ratios are finite and not negative, for any neighbors and any finite distances. They may be as large as the largest F64.
- The smallest distance has no part in who the neighbors are, and no edit changes it. If no radius is below it, each score is what the formulas give without it.
- † With a smallest distance, a pile's density is exactly one over it and the pile's items score 1, if the function keeps the rules.

Edits:
- An edit that fails changes nothing. An insertion or a removal that succeeds adds or removes just its own item, and no id is given out twice.
- **When `keep_newest` succeeds, it leaves exactly the newest items that it was asked for,** or all if there were fewer, unchanged and under the ids that they had. It returns each of the others once, with its id, oldest first. If there's nothing to drop, it succeeds and changes nothing.
- † An insertion, an offer or a check of an empty detector fails just if the function gives no finite distance from the item to itself. For `check_list`, that's only tested.
- An edit works out only the scores that it affects: a new item's, and those of the items whose neighborhood changed, or that have a neighbor whose radius or density changed. That's proved of the step that repairs the scores. That it holds for the whole edit, and that `rescored` names those items, is only tested.

Reports:
- `outliers` returns the highest scores that reach `min_score`, in order, oldest first among equals, and each once. It only leaves one out when it has `limit` that rank above it.
- `explain` lists the neighbors that the score was worked out from, with the ratios that it's the mean of: greatest ratio first, then nearest, then oldest.

Screening:
- † **If an item is checked and then inserted, its report has exactly the score and neighbors that `explain` then gives,** in the same order, even if the function breaks the rules.
- An offer that's let in has a score below the level, and the report that `explain` then gives. It adds just its own item, under the next id.
- An offer that's turned away has a score at or above the level, gives its item back and changes nothing. The compiler sees to it that `check` and `check_list` change nothing either.
- † An offer that's turned away has the report that `check` gives.
- † `check_list` gives each entry the report that `check` gives for the item at its position. It chooses and ranks its entries as `outliers` does, with the earliest first among equals.

## What's only tested
The detector is compared with a plain calculation from scratch, which shares no code with it, after each step of generated and seeded series of edits. Those use k from 1 to 5, 10 and 20, six distance functions, and many ties and duplicates, with and without a smallest distance. Each item is also checked before it's inserted. Only tests show that:
- Scores and density ratios are those of the paper and the rules above, to one part in 10^12, even where distances are as small as an F64 can be.
- An edit or a check succeeds when its distances are valid, and fails when one isn't.
- An offer that's let in leaves the same `rescored` as an insertion.
- A smallest distance, a level or `check_list`'s `min_score` that's negative, infinite or NaN panics, as does a negative limit for `check_list`.
- `keep_newest` leaves exactly the scores and neighbors that removing its items one by one would, and measures no more. It measures nothing if there's nothing to drop, and a negative count panics.
- `remove` and `keep_newest` only measure items that stay.
- `rescored` names exactly the affected items. That's checked with the five functions whose distances are whole numbers.
- The distance function gets the older item first, and only the oldest that stays of a group of duplicates. An insertion, a check or an offer calls it once for each group, or just once if the detector is empty.
- A monitor behaves as the warnings above say, beside exactly k readings of one kind and with too few kept.
- `outliers` gives each item its right neighbors, a group of neighbors is named by its oldest, and `duplicates_of` is right.

Nothing is proved about time or memory. tests/costs.tests puts limits on both, for large piles, ties that come and go, an item that's every other's neighbor, screening, and keeping the newest. tests/once_large.tests and test/once_large.stet compare a detector that has shrunk with one that was never larger. slow/release_an_importer.sh, which the gate doesn't run, releases a program that uses the package. Run it after changing a claim.

## What's checked at run time
Indexes into the internal lists, overflow of counts, that a link's reverse, an item or the next oldest id is there when it's looked up, and that a stored score is finite. A check that failed would panic. It isn't proved that none can.
