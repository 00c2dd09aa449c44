# lof
This package finds the items in a collection that are odd among their own neighbors. It gives each item a score, called its local outlier factor, and keeps the scores up to date as items come and go. A score near 1 is ordinary. A score of 3 says that an item's neighbors are three times as crowded as it is.

The items can be of any type, since you supply the function that says how far apart two of them are. Add the package to a program with `stet add DIR local/lof`, where DIR is this folder.

## Ranking a collection
Make a detector, insert the items, and ask for the outliers.

```stet
import local/lof { Detector }

fn apart(a: F64, b: F64) -> F64 { (a - b).abs() }

fn main() {
  // Compare each item with its 2 nearest. The sensor reads to the nearest 0.1.
  var readings = Detector<F64>.new(2, smallest_distance: 0.1)
  for x in [1.0, 1.1, 1.2, 1.3, 100.0, 120.0, 140.0, 160.0, 3.0] { _ = readings.insert(x, apart) }

  for outlier in readings.outliers(5, min_score: 1.5) {
    item = readings.get(outlier.id) else continue
    Console.print("{item} scores {outlier.score.to_fixed(1)}")
  }
}
```

This prints `3 scores 11.7`. The readings from 100 up are farther apart, but that's normal for their crowd. demo/main.stet is a longer example, which also prints why an item is odd.

The first argument of `new` is k, the number of nearest items that each item is compared with. A k of 10 to 20 is usual, and scores say little until there are well over k items.

## Running a monitor
A fault that's kept soon hides itself, because its readings become each other's neighbors. So a monitor *offers* each reading, and the detector only lets it in if its score is below an alarm level. The monitor also keeps only its newest readings, so that it stays fast and forgets what was normal long ago.

```stet
import local/lof { Detector }

fn apart(a: F64, b: F64) -> F64 { (a - b).abs() }

fn main() {
  // Start with readings that are known to be normal, and well over k of each kind.
  var normal = Detector<F64>.new(10, smallest_distance: 0.5)
  for _ in 0..1000 { _ = normal.insert(20.0, apart) }

  for reading in [20.5, 70.0, 70.0, 20.0] {
    if normal.offer(reading, 3.5, apart) is :turned_away(odd, report) {
      Console.print("Alarm: {odd} scores {report.score.to_fixed(1)}")
    }

    for dropped in normal.keep_newest(1000, apart) { Console.print("Archived: {dropped.item}") }
  }
}
```

Each reading that's let in pushes out the oldest, and each 70 raises an alarm:

```text
Archived: 20
Alarm: 70 scores 100.0
Alarm: 70 scores 100.0
Archived: 20
```

**A real and lasting shift is turned away for good,** since the detector can't tell it from a fault. If the new readings are the new normal, `insert` more than k of them before you offer anything else.

**Exactly k readings of one kind can let a wild fault in.** Each has its kth nearest in another crowd, so they all count as spread over that gap, and a fault beyond them looks ordinary. With the settings above, insert ninety 20s and ten 70s. A 200 now scores 2.6, and soon becomes the new normal. With nine or eleven 70s, it always raises an alarm. The same can happen while an old kind of reading ages out.

**Keep enough for about five times k of your rarest normal kind.** With k = 10, that's 1,000 items if one reading in twenty is of that kind. Otherwise chance will one day leave fewer than k of them, and from then on they all raise false alarms. To recover, `insert` more than k of that kind, and keep more.

**Choose a level between two of the sensor's steps.** Rounding can put a score on either side of a level that it equals. Above, readings that are three and four steps from 20 score 3 and 4, so the level is 3.5.

## The calls
| Call | What it does |
|-|-|
| `Detector<T>.new(k, smallest_distance = 0.0)` | Makes an empty detector. |
| `insert(item, distance)` | Adds an item and returns its `Id`. |
| `remove(id, distance)` | Takes an item out and returns it. |
| `keep_newest(count, distance)` | Removes all but the `count` newest items, and returns those that it removed, oldest first. It never measures those. |
| `get(id)`, `score(id)`, `size()` | Return an item, its score, and the number of items. |
| `outliers(limit, min_score = 0.0)` | Returns the highest scores first, each with its neighbors and how many times as crowded they are. |
| `explain(id)` | Returns the same for one item. |
| `duplicates_of(id)` | Returns the other items at distance 0. A list of neighbors gives duplicates one entry, with a count. |
| `rescored()` | Returns the items whose scores the last edit worked out. No other score has changed. |
| `check(item, distance)` | Returns a `Report` of the score and neighbors that the item would have if it were inserted now. |
| `check_list(items, limit, distance, min_score = 0.0)` | Checks each item against the collection alone, and returns the highest scores first, each with its `position` and `report`. |
| `offer(item, level, distance)` | Inserts the item only if its score would be below the level. Returns `:let_in(id, report)` or `:turned_away(item, report)`. |

A call that takes an id returns none if that item has been removed. **Only give a detector its own ids,** since one from another detector may find or remove a different item.

For a limit or a count, `Size.largest()` serves as no limit, and one that's above it or negative panics. So does a k below 1, and a level, `min_score` or smallest distance that's negative, infinite or NaN.

## The distance function
Pass the same function to every call on a detector. It has to be symmetric, and items at distance 0, which are called *duplicates*, have to be equally far from everything else. It doesn't have to obey the triangle inequality. A function that breaks these rules isn't detected, and its scores may not match a fresh calculation.

If the function returns a number that's negative, infinite or NaN, the call fails with `InvalidDistance`. It may also fail in its own way, or have effects such as reading a file. A call that fails changes nothing.

**Round away any noise in your distances,** because they're compared exactly. For example, 0.1 + 0.2 isn't a duplicate of 0.3, and cosine distance can come out just below 0 for equal items.

**An item that only fails against others can get in first,** as a vector of the wrong length might. That's because an empty detector can only measure a newcomer against itself, and accepts any finite answer. Every later newcomer then fails, until you `remove` the first item or call `keep_newest(0, distance)`.

## The smallest distance
**Give a smallest distance whenever the same item may come many times,** as readings do from a sensor that's steady, coarse or stuck. More than k duplicates are a *pile*, and without a smallest distance, the scores beside a pile can mislead. These scores are for k = 10:

| Reading | Beside | Score with none | Score with one |
|-|-|-|-|
| 1,000,000,000 | eleven readings of 20 | 1.1 | 1,999,999,960 with 0.5 |
| 20.000001 | a thousand readings of 20 | 100 | 1 with 0.5 |
| 0.5 | thirty of 0.3, two of 0.4, and one of 0.1 + 0.2 | over 10^15 | 1.9 with 0.1 |

Choose what your distance function gives for two items that you can only just tell apart, which is usually one step of the sensor. Too small a value makes harmless noise look odd, and too large a value hides real differences. It's fixed for the detector's life, and 0 is the same as none.

## How a score is worked out
An item's *neighbors* are its k nearest items, including its duplicates, and all that tie with the last of those. Its *radius* is the distance to that last one. Each neighbor counts as being the greatest of three distances away: the measured one, its own radius, and the smallest distance. The item's *density* is one over the mean of those, and its score is the mean of its neighbors' densities divided by its own.

With no smallest distance, that's the formula of Breunig, Kriegel, Ng and Sander (2000), which would give a pile an infinite density. Here a pile's items score 1. Its density is one over the smallest distance, or with none, `count / (k * gap)`, where gap is the distance to the nearest different item.

## Cost
An insertion, a check or an offer measures the distance to each distinct item once. With 20,000 points in four dimensions and k = 20, removing one and inserting another takes 0.3 to 1 ms. Memory is proportional to k times the number of distinct items, and a duplicate adds little. The programs in bench/ time edits, ranking and screening. These things cost more:
- **Large ties are slow,** and ordinary sparse data has them. With three tags each, Hamming distance and k = 20, loading 1,000 items took 8 s, and 4,000 took 240 s. If all distances are equal, memory and the time of an edit are quadratic.
- **A large k is slow.** Loading 2,000 points took 0.2 s with k = 20, 3 s with 100, and 67 s with 500.
- **A removal may have to measure again,** as much as an insertion does for each item that it leaves short of neighbors. That's rare for steady data, but not for noise that grows in many dimensions.
- **`rescored` takes time in proportion to a pile,** since a new duplicate rescores all of it.

A detector that was once large keeps a little memory for each item that it had then. Its calls take at most about twice as long as in one that was never larger.

Your program's first release takes a few minutes, because it proves some of this package's claims again.

## What's proved
The proofs hold for any k and any smallest distance, and have these limits:
- They say what a call does when it succeeds or fails. That it succeeds when its distances are valid, and doesn't panic, is only tested. Indexes, counts and internal lookups are checked as it runs, and a check that failed would panic.
- They use Ints as the items, and a distance function that may give any number or fail.
- A rule marked † is only proved for a function that always gives the same answer for a pair.

These rules are proved:
- † **After any series of edits, each score is that of a fresh calculation, up to rounding,** if the distance function keeps its rules. The neighbors are exactly the k nearest and all that tie, and the score is what the formulas in src/fresh.stet and src/definition.stet give for those. Its last digits can depend on earlier edits, so two nearly equal scores may rank the other way in a fresh detector.
- Even if the function breaks its rules, the scores are finite, not negative, and up to date for the distances that were last measured.
- The smallest distance has no part in who the neighbors are, and changes no score unless a radius is below it.
- † With a smallest distance, a pile's density is one over it and its items score 1, if the function keeps its rules.
- An edit that fails, and an offer that's turned away, change nothing. The compiler sees to it that a check doesn't either.
- An insertion or a removal adds or removes just its own item, and no id is given out twice.
- When `keep_newest` succeeds, it leaves exactly the newest items under the ids that they had, and returns each of the others once, oldest first.
- The step that repairs the scores only works out those that the edit affects.
- `outliers` returns the highest scores that reach `min_score`, in order, and oldest first among equals.
- `explain` lists the neighbors and ratios that the score was worked out from: greatest ratio first, then nearest, then oldest.
- † **`check` gives exactly the score and neighbors that `explain` gives once the item is inserted.** `check_list` and an offer that's turned away give that same report, and `check_list` ranks as `outliers` does, with the earliest position first among equals.
- An offer is let in just if its report's score is below the level, and that report is then what `explain` gives.
- † An empty detector's `insert`, `offer` or `check` fails just if the item has no finite distance to itself.
- Every loop in the package ends, so a call can only run forever if your distance function does.

## What's only tested
The tests compare the detector with a plain calculation that shares no code with it, after each step of many series of edits. They use k from 1 to 5, 10 and 20, six distance functions, and many ties and duplicates. Only tests show these things:
- The proved formulas are the ones that this page describes, and rounding changes a score by at most one part in 10^12.
- A whole edit works out only the scores that it affects, and `rescored` names exactly those. That's tested with the five functions whose distances are whole numbers.
- A call fails when a distance is invalid, and panics when an argument is out of range. An empty detector's `check_list` refuses what its `check` does.
- `keep_newest` leaves the same scores as removing its items one by one, and measures no more.
- The distance function gets the older item of a pair first, and never an item that's being removed. Of a group of duplicates, it only gets the oldest that stays.
- `outliers` gives each item its right neighbors, a group of neighbors is named by its oldest, and `duplicates_of` is right.
- A monitor behaves as the warnings above say.
- Your program still releases if it puts `claim terminates` on a function that calls the detector. That's tested for each call but `keep_newest`.

Nothing is proved about how long a call takes, or about memory. Tests put limits on both for piles, ties, screening, keeping the newest and a detector that has shrunk, but the times on this page were only measured.
