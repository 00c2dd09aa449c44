# lof
Finds the items that are odd among their own neighbors, by local outlier factor, and keeps their scores up to date as items come and go. A score near 1 is ordinary. A score of 3 says that an item's neighbors are three times as crowded as it is.

Add it to a program with `stet add DIR local/lof`, where DIR is this folder.

```stet
import local/lof { Detector }

fn apart(a: F64, b: F64) -> F64 { (a - b).abs() }

fn main() {
  var readings = Detector<F64>.new(2)  // Compare each item with its 2 nearest.
  for x in [1.0, 1.1, 1.2, 1.3, 100.0, 120.0, 140.0, 160.0] { _ = readings.insert(x, apart) }
  odd = readings.insert(3.0, apart)

  for outlier in readings.outliers(5, min_score: 1.5) {
    item = readings.get(outlier.id) else continue
    Console.print("{item} scores {outlier.score.to_fixed(1)}")  // 3 scores 11.7
  }

  _ = readings.remove(odd, apart)
}
```

demo/main.stet is a longer example, which also prints why an item is odd. Build it with `stet build demo/main.stet -o tmp/demo`.

| Call | What it does |
|-|-|
| `Detector<T>.new(k)` | Makes an empty detector, whose neighborhoods have k items. 10 to 20 is usual. Scores say little until there are well over k items. |
| `insert(item, distance)` | Adds an item and returns its `Id`. |
| `remove(id, distance)` | Takes the item out and returns it. |
| `score(id)` | Returns the item's score. |
| `outliers(limit, min_score = 0.0)` | Returns the highest scores first, each with its neighbors and how many times as crowded each of those is. |
| `explain(id)` | Returns the same for one item. |
| `duplicates_of(id)` | Returns the other items at distance 0. A list of neighbors gives duplicates one entry, with a count. |
| `rescored()` | Returns the items whose scores the last edit worked out. No other score has changed. |
| `get(id)`, `size()` | Return an item, and the number of items. |

A call that takes an id returns none if that item has been removed.

## The distance function
Pass the same one to every edit of a detector. It has to be symmetric, and items at distance 0 have to be equally far from everything else. It doesn't have to obey the triangle inequality. If it returns a number that's negative, infinite or NaN, the edit fails with `InvalidDistance`. It may also fail in its own way.

## Ties and duplicates
An item's neighbors are its k nearest items, and all that tie with the last of those. Its duplicates count among them.

Scores are those of Breunig, Kriegel, Ng and Sander (2000) wherever their formula gives a number. It doesn't for a *pile* of more than k duplicates, whose density would be infinite. Here a pile's items score 1, and its density is `count / (k * gap)`, where gap is the distance to the nearest different item. So an item beside a pile scores more if the pile is larger, or if it's farther away than others are.

## Cost
An insertion measures the distance to each distinct item once. A removal does the same for each item that it leaves without enough neighbors, which is rare, since each item keeps up to k spares. Memory is proportional to k times the number of distinct items, and duplicates add little.

With 20,000 points in four dimensions and k = 20, removing one and inserting another takes 0.3 to 1 ms, and the top ten take 0.2 ms (bench/main.stet). Large ties cost more, since each tied item is a neighbor. If all distances are equal, memory and an edit's time are quadratic, and inserting 1,000 items takes 5 s.

## What's proved
- An edit that fails changes nothing, and no id is given out twice. These are proved for a detector of Ints, with a distance function that may give any number or fail for any pair.
- Given an item's list of nearest items, its neighborhood has all that tie at the edge, and its radius is the smallest that takes in k items (or takes in the whole list, if that has fewer).
- The formulas for a score and a density ratio give a finite number that's not negative, for any neighborhood and any finite distances. Stored scores are also checked for that at run time.
- The scores that are picked for a ranking are in order, and none that's passed over is higher than one that's picked.

## What's only tested
The rest is compared with a plain calculation from scratch, after each step of generated and seeded series of edits, with six distance functions and many ties and duplicates:
- Scores match it, to one part in 10^12.
- The lists of nearest items stay complete, so each outlier is given exactly its neighbors, with the right ratios.
- A ranking has the right items and length.
- A score that wasn't rescored hasn't changed. That distant items aren't rescored is tested by examples.

Indexes into the internal lists are checked at run time.
