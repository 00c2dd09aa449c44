// A queue that keeps a map's keys in order of age, since a map loses its order when a key is
// removed. A lower key is older.

// The queue has every key, oldest first. Behind the first, it may still have some that have been
// removed.
pub spec fn is_queue_for<K: Key + Ordered, V>(queue: [K], map: Map<K, V>) -> Bool {
  is_rising(queue)
    and (every key, _ in map { queue.has(key) })
    and (queue.is_empty() or map.has(queue[0]))
}

pub spec fn is_rising<K: Ordered>(keys: [K]) -> Bool {
  every j in 0..keys.size {
    every i in 0..j { keys[i] < keys[j] }
  }
}

// Call this when the map has lost keys.
pub fn tidy<K: Key + Ordered, V>(edit queue: Deque<K>, map: Map<K, V>) {
  proved require is_rising(queue.items()), every key, _ in map { queue.items().has(key) }

  claim is_queue_for(queue.items(), map)
  claim every key in queue.items() { (old queue).items().has(key) }

  while queue.first() is some(first) and not map.has(first) { _ = queue.pop_front() }

  // This waits until half has gone, so it takes constant time for each removal.
  if queue.size > 2 * map.size { queue.retain(key => map.has(key)) }
}

// Returns the map's oldest keys, oldest first.
pub fn oldest<K: Key + Ordered + Copy, V>(queue: Deque<K>, map: Map<K, V>, count: Size) -> List<K> {
  require count <= map.size
  proved require is_queue_for(queue.items(), map)

  claim result.size == count and is_rising(result) and every key in result { map.has(key) }
  claim every other, _ in map {
    result.has(other) or every key in result { key < other }
  }

  var keys = List<K>(), at = 0
  keys.reserve(count)
  while keys.size < count {
    decreases queue.size - at
    invariant every key in keys { map.has(key) and queue.items()[..at].has(key) }
    invariant every i in 0..at { keys.has(queue.items()[i]) or not map.has(queue.items()[i]) }

    // The first is always in the map, and is often the only one that's wanted.
    if at == 0 or map.has(queue[at]) { keys.push(queue[at]) }
    at += 1
  }

  keys
}
