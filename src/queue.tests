test "a queue gives the oldest keys that are left, and has at most twice as many as the map" (
  leaving: List<u8>,
) {
  var keys = List.filled_by(40, key => key)
  var queue = Deque.of(keys), map = Map.of(keys, key => (key, ()))
  for pick in leaving.first_items(40) {
    _ = map.swap_remove(keys.remove(Int(pick) % keys.size))
    tidy(edit queue, map)
    expect queue.first() == keys.first() and queue.size <= 2 * keys.size
    for count in 0..=keys.size { expect oldest(queue, map, count) == keys[..count] }
  }
}
