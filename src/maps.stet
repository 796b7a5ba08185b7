// What the sweeps need of a SortedMap.

import sorted { SortedMap }

// A SortedMap panics if it's full. This asks for room, so that each sweep can prove that it has
// some.
pub fn put_entry<K: Key + Ordered, V>(edit map: SortedMap<K, V>, take key: K, take value: V) {
  require map.size < Size.max_items()

  claim never panics

  _ = map.put(key, value)
}

// Returns the entry with the greatest key that's no greater than `limit`.
pub fn last_at_most<K: Key + Ordered + Copy, V: Equal + Copy>(
  map: SortedMap<K, V>,
  limit: K,
) -> (K, V)? {
  proved require map.is_valid()

  claim if result is some((key, value)) { key <= limit and map.get(key) == value }
  claim every other: K {
    if other <= limit and map.get(other) is not none { result is some((key, _)) and other <= key }
  }

  for entry in map.iter().at_most(limit).descending() { return (entry.key, entry.value) }
  none
}
