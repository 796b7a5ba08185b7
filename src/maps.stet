import sorted { SortedMap }

// A SortedMap panics if it's full. This asks for room, so that each sweep can prove that it has
// some.
pub fn put_entry<K: Key + Ordered, V>(edit map: SortedMap<K, V>, take key: K, take value: V) {
  require map.size < Size.max_items()

  claim never panics

  _ = map.put(key, value)
}
