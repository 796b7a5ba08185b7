// Finds two overlapping patches of a grid among many, in O(n log n) time. Edges, chords and
// rectangles can all be seen as patches.

import sorted { SortedMap }
import ./shapes { Point }

// The pairs of whole numbers between the given bounds, which are all included.
pub data Patch { min_x: Int, min_y: Int, max_x: Int, max_y: Int }
  where min_x <= max_x and min_y <= max_y

// Returns the patch that has these points as opposite corners.
pub fn Patch.between(a: Point, b: Point) -> Patch {
  Patch { min_x: min(a.x, b.x), min_y: min(a.y, b.y), max_x: max(a.x, b.x), max_y: max(a.y, b.y) }
}

// Returns the indexes of two patches that overlap, lower index first, if there are any.
pub fn find_overlap(patches: [Patch]) -> (Size, Size)? {
  var order = List.filled_by(patches.size, index => index)
  order.sort_by_int(index => patches[index].min_y)

  // The sweep goes upward. The skyline has, by min_x, each patch that no later one has been above.
  // So no two of its patches share a column.
  var skyline = SortedMap<Int, Int>.new()
  for index in order {
    patch = patches[index]
    loop {
      below = value_at_or_before(skyline, patch.max_x) else break
      if patches[below].max_x < patch.min_x { break }
      if patches[below].max_y >= patch.min_y { return (min(below, index), max(below, index)) }
      _ = skyline.remove(patches[below].min_x)
    }

    _ = skyline.put(patch.min_x, index)
  }

  none
}

fn value_at_or_before(map: SortedMap<Int, Int>, limit: Int) -> Int? {
  for entry in map.iter().at_most(limit).descending() { return entry.value }
  none
}
