// Finds two overlapping patches of a grid among many, in O(n log n) time. Edges, chords and
// rectangles can all be seen as patches.

import sorted { SortedMap }
import ./maps { last_at_most, put_entry }
import ./shapes { Point }

// The pairs of whole numbers between the given bounds, which are all included.
pub data Patch { min_x: Int, min_y: Int, max_x: Int, max_y: Int }
  where min_x <= max_x and min_y <= max_y

// Returns the patch that has these points as opposite corners.
pub fn Patch.between(a: Point, b: Point) -> Patch {
  Patch { min_x: min(a.x, b.x), min_y: min(a.y, b.y), max_x: max(a.x, b.x), max_y: max(a.y, b.y) }
}

pub spec fn overlaps(a: Patch, b: Patch) -> Bool {
  a.min_x <= b.max_x and b.min_x <= a.max_x and a.min_y <= b.max_y and b.min_y <= a.max_y
}

pub spec fn are_separate(patches: [Patch]) -> Bool {
  every j in 0..patches.size {
    every i in 0..j { not overlaps(patches[i], patches[j]) }
  }
}

// Returns the indexes of two patches that overlap, lower index first, if there are any.
pub fn find_overlap(patches: [Patch]) -> (Size, Size)? {
  claim never panics
  claim terminates
  claim if result is some((i, j)) { i < j < patches.size and overlaps(patches[i], patches[j]) }
  claim if result is none { are_separate(patches) }

  var order = List.filled_by(patches.size, index => index)
  order.sort_by_int(index => patches[index].min_y)

  (lower, upper) = try sweep_upward(order.map(index => patches[index]))
  (min(order[lower], order[upper]), max(order[lower], order[upper]))
}

fn sweep_upward(patches: [Patch]) -> (Size, Size)? {
  proved require every j in 0..patches.size {
    every i in 0..j { patches[i].min_y <= patches[j].min_y }
  }

  claim never panics
  claim terminates
  claim if result is some((i, j)) { i < j < patches.size and overlaps(patches[i], patches[j]) }
  claim if result is none { are_separate(patches) }

  // This has, by min_x, each patch that no later one has been above.
  var skyline = SortedMap<Int, Int>.new()
  for index, patch in patches {
    invariant is_skyline(skyline, patches, index) and skyline.size <= index
    invariant if index < patches.size {
      holds_all_reaching(skyline, patches, index, patches[index].min_y)
    }

    invariant are_separate(patches[..index])

    loop {
      invariant is_skyline(skyline, patches, index) and skyline.size <= index
      invariant holds_all_reaching(skyline, patches, index, patch.min_y)
      decreases skyline.size

      (key, below) = last_at_most(skyline, patch.max_x) else break
      if patches[below].max_x < patch.min_x { break }
      if patches[below].max_y >= patch.min_y { return (below, index) }
      _ = skyline.remove(key)
    }

    put_entry(edit skyline, patch.min_x, index)
  }

  none
}

// The map has only patches from the first `count`, each under its min_x, and no two share a column.
spec fn is_skyline(map: SortedMap<Int, Int>, patches: [Patch], count: Int) -> Bool {
  map.is_valid() and count <= patches.size and every key: Int {
    if map.get(key) is some(index) {
      0 <= index < count and patches[index].min_x == key and every later: Int {
        if key < later and map.get(later) is not none { patches[index].max_x < later }
      }
    }
  }
}

// Of the first `count` patches, the map has each one that reaches up to `y`.
spec fn holds_all_reaching(map: SortedMap<Int, Int>, patches: [Patch], count: Int, y: Int) -> Bool {
  every index, patch in patches {
    if index < count and patch.max_y >= y { map.get(patch.min_x) == index }
  }
}
