// Groups an area's rectangles into pieces.

import graph { UnionFind }
import ./shapes { Point, Rectangle, Region }
import ./terms { abuts, are_joined, are_numbered_in_order, covers, covers_exactly, share_an_edge }

part proofs/pieces

pub data Pieces { count: Size, of_rectangle: List<Size> }

pub spec fn are_disjoint(rectangles: [Rectangle]) -> Bool {
  every i, a in rectangles {
    every j, b in rectangles {
      i == j or a.max_x <= b.min_x or b.max_x <= a.min_x or a.max_y <= b.min_y or b.max_y <= a.min_y
    }
  }
}

pub fn Pieces.of(rectangles: [Rectangle]) -> Pieces {
  proved require are_disjoint(rectangles)

  claim terminates
  claim result.of_rectangle.size == rectangles.size
  claim are_numbered_in_order(result.of_rectangle, result.count)
  claim every i, a in result.of_rectangle {
    every j, b in result.of_rectangle { (a == b) == are_joined(rectangles, i, j) }
  }

  pairs = neighbors(rectangles)
  firsts = first_of_each_group(rectangles.size, pairs)
  proof groups_are_pieces(rectangles, pairs, firsts)
  numbered(firsts)
}

spec fn lists_neighbors(pairs: [(Size, Size)], rectangles: [Rectangle]) -> Bool {
  (every pair in pairs { pair.0 < rectangles.size and pair.1 < rectangles.size })
    and every i, a in rectangles {
      every j, b in rectangles { pairs.has((i, j)) == share_an_edge(a, b) }
    }
}

fn neighbors(rectangles: [Rectangle]) -> List<(Size, Size)> {
  proved require are_disjoint(rectangles)

  claim lists_neighbors(result, rectangles)

  side_by_side(rectangles) + side_by_side(rectangles.map(rectangle => rectangle.transposed()))
}

// Returns each pair of indexes whose first rectangle has the second against its right side.
fn side_by_side(rectangles: [Rectangle]) -> List<(Size, Size)> {
  proved require are_disjoint(rectangles)

  claim terminates
  claim all_abut(result, rectangles)
  claim every i, a in rectangles {
    every j, b in rectangles {
      if abuts(a, b) { result.has((i, j)) }
    }
  }

  var lefts = List.filled_by(rectangles.size, index => index), rights = copy lefts
  lefts.sort_by(index => (rectangles[index].max_x, rectangles[index].min_y))
  rights.sort_by(index => (rectangles[index].min_x, rectangles[index].min_y))

  // The rectangles don't overlap, so each side ends before the next in its list starts.
  prove every j in 0..rights.size {
    every i in 0..j {
      (a, b) = (rectangles[rights[i]], rectangles[rights[j]])
      (a.min_x, a.max_y) <= (b.min_x, b.min_y)
    }
  }

  // This merges the two lists of sides, and moves past whichever side ends first.
  var pairs = List<(Size, Size)>(), left = 0, right = 0
  while left < lefts.size and right < rights.size {
    invariant every i, a in lefts {
      every j, b in rights {
        if (i < left or j < right) and abuts(rectangles[a], rectangles[b]) { pairs.has((a, b)) }
      }
    }

    decreases lefts.size + rights.size - left - right

    (a, b) = (rectangles[lefts[left]], rectangles[rights[right]])
    if a.max_x == b.min_x and a.min_y < b.max_y and b.min_y < a.max_y {
      pairs.push((lefts[left], rights[right]))
    }

    if (a.max_x, a.max_y) < (b.min_x, b.max_y) { left += 1 } else { right += 1 }
  }

  pairs
}

spec fn all_abut(pairs: [(Size, Size)], rectangles: [Rectangle]) -> Bool {
  every pair in pairs {
    pair.0 < rectangles.size
      and pair.1 < rectangles.size
      and abuts(rectangles[pair.0], rectangles[pair.1])
  }
}

spec fn agree_on(labels: [Size], pairs: [(Size, Size)]) -> Bool {
  every pair in pairs { labels.get(pair.0) == labels.get(pair.1) }
}

// The groups keep each pair together, and so does no finer grouping. Each is named by its first.
spec fn are_groups(firsts: [Size], pairs: [(Size, Size)]) -> Bool {
  agree_on(firsts, pairs)
    and (every index, first in firsts { first <= index and firsts[first] == first })
    and every labels: List<Size> {
      if agree_on(labels, pairs) {
        every index, first in firsts { labels.get(index) == labels.get(first) }
      }
    }
}

// Returns, for each index below `count`, the least one that the pairs link it to.
fn first_of_each_group(count: Size, pairs: [(Size, Size)]) -> List<Size> {
  proved require every pair in pairs { pair.0 < count and pair.1 < count }

  claim result.size == count and are_groups(result, pairs)

  var sets = UnionFind.new()
  for done, pair in pairs {
    invariant every each in pairs[..done] {
      sets.smallest_in_set(each.0) == sets.smallest_in_set(each.1)
    }

    invariant every labels: List<Size> {
      if agree_on(labels, pairs) {
        every index in 0..count { labels.get(index) == labels.get(sets.smallest_in_set(index)) }
      }
    }

    _ = sets.union(pair.0, pair.1)
  }

  sets.labels(count)
}

fn numbered(firsts: [Size]) -> Pieces {
  proved require every index, first in firsts { first <= index and firsts[first] == first }

  claim result.of_rectangle.size == firsts.size
  claim are_numbered_in_order(result.of_rectangle, result.count)
  claim every i, a in result.of_rectangle {
    every j, b in result.of_rectangle { (a == b) == (firsts[i] == firsts[j]) }
  }

  var numbers = List<Size>(), count: Size = 0
  for index, first in firsts {
    if first < index {
      numbers.push(numbers[first])
    } else {
      numbers.push(count)
      count += 1
    }
  }

  Pieces { count, of_rectangle: numbers }
}
