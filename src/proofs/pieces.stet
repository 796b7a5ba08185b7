part of pieces

proof fn groups_are_pieces(rectangles: [Rectangle], pairs: [(Size, Size)], firsts: [Size]) {
  require lists_neighbors(pairs, rectangles), are_groups(firsts, pairs)
  require firsts.size == rectangles.size <= Size.max_items()

  claim every i, a in firsts {
    every j, b in firsts { (a == b) == are_joined(rectangles, i, j) }
  }
}

pub proof fn exact_cover_is_disjoint(rectangles: [Rectangle], region: Region) {
  require covers_exactly(rectangles, region)

  claim are_disjoint(rectangles)

  prove every i, a in rectangles {
    every j, b in rectangles {
      i == j or a.max_x <= b.min_x or b.max_x <= a.min_x or a.max_y <= b.min_y or b.max_y <= a.min_y
    }
  } by {
    cell = Point { x: max(a.min_x, b.min_x), y: max(a.min_y, b.min_y) }
    prove rectangles.count(rectangle => covers(rectangle, cell)) <= 1
  }
}
