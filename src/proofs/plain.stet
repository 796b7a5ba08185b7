// The proof that a plain rectangle is sound, and is its own only best partition.

import ../shapes { Point, Polygon, Rectangle, Region }
import ../terms {
  covers, covers_exactly, crossings, edge_count, is_crossed, is_inside, is_plain, is_sound,
  needs_at_least,
}

proof fn has_four_edges(ring: [Point], x: Int, y: Int) {
  require ring.size == 4

  claim edge_count(ring)
    == Int(ring[0] != ring[1])
      + Int(ring[1] != ring[2])
      + Int(ring[2] != ring[3])
      + Int(ring[3] != ring[0])
  claim crossings(ring, x, y)
    == Int(is_crossed(ring[0], ring[1], x, y))
      + Int(is_crossed(ring[1], ring[2], x, y))
      + Int(is_crossed(ring[2], ring[3], x, y))
      + Int(is_crossed(ring[3], ring[0], x, y))

  prove range_list(0, 4) == [0, 1, 2, 3]
}

pub proof fn plain_is_sound(polygon: Polygon, plain: Rectangle) {
  require is_plain(polygon, plain)

  claim is_sound(polygon) and covers_exactly([plain], :polygon(polygon))

  prove every cell: Point { covers(plain, cell) == is_inside(polygon, cell.x, cell.y) } by {
    has_four_edges(polygon.outline, cell.x, cell.y)
  }
}

pub proof fn best_is_itself(region: Region, plain: Rectangle, best: [Rectangle]) {
  require covers_exactly([plain], region)
  require covers_exactly(best, region), needs_at_least(region, best.size)

  claim best == [plain]

  has_same_cell(region, plain, best, Point { x: plain.min_x, y: plain.min_y })
  has_same_cell(region, plain, best, Point { x: plain.max_x - 1, y: plain.max_y - 1 })
  prove best.size == 1
  has_same_cell(region, plain, best, Point { x: best[0].min_x, y: best[0].min_y })
  has_same_cell(region, plain, best, Point { x: best[0].max_x - 1, y: best[0].max_y - 1 })
}

proof fn has_same_cell(region: Region, plain: Rectangle, best: [Rectangle], cell: Point) {
  require covers_exactly([plain], region), covers_exactly(best, region)

  claim best.count(rectangle => covers(rectangle, cell)) == Int(covers(plain, cell))
}
