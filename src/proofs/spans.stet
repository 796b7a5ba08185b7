// The proof that a layout's blocks cover its region exactly, and other facts about its spans. These
// are for ordinary cuts, whose lines are rows. upright.stet carries them over to columns.

import ./regions { can_be_cut, nothing_is_at_right, nothing_is_at_top, nothing_is_off_grid }
import ../shapes { Point, Rectangle }
import ../terms { Layout, can_be_chosen, covers, covers_exactly }

pub spec fn can_be_sliced(layout: Layout) -> Bool {
  not layout.upright and can_be_cut(layout.region) and can_be_chosen(layout.chords, layout.region)
}

pub proof fn look_in_span(layout: Layout, start: Int, end: Int, x: Int, y: Int) {
  require layout.is_span(start, end, y)

  claim if start < x < end { layout.is_joined(x, y) }
}

pub proof fn spans_are_apart(
  layout: Layout,
  start: Int,
  end: Int,
  other_start: Int,
  other_end: Int,
  y: Int,
) {
  claim if layout.is_span(start, end, y) and layout.is_span(other_start, other_end, y) {
    (start == other_start and end == other_end) or end <= other_start or other_end <= start
  }
}

pub spec fn span_start(layout: Layout, x: Int, y: Int) -> Int {
  opaque

  decreases x - Int.min_value()
  claim min(x, Int.min_value()) <= result <= x
    and (result <= Int.min_value() or not layout.is_joined(result, y))
  claim every at in result + 1..x + 1 { layout.is_joined(at, y) }

  if x > Int.min_value() and layout.is_joined(x, y) { span_start(layout, x - 1, y) } else { x }
}

pub spec fn span_end(layout: Layout, x: Int, y: Int) -> Int {
  opaque

  decreases Int.max_value() - x
  claim x < result <= max(x + 1, Int.max_value())
    and (result >= Int.max_value() or not layout.is_joined(result, y))
  claim every at in x + 1..result { layout.is_joined(at, y) }

  if x + 1 < Int.max_value() and layout.is_joined(x + 1, y) {
    span_end(layout, x + 1, y)
  } else {
    x + 1
  }
}

pub proof fn cell_is_in_span(layout: Layout, x: Int, y: Int) {
  require can_be_sliced(layout), layout.has(x, y), x <= Int.max_value()

  spec (start, end) = (span_start(layout, x, y), span_end(layout, x, y))

  claim layout.is_span(start, end, y) and Int.min_value() <= start and end <= Int.max_value()

  nothing_is_off_grid(layout.region, x, y)
  nothing_is_off_grid(layout.region, start - 1, y)
  nothing_is_at_right(layout.region, y)
}

spec fn stack_bottom(layout: Layout, start: Int, end: Int, y: Int) -> Int {
  opaque

  decreases y - Int.min_value()
  claim min(y, Int.min_value()) <= result <= y
    and (result <= Int.min_value() or not layout.is_span(start, end, result - 1))
  claim every row in result..y { layout.is_span(start, end, row) }

  if y > Int.min_value() and layout.is_span(start, end, y - 1) {
    stack_bottom(layout, start, end, y - 1)
  } else {
    y
  }
}

spec fn stack_top(layout: Layout, start: Int, end: Int, y: Int) -> Int {
  opaque

  decreases Int.max_value() - y
  claim y < result <= max(y + 1, Int.max_value())
    and (result >= Int.max_value() or not layout.is_span(start, end, result))
  claim every row in y + 1..result { layout.is_span(start, end, row) }

  if y + 1 < Int.max_value() and layout.is_span(start, end, y + 1) {
    stack_top(layout, start, end, y + 1)
  } else {
    y + 1
  }
}

pub proof fn blocks_are_apart(layout: Layout, a: Rectangle, b: Rectangle, cell: Point) {
  require layout.is_block(a), layout.is_block(b), covers(a, cell), covers(b, cell)

  claim a == b
}

pub proof fn lists_only_blocks(layout: Layout, rectangles: [Rectangle]) {
  require layout.lists_blocks(rectangles)

  claim rectangles.all_distinct(rectangle => rectangle)
    and every rectangle in rectangles { layout.is_block(rectangle) }
}

proof fn blocks_cover_cell(layout: Layout, rectangles: [Rectangle], cell: Point) {
  require can_be_sliced(layout), layout.lists_blocks(rectangles)

  claim rectangles.count(rectangle => covers(rectangle, cell)) == Int(layout.has(cell.x, cell.y))

  Point { x, y } = cell
  if layout.has(x, y) {
    cell_is_in_span(layout, x, y)
    (start, end) = (span_start(layout, x, y), span_end(layout, x, y))
    (bottom, top) = (stack_bottom(layout, start, end, y), stack_top(layout, start, end, y))
    nothing_is_off_grid(layout.region, start, bottom - 1)
    nothing_is_at_top(layout.region, start)
    block = Rectangle { min_x: start, min_y: bottom, max_x: end, max_y: top }
    prove every rectangle in rectangles { covers(rectangle, cell) == (rectangle == block) } by {
      if covers(rectangle, cell) { blocks_are_apart(layout, rectangle, block, cell) }
    }
  } else {
    prove every rectangle in rectangles { not covers(rectangle, cell) } by {
      look_in_span(layout, rectangle.min_x, rectangle.max_x, x, y)
    }
  }
}

pub proof fn blocks_cover_exactly(layout: Layout, rectangles: [Rectangle]) {
  require can_be_sliced(layout), layout.lists_blocks(rectangles)

  claim covers_exactly(rectangles, layout.region)

  prove every cell: Point {
    rectangles.count(rectangle => covers(rectangle, cell)) == Int(layout.has(cell.x, cell.y))
  } by {
    blocks_cover_cell(layout, rectangles, cell)
  }
}
