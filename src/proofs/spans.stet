// What slicing should produce, for proofs. The walls and the chosen vertical chords divide each row
// of cells into *spans*. A *block* is a stack of equal spans that can grow neither up nor down, and
// the blocks cover the region exactly.

import ./regions { can_be_cut, nothing_is_at_right, nothing_is_at_top, nothing_is_off_grid }
import ../shapes { Chord, Point, Region, Rectangle }
import ../terms { can_be_chosen, covers, covers_exactly, is_filled }

pub spec data Layout { region: Region, chords: List<Chord> }

pub spec fn Layout.is_valid(self) -> Bool {
  can_be_cut(@region) and can_be_chosen(@chords, @region)
}

pub spec fn Layout.has(self, x: Int, y: Int) -> Bool { is_filled(@region, x, y) }

// Whether the chord runs along the left side of the cell (x, y).
pub spec fn cuts(chord: Chord, x: Int, y: Int) -> Bool {
  chord.from.x == x and chord.from.y <= y < chord.to.y
}

pub spec fn Layout.is_cut(self, x: Int, y: Int) -> Bool {
  opaque
  any chord in @chords { cuts(chord, x, y) }
}

// Whether the cell (x, y) and the one to its left are in the same span.
pub spec fn Layout.is_joined(self, x: Int, y: Int) -> Bool {
  @has(x - 1, y) and @has(x, y) and not @is_cut(x, y)
}

pub spec fn Layout.starts_span(self, x: Int, y: Int) -> Bool { @has(x, y) and not @is_joined(x, y) }

pub spec fn Layout.ends_span(self, x: Int, y: Int) -> Bool {
  @has(x - 1, y) and not @is_joined(x, y)
}

pub spec fn Layout.is_span(self, start: Int, end: Int, y: Int) -> Bool {
  opaque

  claim if result {
    start < end and @starts_span(start, y) and @ends_span(end, y)
  }

  start < end
    and @starts_span(start, y)
    and @ends_span(end, y)
    and every x in start + 1..end { @is_joined(x, y) }
}

// The span is in each of the rows `bottom..top`, and not in the one below them.
pub spec fn Layout.is_stack(self, start: Int, end: Int, bottom: Int, top: Int) -> Bool {
  opaque

  claim if result {
    bottom < top
      and @is_span(start, end, bottom)
      and @is_span(start, end, top - 1)
      and not @is_span(start, end, bottom - 1)
  }

  bottom < top
    and not @is_span(start, end, bottom - 1)
    and every y in bottom..top { @is_span(start, end, y) }
}

pub spec fn Layout.is_block(self, rectangle: Rectangle) -> Bool {
  @is_stack(rectangle.min_x, rectangle.max_x, rectangle.min_y, rectangle.max_y)
    and not @is_span(rectangle.min_x, rectangle.max_x, rectangle.max_y)
}

// The list has each block once, and nothing else.
pub spec fn Layout.lists_blocks(self, rectangles: [Rectangle]) -> Bool {
  every block: Rectangle {
    rectangles.count(rectangle => rectangle == block) == Int(@is_block(block))
  }
}

pub proof fn look_in_span(layout: Layout, start: Int, end: Int, x: Int, y: Int) {
  require layout.is_span(start, end, y)

  claim if start < x < end { layout.is_joined(x, y) }
}

pub proof fn spans_are_apart(
  layout: Layout,
  start: Int,
  end: Int,
  other_start: Int,
  other_end: Int,
  y: Int,
) {
  claim if layout.is_span(start, end, y) and layout.is_span(other_start, other_end, y) {
    (start == other_start and end == other_end) or end <= other_start or other_end <= start
  }
}

pub proof fn stacks_are_apart(
  layout: Layout,
  start: Int,
  end: Int,
  bottom: Int,
  other_bottom: Int,
  top: Int,
) {
  claim if layout.is_stack(start, end, bottom, top)
      and layout.is_stack(start, end, other_bottom, top) {
    bottom == other_bottom
  }
}

pub proof fn stack_grows(layout: Layout, start: Int, end: Int, bottom: Int, top: Int) {
  claim layout.is_stack(start, end, bottom, top + 1)
    == (layout.is_span(start, end, top)
      and if bottom == top {
        not layout.is_span(start, end, top - 1)
      } else {
        layout.is_stack(start, end, bottom, top)
      })
}

pub spec fn Layout.span_start(self, x: Int, y: Int) -> Int {
  opaque

  decreases x - Int.min_value()
  claim min(x, Int.min_value()) <= result <= x
    and (result <= Int.min_value() or not @is_joined(result, y))
  claim every at in result + 1..x + 1 { @is_joined(at, y) }

  if x > Int.min_value() and @is_joined(x, y) { @span_start(x - 1, y) } else { x }
}

pub spec fn Layout.span_end(self, x: Int, y: Int) -> Int {
  opaque

  decreases Int.max_value() - x
  claim x < result <= max(x + 1, Int.max_value())
    and (result >= Int.max_value() or not @is_joined(result, y))
  claim every at in x + 1..result { @is_joined(at, y) }

  if x + 1 < Int.max_value() and @is_joined(x + 1, y) { @span_end(x + 1, y) } else { x + 1 }
}

pub proof fn cell_is_in_span(layout: Layout, x: Int, y: Int) {
  require layout.is_valid(), layout.has(x, y), x <= Int.max_value()

  spec (start, end) = (layout.span_start(x, y), layout.span_end(x, y))

  claim layout.is_span(start, end, y) and Int.min_value() <= start and end <= Int.max_value()

  nothing_is_off_grid(layout.region, x, y)
  nothing_is_off_grid(layout.region, start - 1, y)
  nothing_is_at_right(layout.region, y)
}

spec fn Layout.stack_bottom(self, start: Int, end: Int, y: Int) -> Int {
  opaque

  decreases y - Int.min_value()
  claim min(y, Int.min_value()) <= result <= y
    and (result <= Int.min_value() or not @is_span(start, end, result - 1))
  claim every row in result..y { @is_span(start, end, row) }

  if y > Int.min_value() and @is_span(start, end, y - 1) {
    @stack_bottom(start, end, y - 1)
  } else {
    y
  }
}

spec fn Layout.stack_top(self, start: Int, end: Int, y: Int) -> Int {
  opaque

  decreases Int.max_value() - y
  claim y < result <= max(y + 1, Int.max_value())
    and (result >= Int.max_value() or not @is_span(start, end, result))
  claim every row in y + 1..result { @is_span(start, end, row) }

  if y + 1 < Int.max_value() and @is_span(start, end, y + 1) {
    @stack_top(start, end, y + 1)
  } else {
    y + 1
  }
}

pub proof fn blocks_are_apart(layout: Layout, a: Rectangle, b: Rectangle, cell: Point) {
  require layout.is_block(a), layout.is_block(b), covers(a, cell), covers(b, cell)

  claim a == b
}

pub proof fn lists_only_blocks(layout: Layout, rectangles: [Rectangle]) {
  require layout.lists_blocks(rectangles)

  claim rectangles.all_distinct(rectangle => rectangle)
    and every rectangle in rectangles { layout.is_block(rectangle) }
}

proof fn blocks_cover_cell(layout: Layout, rectangles: [Rectangle], cell: Point) {
  require layout.is_valid(), layout.lists_blocks(rectangles)

  claim rectangles.count(rectangle => covers(rectangle, cell)) == Int(layout.has(cell.x, cell.y))

  Point { x, y } = cell
  if layout.has(x, y) {
    cell_is_in_span(layout, x, y)
    (start, end) = (layout.span_start(x, y), layout.span_end(x, y))
    (bottom, top) = (layout.stack_bottom(start, end, y), layout.stack_top(start, end, y))
    nothing_is_off_grid(layout.region, start, bottom - 1)
    nothing_is_at_top(layout.region, start)
    block = Rectangle { min_x: start, min_y: bottom, max_x: end, max_y: top }
    prove layout.is_block(block)
    prove every rectangle in rectangles { covers(rectangle, cell) == (rectangle == block) } by {
      if covers(rectangle, cell) { blocks_are_apart(layout, rectangle, block, cell) }
    }
  } else {
    prove every rectangle in rectangles { not covers(rectangle, cell) } by {
      look_in_span(layout, rectangle.min_x, rectangle.max_x, x, y)
    }
  }
}

pub proof fn blocks_cover_exactly(layout: Layout, rectangles: [Rectangle]) {
  require layout.is_valid(), layout.lists_blocks(rectangles)

  claim covers_exactly(rectangles, layout.region)

  prove every cell: Point {
    rectangles.count(rectangle => covers(rectangle, cell)) == Int(layout.has(cell.x, cell.y))
  } by {
    blocks_cover_cell(layout, rectangles, cell)
  }
}
