// The proof that slicing wastes nothing: each block and each chosen chord has a seed of its own.

import ../boundary { Boundary }
import ./minimum { is_seed, lists_seeds, seeds_of }
import ./spans { blocks_are_apart, can_be_sliced, lists_only_blocks, look_in_span, span_end }
import ../shapes { Chord, Point, Rectangle }
import ../terms { Layout, is_cut_along, is_horizontal, is_inward_corner, is_on }

// A block's seed is on its bottom, at the first place where its span differs from the one below.
spec fn seed_of(layout: Layout, block: Rectangle) -> Point {
  Rectangle { min_x, min_y, max_x, .. } = block
  if not layout.starts_span(min_x, min_y - 1) { return Point { x: min_x, y: min_y } }
  Point { x: min(max_x, span_end(layout, min_x, min_y - 1)), y: min_y }
}

// What a chosen vertical chord above a point or below it says about the point.
proof fn look_at_cuts(layout: Layout, point: Point) {
  require can_be_sliced(layout)

  spec (x, y) = (point.x, point.y)

  claim if layout.is_cut(x, y) { layout.has(x - 1, y) and layout.has(x, y) }
  claim if layout.is_cut(x, y - 1) { layout.has(x - 1, y - 1) and layout.has(x, y - 1) }
  claim if layout.is_cut(x, y) != layout.is_cut(x, y - 1) { is_inward_corner(layout.region, point) }

  claim if layout.is_cut(x, y) or layout.is_cut(x, y - 1) {
    every chord in layout.chords { not (is_horizontal(chord) and is_on(point, chord)) }
  }
}

proof fn block_has_seed(layout: Layout, block: Rectangle) {
  require can_be_sliced(layout), layout.is_block(block)

  spec seed = seed_of(layout, block)

  claim is_seed(layout.region, seed)
  claim layout.starts_span(seed.x, seed.y) == (seed.x == block.min_x)
  claim every chord in layout.chords { chord.to != seed } by {
    look_at_bottom(layout, block, chord.from.x)
    look_at_cuts(layout, Point { x: block.min_x, y: block.min_y })
  }

  look_at_bottom(layout, block, seed.x)
  look_at_cuts(layout, seed)
}

// From a block's lower left corner to its seed, the rows above and below are alike.
proof fn look_at_bottom(layout: Layout, block: Rectangle, x: Int) {
  require can_be_sliced(layout), layout.is_block(block)

  spec seed = seed_of(layout, block)
  spec y = block.min_y

  claim if block.min_x < x < seed.x { layout.is_joined(x, y) and layout.is_joined(x, y - 1) }
  claim if layout.starts_span(block.min_x, y - 1) {
    block.min_x < seed.x
      and ((layout.is_joined(seed.x, y) and layout.ends_span(seed.x, y - 1))
        or (layout.is_joined(seed.x, y - 1) and layout.ends_span(seed.x, y)))
  }
}

proof fn seeds_differ(layout: Layout, a: Rectangle, b: Rectangle) {
  require can_be_sliced(layout), layout.is_block(a), layout.is_block(b)

  claim if seed_of(layout, a) == seed_of(layout, b) { a == b }

  seed = seed_of(layout, a)

  // Two blocks with one seed would share the cell above it.
  if seed == seed_of(layout, b) {
    block_has_seed(layout, a)
    block_has_seed(layout, b)
    blocks_are_apart(layout, a, b, Point { x: max(a.min_x, seed.x - 1), y: seed.y })
  }
}

pub proof fn blocks_fit_formula(boundary: Boundary, layout: Layout, blocks: [Rectangle]) {
  require layout.region == boundary.region, can_be_sliced(layout), layout.lists_blocks(blocks)

  claim blocks.size + layout.chords.size <= boundary.inward_count() + boundary.euler_number()

  chords = layout.chords
  (of_blocks, of_chords) =
    (blocks.map(block => seed_of(layout, block)), chords.map(chord => chord.to))
  prove every index, block in blocks {
    is_seed(layout.region, of_blocks[index]) and not of_chords.has(of_blocks[index])
  } by {
    block_has_seed(layout, block)
  }

  prove every i in 0..blocks.size {
    every j in 0..i { of_blocks[i] != of_blocks[j] }
  } by {
    seeds_differ(layout, blocks[i], blocks[j])
  }

  lists_seeds(boundary)
  pigeonhole(of_blocks + of_chords, point => point, seeds_of(boundary.edges))
}

pub proof fn chords_are_cut(layout: Layout, blocks: [Rectangle], chord: Chord) {
  require can_be_sliced(layout), layout.lists_blocks(blocks), layout.chords.has(chord)

  claim is_cut_along(blocks, chord)

  // Each rectangle is a block, and a chord through one would break its spans or end its stack.
  lists_only_blocks(layout, blocks)
  prove every block in blocks { is_cut_along([block], chord) } by {
    point = Point { x: max(chord.from.x, block.min_x), y: max(chord.from.y, block.min_y) }
    unfold layout.is_cut(point.x, point.y)
    look_in_span(layout, block.min_x, block.max_x, point.x, point.y)
    if is_horizontal(chord) {
      look_in_span(layout, block.min_x, block.max_x, point.x, point.y - 1)
    }
  }
}
