// The proof that upright cuts are as good as ordinary ones. A region's upright blocks are the
// ordinary blocks of its image with x and y swapped, so what's proved of those carries over.

import ../boundary { Boundary }
import ./counting { blocks_fit_formula, chords_are_cut }
import ./minimum { is_seed, lists_seeds, seeds_of }
import ./regions { cell_is_mirrored, chord_is_mirrored, is_image_of }
import ./spans { blocks_cover_exactly }
import ../shapes { Chord, Point, Rectangle, Region }
import ../terms {
  Layout, can_be_chosen, covers, covers_exactly, is_chord_of, is_cut_along, is_filled, is_on,
}

pub spec fn mirrored_layout(image: Region, chords: [Chord]) -> Layout {
  Layout { region: image, chords: chords.map(chord => chord.transposed()) }
}

pub proof fn choice_is_mirrored(image: Region, region: Region, chords: [Chord]) {
  require is_image_of(image, region), can_be_chosen(chords, region)

  spec mirrored = chords.map(chord => chord.transposed())

  claim can_be_chosen(mirrored, image)

  prove every index, chord in chords { is_chord_of(image, mirrored[index]) } by {
    chord_is_mirrored(image, region, chord)
  }

  prove every j in 0..chords.size {
    every i in 0..j {
      every point: Point {
        not (is_on(point, mirrored[i]) and is_on(point, mirrored[j]))
      }
    }
  } by {
    prove not (is_on(point.transposed(), chords[i]) and is_on(point.transposed(), chords[j]))
  }
}

proof fn cover_is_mirrored(image: Region, region: Region, rectangles: [Rectangle]) {
  require is_image_of(image, region), covers_exactly(rectangles, region)

  spec mirrored = rectangles.map(rectangle => rectangle.transposed())

  claim covers_exactly(mirrored, image)

  prove every cell: Point {
    mirrored.count(rectangle => covers(rectangle, cell)) == Int(is_filled(image, cell.x, cell.y))
  } by {
    cell_is_mirrored(image, region, cell.y, cell.x)
  }
}

// One layout's rows are the other's columns.
pub spec fn have_same_lines(image: Layout, layout: Layout) -> Bool {
  image.upright != layout.upright
    and is_image_of(image.region, layout.region)
    and image.chords == layout.chords.map(chord => chord.transposed())
}

proof fn span_is_mirrored(image: Layout, layout: Layout, start: Int, end: Int, line: Int) {
  require have_same_lines(image, layout), line <= Int.max_value(), start < end <= Int.max_value()

  claim image.is_span(start, end, line) == layout.is_span(start, end, line)

  prove every at in start - 1..end + 1 {
    image.has(at, line) == layout.has(at, line)
      and image.is_cut(at, line) == layout.is_cut(at, line)
  } by {
    // Either layout may be the upright one.
    cell_is_mirrored(image.region, layout.region, at, line)
    cell_is_mirrored(image.region, layout.region, line, at)
  }
}

proof fn block_is_mirrored(image: Layout, layout: Layout, block: Rectangle) {
  require have_same_lines(image, layout)

  claim image.is_block(block) == layout.is_block(block.transposed())

  (start, end, from, to) = image.extent_of(block)
  prove every line in from - 1..to + 1 {
    image.is_span(start, end, line) == layout.is_span(start, end, line)
  } by {
    span_is_mirrored(image, layout, start, end, line)
  }
}

pub proof fn blocks_are_mirrored(image: Layout, layout: Layout, blocks: [Rectangle]) {
  require have_same_lines(image, layout), layout.lists_blocks(blocks)

  spec mirrored = blocks.map(block => block.transposed())

  claim image.lists_blocks(mirrored)

  prove every block: Rectangle {
    mirrored.count(rectangle => rectangle == block) == Int(image.is_block(block))
  } by {
    block_is_mirrored(image, layout, block)
  }
}

// The formula counts a region's seeds, and swapping x and y turns each seed into a seed.
proof fn seeds_are_mirrored(image: Boundary, boundary: Boundary) {
  require is_image_of(image.region, boundary.region)

  claim image.inward_count() + image.euler_number()
    <= boundary.inward_count() + boundary.euler_number()

  lists_seeds(image)
  lists_seeds(boundary)
  prove every seed in seeds_of(image.edges) { is_seed(boundary.region, seed.transposed()) } by {
    cell_is_mirrored(image.region, boundary.region, seed.y, seed.x)
  }

  pigeonhole(seeds_of(image.edges), seed => seed.transposed(), seeds_of(boundary.edges))
}

pub proof fn upright_is_as_good(
  boundary: Boundary,
  image: Boundary,
  layout: Layout,
  blocks: [Rectangle],
) {
  spec (region, chords) = (boundary.region, layout.chords)

  require is_image_of(image.region, region), can_be_chosen(chords, region)
  require layout.region == region, layout.upright, layout.lists_blocks(blocks)

  claim covers_exactly(blocks, region)
  claim every chord in chords { is_cut_along(blocks, chord) }
  claim blocks.size + chords.size <= boundary.inward_count() + boundary.euler_number()

  ordinary = mirrored_layout(image.region, chords)
  mirrored = blocks.map(block => block.transposed())
  choice_is_mirrored(image.region, region, chords)
  blocks_are_mirrored(ordinary, layout, blocks)

  blocks_cover_exactly(ordinary, mirrored)

  // Swapping x and y a second time leads back to the region and its own blocks.
  prove is_image_of(region, image.region) and mirrored.map(block => block.transposed()) == blocks
  cover_is_mirrored(region, image.region, mirrored)

  prove every index, chord in chords { is_cut_along(blocks, chord) } by {
    chords_are_cut(ordinary, mirrored, ordinary.chords[index])
  }

  blocks_fit_formula(image, ordinary, mirrored)
  seeds_are_mirrored(image, boundary)
}
