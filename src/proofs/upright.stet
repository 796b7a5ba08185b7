// The proof that upright cuts are as good as horizontal ones. A region's panels are the blocks of
// its image with x and y swapped, so what's proved of blocks carries over.

import ../boundary { Boundary }
import ./counting { blocks_fit_formula, chords_are_cut }
import ./minimum { is_seed, lists_seeds, seeds_of }
import ./regions { cell_is_mirrored, chord_is_mirrored, is_image_of }
import ./spans { Layout, blocks_cover_exactly }
import ../shapes { Chord, Point, Rectangle, Region }
import ../terms {
  can_be_chosen, covers, covers_exactly, is_chord_of, is_column, is_cut_along, is_filled,
  is_joined_below, is_on, is_panel, lists_panels,
}

pub spec fn mirrored_layout(image: Region, chords: [Chord]) -> Layout {
  Layout { region: image, chords: chords.map(chord => chord.transposed()) }
}

pub proof fn choice_is_mirrored(image: Region, region: Region, chords: [Chord]) {
  require is_image_of(image, region), can_be_chosen(chords, region)

  spec mirrored = chords.map(chord => chord.transposed())

  claim can_be_chosen(mirrored, image)

  prove every index, chord in chords { is_chord_of(image, mirrored[index]) } by {
    chord_is_mirrored(image, region, chord)
  }

  prove every j in 0..chords.size {
    every i in 0..j {
      every point: Point {
        not (is_on(point, mirrored[i]) and is_on(point, mirrored[j]))
      }
    }
  } by {
    prove not (is_on(point.transposed(), chords[i]) and is_on(point.transposed(), chords[j]))
  }
}

proof fn cover_is_mirrored(image: Region, region: Region, rectangles: [Rectangle]) {
  require is_image_of(image, region), covers_exactly(rectangles, region)

  spec mirrored = rectangles.map(rectangle => rectangle.transposed())

  claim covers_exactly(mirrored, image)

  prove every cell: Point {
    mirrored.count(rectangle => covers(rectangle, cell)) == Int(is_filled(image, cell.x, cell.y))
  } by {
    cell_is_mirrored(image, region, cell.y, cell.x)
  }
}

proof fn column_is_span(
  image: Region,
  region: Region,
  chords: [Chord],
  x: Int,
  bottom: Int,
  top: Int,
) {
  require is_image_of(image, region), x <= Int.max_value(), bottom < top <= Int.max_value()

  spec layout = mirrored_layout(image, chords)

  claim is_column(region, chords, x, bottom, top) == layout.is_span(bottom, top, x)

  prove every y in bottom..top + 1 {
    is_joined_below(region, chords, x, y) == layout.is_joined(y, x)
      and is_filled(region, x, y) == layout.has(y, x)
  } by {
    cell_is_mirrored(image, region, x, y)
  }
}

proof fn panel_is_block(image: Region, region: Region, chords: [Chord], panel: Rectangle) {
  require is_image_of(image, region)

  spec layout = mirrored_layout(image, chords)

  claim is_panel(region, chords, panel) == layout.is_block(panel.transposed())

  Rectangle { min_x, min_y, max_x, max_y } = panel
  prove every x in min_x - 1..max_x + 1 {
    is_column(region, chords, x, min_y, max_y) == layout.is_span(min_y, max_y, x)
  } by {
    column_is_span(image, region, chords, x, min_y, max_y)
  }
}

pub proof fn blocks_make_panels(
  image: Region,
  region: Region,
  chords: [Chord],
  blocks: [Rectangle],
) {
  require is_image_of(image, region), mirrored_layout(image, chords).lists_blocks(blocks)

  spec panels = blocks.map(block => block.transposed())

  claim lists_panels(panels, region, chords)

  prove every panel: Rectangle {
    panels.count(rectangle => rectangle == panel) == Int(is_panel(region, chords, panel))
  } by {
    panel_is_block(image, region, chords, panel)
  }
}

proof fn panels_make_blocks(image: Region, region: Region, chords: [Chord], panels: [Rectangle]) {
  require is_image_of(image, region), lists_panels(panels, region, chords)

  spec (layout, blocks) = (mirrored_layout(image, chords), panels.map(panel => panel.transposed()))

  claim layout.lists_blocks(blocks)

  prove every block: Rectangle {
    blocks.count(rectangle => rectangle == block) == Int(layout.is_block(block))
  } by {
    panel_is_block(image, region, chords, block.transposed())
  }
}

// The formula counts a region's seeds, and swapping x and y turns each seed into a seed.
proof fn seeds_are_mirrored(image: Boundary, boundary: Boundary) {
  require is_image_of(image.region, boundary.region)

  claim image.inward_count() + image.euler_number()
    <= boundary.inward_count() + boundary.euler_number()

  lists_seeds(image)
  lists_seeds(boundary)
  prove every seed in seeds_of(image.edges) { is_seed(boundary.region, seed.transposed()) } by {
    cell_is_mirrored(image.region, boundary.region, seed.y, seed.x)
  }

  pigeonhole(seeds_of(image.edges), seed => seed.transposed(), seeds_of(boundary.edges))
}

pub proof fn panels_are_as_good(
  boundary: Boundary,
  image: Boundary,
  chords: [Chord],
  panels: [Rectangle],
) {
  spec region = boundary.region

  require is_image_of(image.region, region), can_be_chosen(chords, region)
  require lists_panels(panels, region, chords)

  claim covers_exactly(panels, region)
  claim every chord in chords { is_cut_along(panels, chord) }
  claim panels.size + chords.size <= boundary.inward_count() + boundary.euler_number()

  layout = mirrored_layout(image.region, chords)
  blocks = panels.map(panel => panel.transposed())
  choice_is_mirrored(image.region, region, chords)
  panels_make_blocks(image.region, region, chords, panels)

  blocks_cover_exactly(layout, blocks)

  // Swapping x and y a second time leads back to the region and its panels.
  prove is_image_of(region, image.region) and blocks.map(block => block.transposed()) == panels
  cover_is_mirrored(region, image.region, blocks)

  prove every index, chord in chords { is_cut_along(panels, chord) } by {
    chords_are_cut(layout, blocks, layout.chords[index])
  }

  blocks_fit_formula(image, layout, blocks)
  seeds_are_mirrored(image, boundary)
}
