// What the proofs about cutting need to know of a region, however it was given.

import ./nesting
import ../shapes { Chord, Region }
import ../terms { is_chord_of, is_filled, is_sound }

// If it's a polygon, it's a sound one.
pub spec fn can_be_cut(region: Region) -> Bool {
  opaque
  region is not :polygon(polygon) or is_sound(polygon)
}

// Whether just one of the cell (x, y) and the one to its left is inside.
pub spec fn has_wall_beside(region: Region, x: Int, y: Int) -> Bool {
  is_filled(region, x, y) != is_filled(region, x - 1, y)
}

// The image has the region's cells, with x and y swapped.
pub spec fn is_image_of(image: Region, region: Region) -> Bool {
  opaque
  every x: Int {
    every y: Int { is_filled(image, y, x) == is_filled(region, x, y) }
  }
}

pub proof fn cell_is_mirrored(image: Region, region: Region, x: Int, y: Int) {
  require is_image_of(image, region), x <= Int.max_value(), y <= Int.max_value()

  claim is_filled(image, y, x) == is_filled(region, x, y)

  nothing_is_off_grid(region, x, y)
  nothing_is_off_grid(image, y, x)
}

pub proof fn chord_is_mirrored(image: Region, region: Region, chord: Chord) {
  require is_image_of(image, region)

  claim is_chord_of(image, chord.transposed()) == is_chord_of(region, chord)

  Chord { from, to } = chord
  prove every x in from.x - 1..to.x + 1 {
    every y in from.y - 1..to.y + 1 { is_filled(image, y, x) == is_filled(region, x, y) }
  } by {
    cell_is_mirrored(image, region, x, y)
  }
}

pub proof fn nothing_is_off_grid(region: Region, x: Int, y: Int) {
  claim if x < Int.min_value() or y < Int.min_value() { not is_filled(region, x, y) }

  if region is :polygon(polygon) { nesting.nothing_is_off_grid(polygon, x, y) }
}

pub proof fn nothing_is_at_top(region: Region, x: Int) {
  claim not is_filled(region, x, Int.max_value())

  if region is :polygon(polygon) { nesting.nothing_is_at_top(polygon, x) }
}

pub proof fn nothing_is_at_right(region: Region, y: Int) {
  require can_be_cut(region)

  claim not is_filled(region, Int.max_value(), y)

  if region is :polygon(polygon) { nesting.nothing_is_at_right(polygon, y) }
}
