// The proof that the claims about an answer leave no freedom, so the cells alone decide it.

import ../choice { apart_never_meet }
import ./regions { nothing_is_off_grid }
import ../shapes { Chord, Point, Rectangle, Region }
import ../terms {
  Layout, are_numbered_in_order, can_be_chosen, has_chords, has_inward_corners, have_same_cells,
  is_best_choice, is_chord_of, is_filled, is_inward_corner, is_most_pairs, lists_blocks_in_order,
  lists_chords, lists_inward_corners, meet,
}

proof fn cell_is_same(a: Region, b: Region, x: Int, y: Int) {
  require have_same_cells(a, b), x <= Int.max_value(), y <= Int.max_value()

  claim is_filled(a, x, y) == is_filled(b, x, y)

  nothing_is_off_grid(a, x, y)
  nothing_is_off_grid(b, x, y)
}

proof fn corner_is_same(a: Region, b: Region, point: Point) {
  require have_same_cells(a, b)

  claim is_inward_corner(a, point) == is_inward_corner(b, point)

  cell_is_same(a, b, point.x, point.y)
}

proof fn chord_is_same(a: Region, b: Region, chord: Chord) {
  require have_same_cells(a, b)

  claim is_chord_of(a, chord) == is_chord_of(b, chord)

  Chord { from, to } = chord
  prove every x in from.x - 1..to.x + 1 {
    every y in from.y - 1..to.y + 1 { is_filled(a, x, y) == is_filled(b, x, y) }
  }
}

pub proof fn corner_counts_agree(a: Region, b: Region, first: Int, second: Int) {
  require have_same_cells(a, b), has_inward_corners(a, first), has_inward_corners(b, second)

  claim first == second

  prove every point: Point { is_inward_corner(a, point) == is_inward_corner(b, point) } by {
    corner_is_same(a, b, point)
  }

  prove every ours: List<Point> {
    every theirs: List<Point> {
      if lists_inward_corners(ours, a) and lists_inward_corners(theirs, b) {
        ours.size == theirs.size
      }
    }
  } by {
    pigeonhole(ours, point => point, theirs)
    pigeonhole(theirs, point => point, ours)
  }
}

pub proof fn chord_counts_agree(
  a: Region,
  b: Region,
  are_horizontal: Bool,
  first: Int,
  second: Int,
) {
  require have_same_cells(a, b),
    has_chords(a, are_horizontal, first),
    has_chords(b, are_horizontal, second)

  claim first == second

  prove every chord: Chord { is_chord_of(a, chord) == is_chord_of(b, chord) } by {
    chord_is_same(a, b, chord)
  }

  prove every ours: List<Chord> {
    every theirs: List<Chord> {
      if lists_chords(ours, a, are_horizontal) and lists_chords(theirs, b, are_horizontal) {
        ours.size == theirs.size
      }
    }
  } by {
    pigeonhole(ours, chord => chord, theirs)
    pigeonhole(theirs, chord => chord, ours)
  }
}

pub proof fn pair_counts_agree(a: Region, b: Region, first: Int, second: Int) {
  require have_same_cells(a, b), is_most_pairs(a, first), is_most_pairs(b, second)

  claim first == second

  prove every chord: Chord { is_chord_of(a, chord) == is_chord_of(b, chord) } by {
    chord_is_same(a, b, chord)
  }
}

// A list could hold one more chord, since each has two inward corners of its own.
pub proof fn choice_has_room(region: Region, chords: [Chord], corner_count: Int) {
  require can_be_chosen(chords, region), has_inward_corners(region, corner_count)

  claim chords.size < Size.max_items()

  prove every corners: List<Point> {
    if lists_inward_corners(corners, region) and chords.size > 0 { chords.size < corners.size }
  } by {
    pigeonhole(chords.map(chord => chord.from) + [chords[0].to], point => point, corners)
  }
}

// Each choice has the other's vertical chords. So a horizontal chord of one meets none of the
// other's, which would be no largest set without it.
proof fn is_chosen_by_both(a: Region, b: Region, ours: [Chord], theirs: [Chord], chord: Chord) {
  require have_same_cells(a, b), is_best_choice(ours, a), is_best_choice(theirs, b), ours.has(chord)
  require max(ours.size, theirs.size) < Size.max_items()

  claim theirs.has(chord)

  prove every each: Chord { is_chord_of(a, each) == is_chord_of(b, each) } by {
    chord_is_same(a, b, each)
  }

  if not theirs.has(chord) {
    apart_never_meet(ours)
    prove every other in theirs { not meet(chord, other) }

    prove can_be_chosen(theirs + [chord], b)
  }
}

pub proof fn choices_agree(a: Region, b: Region, ours: [Chord], theirs: [Chord]) {
  require have_same_cells(a, b), is_best_choice(ours, a), is_best_choice(theirs, b)
  require max(ours.size, theirs.size) < Size.max_items()

  claim ours == theirs

  prove every chord in ours { theirs.has(chord) } by {
    is_chosen_by_both(a, b, ours, theirs, chord)
  }

  prove every chord in theirs { ours.has(chord) } by {
    is_chosen_by_both(b, a, theirs, ours, chord)
  }

  same_members_sorted(ours, theirs, (c, d) => (c.from.y, c.from.x) < (d.from.y, d.from.x))
}

proof fn block_is_same(a: Layout, b: Layout, block: Rectangle) {
  require have_same_cells(a.region, b.region), a.chords == b.chords, a.upright == b.upright

  claim a.is_block(block) == b.is_block(block)

  (start, end, from, to) = a.extent_of(block)
  prove every line in from - 1..to + 1 {
    a.is_span(start, end, line) == b.is_span(start, end, line)
  } by {
    prove every at in start - 1..end + 1 {
      a.has(at, line) == b.has(at, line) and a.is_cut(at, line) == b.is_cut(at, line)
    } by {
      // The lines may be rows or columns.
      cell_is_same(a.region, b.region, at, line)
      cell_is_same(a.region, b.region, line, at)
    }
  }
}

spec fn starts_before(a: Rectangle, b: Rectangle) -> Bool {
  (a.min_y, a.min_x) < (b.min_y, b.min_x)
}

proof fn blocks_never_tie(blocks: [Rectangle], layout: Layout) {
  require lists_blocks_in_order(blocks, layout)

  claim every j in 0..blocks.size {
    every i in 0..j { starts_before(blocks[i], blocks[j]) }
  }
}

pub proof fn blocks_agree(a: Layout, b: Layout, ours: [Rectangle], theirs: [Rectangle]) {
  require have_same_cells(a.region, b.region), a.chords == b.chords, a.upright == b.upright
  require lists_blocks_in_order(ours, a), lists_blocks_in_order(theirs, b)

  claim ours == theirs

  prove every block: Rectangle { ours.has(block) == theirs.has(block) } by {
    block_is_same(a, b, block)
  }

  blocks_never_tie(ours, a)
  same_members_sorted(ours, theirs, (c, d) => starts_before(c, d))
}

// Two numberings of the same groups, each in order, have the same first `length` numbers.
pub proof fn numberings_agree(
  ours: [Size],
  theirs: [Size],
  first: Size,
  second: Size,
  length: Int,
) {
  require are_numbered_in_order(ours, first), are_numbered_in_order(theirs, second)
  require 0 <= length <= ours.size, ours.size == theirs.size
  require every i in 0..ours.size {
    every j in 0..ours.size { (ours[i] == ours[j]) == (theirs[i] == theirs[j]) }
  }

  decreases length

  claim ours[..length] == theirs[..length]
  claim if length == ours.size { first == second }

  if length > 0 {
    last = length - 1
    numberings_agree(ours, theirs, first, second, last)
  }
}
