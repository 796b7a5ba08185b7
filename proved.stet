// The claims that compare two calls.

import ./rectangles { Area, Counts, Partition, Polygon, partition, partition_area }
import ./src/proofs/sameness {
  blocks_agree, choice_has_room, choices_agree, chord_counts_agree, corner_counts_agree,
  numberings_agree, pair_counts_agree,
}
import ./src/shapes { Region }
import ./src/terms { Layout, have_same_cells, is_answer, without_pieces }

// Any boxes or mask for the same area give the same answer.
pub proof fn area_alone_decides(a: Area, b: Area, upright: Bool) {
  require have_same_cells(:area(a), :area(b))

  claim if partition_area(a, upright) returns ours and partition_area(b, upright) returns theirs {
    ours == theirs
  }

  if partition_area(a, upright) returns ours and partition_area(b, upright) returns theirs {
    answers_agree(:area(a), :area(b), without_pieces(ours), without_pieces(theirs), upright)

    // The same rectangles make the same pieces, which have only one numbering in order.
    numberings_agree(ours.piece_of, theirs.piece_of, ours.pieces, theirs.pieces, ours.piece_of.size)
  }
}

// A sound polygon of the same area gives the same rectangles, chords and counts.
// - The holes are only proved the same if the area is one piece. That it is one is only tested.
pub proof fn polygon_agrees(polygon: Polygon, area: Area, upright: Bool) {
  require have_same_cells(:polygon(polygon), :area(area))

  claim if partition(polygon, upright) returns ours
      and partition_area(area, upright) returns theirs {
    differ_only_in_holes(ours, without_pieces(theirs))
      and ours.counts.holes - 1 == theirs.counts.holes - theirs.pieces
  }

  if partition(polygon, upright) returns ours and partition_area(area, upright) returns theirs {
    answers_agree(:polygon(polygon), :area(area), ours, without_pieces(theirs), upright)
  }
}

// Asking for upright cuts changes a polygon's rectangles, and nothing else.
pub proof fn upright_keeps_polygon_answer(polygon: Polygon) {
  claim if partition(polygon) fails ours and partition(polygon, upright: true) fails theirs {
    ours == theirs
  }

  claim if partition(polygon) returns ours and partition(polygon, upright: true) returns theirs {
    ours.chords == theirs.chords and ours.counts == theirs.counts
  }

  if partition(polygon) returns ours and partition(polygon, upright: true) returns theirs {
    chords_and_counts_agree(:polygon(polygon), :polygon(polygon), ours, theirs)
  }
}

// The same, of an area.
// - That it has as many pieces, and so as many holes, is only tested.
pub proof fn upright_keeps_area_answer(area: Area) {
  claim if partition_area(area) fails ours and partition_area(area, upright: true) fails theirs {
    ours == theirs
  }

  claim if partition_area(area) returns ours
      and partition_area(area, upright: true) returns theirs {
    ours.chords == theirs.chords
      and ours.counts == Counts { ..theirs.counts, holes: ours.counts.holes }
  }

  if partition_area(area) returns ours and partition_area(area, upright: true) returns theirs {
    chords_and_counts_agree(:area(area), :area(area), without_pieces(ours), without_pieces(theirs))
  }
}

pub spec fn differ_only_in_holes(a: Partition, b: Partition) -> Bool {
  a == Partition { ..b, counts: Counts { ..b.counts, holes: a.counts.holes } }
}

proof fn chords_and_counts_agree(a: Region, b: Region, ours: Partition, theirs: Partition) {
  require have_same_cells(a, b)
  require is_answer(ours, a, false) or is_answer(ours, a, true)
  require is_answer(theirs, b, false) or is_answer(theirs, b, true)

  spec (first, second) = (ours.counts, theirs.counts)

  claim ours.chords == theirs.chords and first == Counts { ..second, holes: first.holes }

  choice_has_room(a, ours.chords, first.inward_corners)
  choices_agree(a, b, ours.chords, theirs.chords)
  corner_counts_agree(a, b, first.inward_corners, second.inward_corners)
  chord_counts_agree(a, b, true, first.horizontal_chords, second.horizontal_chords)
  chord_counts_agree(a, b, false, first.vertical_chords, second.vertical_chords)
  pair_counts_agree(a, b, first.matched_pairs, second.matched_pairs)
}

proof fn answers_agree(a: Region, b: Region, ours: Partition, theirs: Partition, upright: Bool) {
  require have_same_cells(a, b), is_answer(ours, a, upright), is_answer(theirs, b, upright)

  claim differ_only_in_holes(ours, theirs)

  chords_and_counts_agree(a, b, ours, theirs)
  blocks_agree(
    Layout { region: a, chords: ours.chords, upright },
    Layout { region: b, chords: theirs.chords, upright },
    ours.rectangles,
    theirs.rectangles,
  )
}
