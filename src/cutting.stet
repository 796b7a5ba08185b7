// Cuts a region into the fewest rectangles, given its boundary.

import ./boundary { Boundary }
import ./choice
import ./chords
import ./matching
import ./proofs/counting { blocks_fit_formula, chords_are_cut }
import ./proofs/minimum { formula_is_lower_bound }
import ./proofs/pairs { partners_are_most }
import ./proofs/regions { is_image_of }
import ./proofs/spans { blocks_cover_exactly }
import ./proofs/upright { upright_is_as_good }
import ./shapes { Chord, Rectangle }
import ./slicing
import ./terms {
  Layout, allows_at_most, can_be_chosen, covers_exactly, has_chords, has_inward_corners,
  is_ascending, is_cut_along, is_most_pairs, needs_at_least, prefers_vertical,
}

// All of an answer but its holes and its pieces.
pub data Cutting {
  rectangles: List<Rectangle>,
  chords: List<Chord>,
  inward_corners: Size,
  horizontal_chords: Size,
  vertical_chords: Size,
  matched_pairs: Size,
}

// `image` is the boundary with x and y swapped. `partition` says in words what these claims do.
pub fn cut_up(boundary: Boundary, image: Boundary, upright: Bool) -> Cutting {
  proved require is_image_of(image.region, boundary.region)

  spec region = boundary.region

  claim never panics
  claim terminates
  claim covers_exactly(result.rectangles, region)
  claim needs_at_least(region, result.rectangles.size)
  claim can_be_chosen(result.chords, region)
  claim allows_at_most(region, result.chords.size)
  claim prefers_vertical(result.chords, region)
  claim every chord in result.chords { is_cut_along(result.rectangles, chord) }
  claim Layout { region, chords: result.chords, upright }.lists_blocks(result.rectangles)
  claim is_ascending(result.rectangles.map(rectangle => (rectangle.min_y, rectangle.min_x)))
  claim is_ascending(result.chords.map(chord => (chord.from.y, chord.from.x)))
  claim has_inward_corners(region, result.inward_corners)
  claim has_chords(region, true, result.horizontal_chords)
  claim has_chords(region, false, result.vertical_chords)
  claim is_most_pairs(region, result.matched_pairs)
  claim result.chords.size
    == result.horizontal_chords + result.vertical_chords - result.matched_pairs
  claim result.rectangles.size
    == result.inward_corners - result.chords.size + boundary.euler_number()

  horizontals = chords.find_horizontal(boundary)
  verticals = chords.find_vertical(image, proof_only(region))
  proof chords.chords_are_parallel(horizontals, verticals, region)
  selection = matching.select(horizontals, verticals)
  proof partners_are_most(region, horizontals, verticals, selection)
  chosen = selection.chosen.sorted_by(chord => (chord.from.y, chord.from.x))
  if not choice.are_apart(chosen) { panic("two chosen chords meet") }
  if chosen.size != choice.upper_bound(horizontals, verticals, selection.partners) {
    panic("the chosen chords aren't a largest set")
  }

  // Upright cuts keep the same chords. Any horizontal ones are needed for the fewest rectangles.
  rectangles = if upright {
    slicing.slice_upright(image, chosen, proof_only(region))
  } else {
    slicing.slice(boundary, chosen)
  }

  spec layout = Layout { region, chords: chosen, upright }
  proof if upright {
    upright_is_as_good(boundary, image, layout, rectangles)
  } else {
    blocks_cover_exactly(layout, rectangles)
    blocks_fit_formula(boundary, layout, rectangles)
    prove every chord in chosen { is_cut_along(rectangles, chord) } by {
      chords_are_cut(layout, rectangles, chord)
    }
  }

  corners = boundary.inward_corners()
  proof formula_is_lower_bound(boundary, corners.map(corner => corner.point), chosen.size)

  Cutting {
    rectangles,
    chords: chosen,
    inward_corners: corners.size,
    horizontal_chords: horizontals.size,
    vertical_chords: verticals.size,
    matched_pairs: selection.partners.count(partner => partner is not none),
  }
}
