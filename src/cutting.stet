// Cuts a region into the fewest rectangles, given its boundary.

import ../rectangles { Counts, Partition }
import ./boundary { Boundary }
import ./choice
import ./chords
import ./matching
import ./proofs/counting { blocks_fit_formula, chords_are_cut }
import ./proofs/minimum { formula_is_lower_bound }
import ./proofs/pairs { partners_are_most }
import ./proofs/regions { is_image_of }
import ./proofs/spans { blocks_cover_exactly }
import ./proofs/upright { upright_is_as_good }
import ./slicing
import ./terms { Layout, counts_add_up, is_answer, is_cut_along }

// `image` is the boundary with x and y swapped. A boundary only tells the pieces less the holes, so
// the count of holes is left at 0 for the caller to fill in.
pub fn cut_up(boundary: Boundary, image: Boundary, upright: Bool) -> Partition {
  proved require is_image_of(image.region, boundary.region)

  spec region = boundary.region

  claim never panics
  claim terminates
  claim is_answer(result, region, upright)
  claim result.counts.holes == 0 and counts_add_up(result, boundary.euler_number())

  horizontals = chords.find_horizontal(boundary)
  verticals = chords.find_vertical(image, proof_only(region))
  proof chords.chords_are_parallel(horizontals, verticals, region)
  selection = matching.select(horizontals, verticals)
  proof partners_are_most(region, horizontals, verticals, selection)
  chosen = selection.chosen.sorted_by(chord => (chord.from.y, chord.from.x))
  if not choice.are_apart(chosen) { panic("two chosen chords meet") }
  if chosen.size != choice.upper_bound(horizontals, verticals, selection.partners) {
    panic("the chosen chords aren't a largest set")
  }

  // Upright cuts keep the same chords. Any horizontal ones are needed for the fewest rectangles.
  rectangles = if upright {
    slicing.slice_upright(image, chosen, proof_only(region))
  } else {
    slicing.slice(boundary, chosen)
  }

  spec layout = Layout { region, chords: chosen, upright }
  proof if upright {
    upright_is_as_good(boundary, image, layout, rectangles)
  } else {
    blocks_cover_exactly(layout, rectangles)
    blocks_fit_formula(boundary, layout, rectangles)
    prove every chord in chosen { is_cut_along(rectangles, chord) } by {
      chords_are_cut(layout, rectangles, chord)
    }
  }

  corners = boundary.inward_corners()
  proof formula_is_lower_bound(boundary, corners.map(corner => corner.point), chosen.size)

  counts = Counts {
    inward_corners: corners.size,
    holes: 0,
    horizontal_chords: horizontals.size,
    vertical_chords: verticals.size,
    matched_pairs: selection.partners.count(partner => partner is not none),
    chosen_chords: chosen.size,
  }

  Partition { rectangles, chords: chosen, counts }
}
