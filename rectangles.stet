// Cuts a right-angled polygon with holes, or an area of boxes or cells, into the fewest possible
// rectangles.
//
//     room = Polygon.of([(0, 0), (4, 0), (4, 2), (2, 2), (2, 4), (0, 4)])
//     for rectangle in partition(room).rectangles { … }

pub module

import ./src/areas
import ./src/boundary { Boundary }
import ./src/cover
import ./src/cutting { cut_up }
import ./src/pieces { Pieces, exact_cover_is_disjoint }
import ./src/problems
import ./src/proofs/nesting { holes_are_left_out }
import ./src/proofs/plain { best_is_itself, plain_is_sound }
import ./src/shapes { Region }
import ./src/terms {
  are_joined, are_numbered_in_order, counts_add_up, covers, covers_exactly, has_corners_and_chords,
  has_first_problem, has_problem, is_answer, is_first_problem, is_in_outline_only, is_plain,
  is_slanted, is_sound, without_pieces,
}

pub type Bounds = shapes.Bounds

pub type Floor = shapes.Floor

pub type Point = shapes.Point
pub type Polygon = shapes.Polygon
pub type Area = shapes.Area
pub type Rectangle = shapes.Rectangle
pub type Chord = shapes.Chord

pub type Problem = problems.Problem
pub type RingId = problems.RingId
pub type EdgeId = problems.EdgeId
pub type AreaProblem = problems.AreaProblem

// The answers' types are declared here, since a caller can't give a trait to an alias.

pub data Partition {
  // These are in order of min_y, and then of min_x.
  rectangles: List<Rectangle>,
  // The chosen chords, in order of from.y, and then of from.x.
  chords: List<Chord>,
  counts: Counts,
}

// The first three fields are as in a Partition, and their order runs across the whole area.
pub data AreaPartition {
  rectangles: List<Rectangle>,
  chords: List<Chord>,
  counts: Counts,
  // Filled parts are one piece if they're joined along edges. A shared corner doesn't join them.
  pieces: Size,
  // The piece that each rectangle is in. They're numbered in the order of their first rectangles.
  piece_of: List<Size>,
}

// The counts that explain a partition's size. A polygon is one piece.
//
//     rectangles    = inward_corners - chosen_chords - holes + pieces
//     chosen_chords = horizontal_chords + vertical_chords - matched_pairs
pub data Counts {
  // The corners at which the inside spans 270 degrees. Each needs a cut.
  inward_corners: Size,
  holes: Size,
  // These two count all the chords, whether or not they were chosen.
  horizontal_chords: Size,
  vertical_chords: Size,
  // The most pairs of meeting chords that can be made with no chord in two. Each pair loses one.
  matched_pairs: Size,
  chosen_chords: Size,
}

// Returns the fewest rectangles that cover the polygon exactly, with no overlap. As a second line
// of defense it also checks its own answer, though it's proved that those checks always pass.
//
// Each inward corner that has no chosen chord is cut horizontally, or vertically if `upright`.
pub fn partition(polygon: Polygon, upright: Bool = false) -> Partition fails Problem {
  spec region = Region.polygon(polygon)

  // Every call comes to an end, with an answer or a Problem.
  claim never panics
  claim terminates

  // The rectangles are the fewest that cover it exactly, and the chords, the cuts and the counts
  // are right. A polygon is one piece.
  claim if succeeds { is_answer(result, region, upright) }
  claim if succeeds { counts_add_up(result, pieces: 1) }
  claim if succeeds { result.counts.holes == polygon.holes.size }

  // So no rectangle reaches outside the outline or into a hole, and nothing else is left bare.
  claim every cell: Point {
    if succeeds {
      result.rectangles.any(rectangle => covers(rectangle, cell))
        == is_in_outline_only(polygon, cell.x, cell.y)
    }
  } by {
    if succeeds { holes_are_left_out(polygon, cell.x, cell.y) }
  }

  // A plain rectangle comes back as itself, and so does any polygon that has a rectangle's shape.
  claim every rectangle: Rectangle {
    if is_plain(polygon, rectangle) { succeeds and result.rectangles == [rectangle] }
  } by {
    plain_is_sound(polygon, rectangle)
    if succeeds { best_is_itself(region, rectangle, result.rectangles) }
  }

  claim every rectangle: Rectangle {
    if succeeds and covers_exactly([rectangle], region) { result.rectangles == [rectangle] }
  } by {
    if succeeds { best_is_itself(region, rectangle, result.rectangles) }
  }

  // A polygon with a slanted edge is refused for that reason, and the edge that's named is slanted.
  claim every edge: EdgeId {
    if is_slanted(polygon, edge) { fails :slanted_edge(_) }
  }

  claim if fails :slanted_edge(named) { is_slanted(polygon, named) }

  // A sound polygon is never refused, and any other is. The reason that's given is true, and is the
  // first in NOTES.md's order.
  claim succeeds == is_sound(polygon)
  claim if fails problem { is_first_problem(problem, polygon) }

  boundary = Boundary.of(polygon)
  var cut = cut_up(boundary, Boundary.image_of(polygon), upright)
  if not cover.is_exact(cut.rectangles, polygon) {
    panic("the rectangles don't cover the polygon exactly")
  }

  cut.counts.holes = polygon.holes.size
  if not cut.counts.add_up_to(cut.rectangles.size) {
    panic("the counts don't explain the rectangles")
  }

  cut
}

// Returns the fewest rectangles that cover the area exactly, with no overlap. It may have separate
// pieces, islands inside holes, and parts that meet at a corner. `upright` is as for `partition`.
pub fn partition_area(area: Area, upright: Bool = false) -> AreaPartition fails AreaProblem {
  spec region = Region.area(area)

  claim terminates

  // An area is refused just if a box or a cut-out is reversed or a row is uneven. The first is
  // named.
  claim every problem: AreaProblem {
    if has_problem(area, problem) { fails }
  }

  claim if fails problem { has_first_problem(area, problem) }

  // The answer is right just as a polygon's is, apart from `holes`.
  // - That's worked out so that the counts add up. It's only tested that it's the area's own.
  claim if succeeds { is_answer(without_pieces(result), region, upright) }
  claim if succeeds { counts_add_up(without_pieces(result), result.pieces) }

  // Two rectangles are in one piece just if shared edges lead from one to the other.
  claim if succeeds {
    result.piece_of.size == result.rectangles.size and every i, a in result.piece_of {
      every j, b in result.piece_of { (a == b) == are_joined(result.rectangles, i, j) }
    }
  }

  claim if succeeds { are_numbered_in_order(result.piece_of, result.pieces) }

  floor = areas.floor_of(area)
  cut = cut_up(
    Boundary.of_floor(floor, proof_only(region)),
    Boundary.image_of_floor(floor, proof_only(region)),
    upright,
  )
  proof exact_cover_is_disjoint(cut.rectangles, region)
  grouped = Pieces.of(cut.rectangles)

  // By Euler's formula, each cut either makes one more rectangle or opens up a hole.
  cuts = cut.counts.inward_corners - cut.chords.size
  counts = Counts { ..cut.counts, holes: cuts - (cut.rectangles.size - grouped.count) }
  AreaPartition {
    rectangles: cut.rectangles,
    chords: cut.chords,
    counts,
    pieces: grouped.count,
    piece_of: grouped.of_rectangle,
  }
}

fn Counts.add_up_to(self, rectangle_count: Size) -> Bool {
  @chosen_chords + @matched_pairs == @horizontal_chords + @vertical_chords
    and rectangle_count + @chosen_chords + @holes == @inward_corners + 1
}

// Callers can use these three in their own claims.

pub spec fn Partition.is_explained(self) -> Bool { counts_add_up(self, pieces: 1) }

pub spec fn AreaPartition.is_explained(self) -> Bool {
  counts_add_up(without_pieces(self), @pieces)
}

pub spec fn Counts.describe(self, polygon: Polygon) -> Bool {
  @holes == polygon.holes.size and has_corners_and_chords(:polygon(polygon), self)
}
