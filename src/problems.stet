// The reasons for which a polygon or an area is refused. Every index counts from 0.

pub type RingId = outline | hole(Size)

// The edge from a ring's point `index` to the next. The last edge leads back to the first point.
pub data EdgeId { ring: RingId, index: Size }

pub type Problem =
  // The edge is neither horizontal nor vertical.
  | slanted_edge(EdgeId)
  // The ring has fewer than four edges, not counting those between repeats of a point.
  | too_few_edges(RingId)
  // The edges cross or touch, other than where one leads into the next.
  | edges_touch(EdgeId, EdgeId)
  // The hole isn't inside the outline.
  | hole_outside(Size)
  // The first hole is inside the second.
  | hole_in_hole(Size, Size)

// This isn't part of Problem, since a new case there would break each caller's `match`.
pub type AreaProblem =
  // The box's least x or y exceeds its greatest.
  | reversed_box(Size)
  // The same, of a cut-out.
  | reversed_cut_out(Size)
  // The row's length differs from row 0's.
  | uneven_row(Size)

RingId is Shown {
  fn text(self) -> LogLine {
    match self {
      :outline => "the outline"
      :hole(index) => "hole {index}"
    }
  }
}

EdgeId is Shown {
  fn text(self) -> LogLine { "edge {@index} of {@ring}" }
}

Problem is Shown {
  fn text(self) -> LogLine {
    match self {
      :slanted_edge(edge) => "{edge} is slanted"
      :too_few_edges(ring) => "{ring} has fewer than four edges"
      :edges_touch(first, second) => "{first} touches {second}"
      :hole_outside(hole) => "hole {hole} isn't inside the outline"
      :hole_in_hole(inner, outer) => "hole {inner} is inside hole {outer}"
    }
  }
}

AreaProblem is Shown {
  fn text(self) -> LogLine {
    match self {
      :reversed_box(index) => "box {index} has a least x or y that exceeds its greatest"
      :reversed_cut_out(index) => "cut-out {index} has a least x or y that exceeds its greatest"
      :uneven_row(index) => "row {index} isn't the same length as row 0"
    }
  }
}
