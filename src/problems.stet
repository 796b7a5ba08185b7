// The reasons for which a polygon is refused. Every index counts from 0.

pub type RingId = outline | hole(Size)

// The edge from a ring's point `index` to the next. The last edge leads back to the first point.
pub data EdgeId { ring: RingId, index: Size }

pub type Problem = slanted_edge(EdgeId)

RingId is Shown {
  fn text(self) -> LogLine {
    match self {
      :outline => "the outline"
      :hole(index) => "hole {index}"
    }
  }
}

EdgeId is Shown {
  fn text(self) -> LogLine { "edge {@index} of {@ring}" }
}

Problem is Shown {
  fn text(self) -> LogLine {
    match self {
      :slanted_edge(edge) => "{edge} is slanted"
    }
  }
}
