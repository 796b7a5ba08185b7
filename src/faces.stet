// Finds the heights at which the ends of spans appear and disappear.

import ./boundary { Boundary }
import ./proofs/spans { can_be_sliced }
import ./shapes { Chord }
import ./terms { Layout, can_be_chosen }
import ./tracing { Edge, count_edges_beside, is_beside }

// Where a wall crosses the sweep. At a chord, one span of the inside ends and then the next starts.
pub data Face { x: Int, starts_span: Bool }

pub Face is Ordered

// A face appears or disappears at each end of its wall.
pub data WallEnd { y: Int, face: Face }

pub spec fn has_face(layout: Layout, face: Face, y: Int) -> Bool {
  if face.starts_span { layout.starts_span(face.x, y) } else { layout.ends_span(face.x, y) }
}

pub spec fn is_change(layout: Layout, face: Face, y: Int) -> Bool {
  has_face(layout, face, y) != has_face(layout, face, y - 1)
}

// The ends are in order of y. Two that are the same cancel, and each other one is a change.
pub spec fn list_changes(ends: [WallEnd], layout: Layout) -> Bool {
  (every j in 0..ends.size {
    every i in 0..j { ends[i].y <= ends[j].y }
  })
    and every end: WallEnd {
      (ends.count(each => each == end) % 2 == 1) == is_change(layout, end.face, end.y)
    }
}

// Returns both ends of each edge, and of each side of each vertical chord.
pub fn wall_ends(boundary: Boundary, chords: [Chord]) -> List<WallEnd> {
  proved require can_be_chosen(chords, boundary.region)

  claim never panics
  claim list_changes(result, Layout { region: boundary.region, chords })

  spec layout = Layout { region: boundary.region, chords }
  var ends = List<WallEnd>()
  for done, edge in boundary.edges {
    invariant every end: WallEnd {
      ends.count(each => each == end) % 2
        == (
          edges_with(boundary.edges[..done], end.face, end.y)
            + edges_with(boundary.edges[..done], end.face, end.y - 1)
        ) % 2
    }

    add_ends(
      edit ends,
      Face { x: edge.wall.x, starts_span: edge.wall.inside is :right },
      edge.wall.min_y,
      edge.wall.max_y,
    )
  }

  for done, chord in chords {
    invariant every end: WallEnd {
      ends.count(each => each == end) % 2
        == (
          edges_with(boundary.edges, end.face, end.y)
            + edges_with(boundary.edges, end.face, end.y - 1)
            + chords_with(layout, chords[..done], end.face, end.y)
            + chords_with(layout, chords[..done], end.face, end.y - 1)
        ) % 2
    }

    if chord.from.y == chord.to.y { continue }
    add_ends(edit ends, Face { x: chord.from.x, starts_span: false }, chord.from.y, chord.to.y)
    add_ends(edit ends, Face { x: chord.from.x, starts_span: true }, chord.from.y, chord.to.y)
  }

  prove every end: WallEnd {
    (ends.count(each => each == end) % 2 == 1) == is_change(layout, end.face, end.y)
  } by {
    one_wall_has_face(boundary, layout, end.face, end.y)
    one_wall_has_face(boundary, layout, end.face, end.y - 1)
  }

  ends.sort_by_int(end => end.y)
  ends
}

fn add_ends(edit ends: List<WallEnd>, face: Face, min_y: Int, max_y: Int) {
  ends.push(WallEnd { y: min_y, face })
  ends.push(WallEnd { y: max_y, face })
}

spec fn edges_with(edges: [Edge], face: Face, y: Int) -> Int {
  edges.count(
    edge => is_beside(edge.wall, face.x, y) and (edge.wall.inside is :right) == face.starts_span
  )
}

spec fn chords_with(layout: Layout, chords: [Chord], face: Face, y: Int) -> Int {
  chords.count(chord => layout.is_cut_by(chord, face.x, y))
}

proof fn one_wall_has_face(boundary: Boundary, layout: Layout, face: Face, y: Int) {
  require layout.region == boundary.region, can_be_sliced(layout), y <= Int.max_value()

  claim edges_with(boundary.edges, face, y) + chords_with(layout, layout.chords, face, y)
    == Int(has_face(layout, face, y))

  x = face.x
  count_edges_beside(boundary.edges, boundary.region, x, y)
  prove every edge in boundary.edges {
    if is_beside(edge.wall, x, y) { (edge.wall.inside is :right) == layout.has(x, y) }
  }

  prove edges_with(boundary.edges, face, y)
    == Int(layout.has(x, y) != layout.has(x - 1, y) and layout.has(x, y) == face.starts_span)
  prove every j in 0..layout.chords.size {
    every i in 0..j {
      not (layout.is_cut_by(layout.chords[i], x, y) and layout.is_cut_by(layout.chords[j], x, y))
    }
  }
}

pub spec fn are_left_to_right(faces: [Face]) -> Bool {
  every j in 0..faces.size {
    every i in 0..j { faces[i] < faces[j] }
  }
}

// Returns the faces that occur an odd number of times, from left to right.
pub fn unpaired(take faces: List<Face>) -> List<Face> {
  claim never panics
  claim are_left_to_right(result) and result.size <= old faces.size
  claim every face: Face {
    result.has(face) == ((old faces).count(each => each == face) % 2 == 1)
  }

  faces.sort()

  var kept = List<Face>()
  for done, face in faces {
    invariant are_left_to_right(kept) and kept.size <= done
    invariant every each in kept { done > 0 and each <= faces[done - 1] }
    invariant every other: Face {
      kept.has(other) == (faces[..done].count(each => each == other) % 2 == 1)
    }

    if kept.last() == face { _ = kept.pop() } else { kept.push(face) }
  }

  kept
}
