// Cuts a polygon into rectangles.
//
// The chosen vertical chords become walls. A sweep then goes upward, and lets each rectangle grow
// until its walls change. That's the same as cutting horizontally from every other inward corner to
// the nearest wall, and those cuts include the chosen horizontal chords, since nothing is in their
// way.

import sorted { SortedMap }
import ./boundary { Boundary }
import ./shapes { Chord, Rectangle }
import ./terms { is_ascending }
import ./walls { Wall }

// Where a wall crosses the sweep. At a chord, one span of the inside ends and then the next starts.
type Face { x: Int, starts_span: Bool }

Face is Ordered

// A face appears or disappears at each end of its wall.
type WallEnd { y: Int, face: Face }

// A rectangle whose top the sweep hasn't reached.
type Span { start: Face, end: Face, min_y: Int }

// Returns the rectangles in order of min_y, and then of min_x. No two of the chords may meet.
pub fn slice(boundary: Boundary, chords: [Chord]) -> List<Rectangle> {
  claim is_ascending(result.map(piece => (piece.min_y, piece.min_x)))

  var spans = SortedMap<Face, Span>.new(), rectangles = List<Rectangle>()
  ends = wall_ends(boundary.walls() + chords.flat_map(chord => walls_along(chord)))
  for row in ends.chunks_by(end => end.y) {
    y = row[0].y
    changes = unpaired(row.map(end => end.face))

    var faces = copy changes
    for face in changes {
      span = span_at(spans, face) else continue
      _ = spans.remove(span.start)
      faces.extend([span.start, span.end])
      rectangles.push(Rectangle {
        min_x: span.start.x,
        min_y: span.min_y,
        max_x: span.end.x,
        max_y: y,
      })
    }

    for pair in unpaired(faces).chunks(2) {
      _ = spans.put(pair[0], Span { start: pair[0], end: pair[1], min_y: y })
    }
  }

  rectangles.sort_by(rectangle => (rectangle.min_y, rectangle.min_x))
  rectangles
}

fn walls_along(chord: Chord) -> List<Wall> {
  if chord.from.y == chord.to.y { return [] }
  wall = Wall { x: chord.from.x, min_y: chord.from.y, max_y: chord.to.y, inside: :left }
  [wall, Wall { ..wall, inside: :right }]
}

// Returns both ends of each wall, lowest first.
fn wall_ends(walls: [Wall]) -> List<WallEnd> {
  var ends = List<WallEnd>()
  for wall in walls {
    face = Face { x: wall.x, starts_span: wall.inside is :right }
    ends.extend([WallEnd { y: wall.min_y, face }, WallEnd { y: wall.max_y, face }])
  }

  ends.sort_by_int(end => end.y)
  ends
}

// Returns the faces that occur an odd number of times, from left to right.
fn unpaired(take faces: List<Face>) -> List<Face> {
  faces.sort()

  var kept = List<Face>()
  for face in faces {
    if kept.last() == face { _ = kept.pop() } else { kept.push(face) }
  }

  kept
}

// Returns the span that has this face at one of its ends, or between them.
fn span_at(spans: SortedMap<Face, Span>, face: Face) -> Span? {
  nearest = (try spans.iter().at_most(face).descending().first()).value
  if face <= nearest.end { nearest } else { none }
}
