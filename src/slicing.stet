// Cuts a region into rectangles.
//
// The chosen vertical chords become walls. A sweep then goes upward, and lets each rectangle grow
// until its walls change. That's the same as cutting horizontally from every other inward corner to
// the nearest wall, and those cuts include the chosen horizontal chords, since nothing is in their
// way.

import sorted { SortedMap }
import ./boundary { Boundary }
import ./faces {
  Face, WallEnd, are_left_to_right, has_face, is_change, list_changes, unpaired, wall_ends,
}
import ./maps { last_at_most, put_entry }
import ./proofs/regions { is_image_of }
import ./proofs/spans { can_be_sliced, cell_is_in_span, span_end, span_start, spans_are_apart }
import ./proofs/upright { blocks_are_mirrored, choice_is_mirrored, mirrored_layout }
import ./shapes { Chord, Rectangle, Region }
import ./terms { Layout, can_be_chosen, lists_blocks_in_order }

part proofs/slicing

// A rectangle whose top the sweep hasn't reached.
type Span { start: Face, end: Face, min_y: Int }
  where start.starts_span and not end.starts_span and start.x < end.x

type Spans = SortedMap<Face, Span>

// Returns the rectangles in order of min_y, and then of min_x.
pub fn slice(boundary: Boundary, chords: [Chord]) -> List<Rectangle> {
  proved require can_be_chosen(chords, boundary.region)

  claim never panics
  claim terminates
  claim lists_blocks_in_order(result, Layout { region: boundary.region, chords })

  spec layout = Layout { region: boundary.region, chords }
  ends = wall_ends(boundary, chords)
  var spans = Spans.new(), rectangles = List<Rectangle>(), start = 0
  spec var level = Int.min_value()
  proof sweep_starts(spans, layout)
  while start < ends.size {
    invariant 0 <= start <= ends.size and 2 * spans.size <= start

    // The map has the spans just below `level`, and the rectangles are the blocks that end lower.
    invariant Int.min_value() <= level <= Int.max_value() + 1
      and is_swept(spans, rectangles, layout, level)

    // The ends that are done are those below `level`.
    invariant every at, end in ends { (at < start) == (end.y < level) }
    decreases ends.size - start

    y = ends[start].y
    row = row_from(ends, start)
    proof sweep_skips(spans, rectangles, ends, layout, level, y)
    changes = unpaired(row)

    faces = close_spans(edit spans, edit rectangles, changes, y, proof_only(layout))
    open_spans(edit spans, unpaired(faces), y, proof_only(layout))
    start += row.size
    spec level = y + 1
  }

  proof sweep_skips(spans, rectangles, ends, layout, level, Int.max_value() + 1)
  rectangles.sort_by(rectangle => (rectangle.min_y, rectangle.min_x))
  rectangles
}

// The same with vertical cuts, which are the horizontal ones of `image`. That's the boundary with x
// and y swapped.
pub fn slice_upright(
  image: Boundary,
  chords: [Chord],
  region: ProofOnly<Region>,
) -> List<Rectangle> {
  proved require is_image_of(image.region, region) and can_be_chosen(chords, region)

  spec layout = Layout { region, chords, upright: true }

  claim never panics
  claim terminates
  claim lists_blocks_in_order(result, layout)

  proof choice_is_mirrored(image.region, region, chords)
  blocks = slice(image, chords.map(chord => chord.transposed()))
  proof blocks_are_mirrored(layout, mirrored_layout(image.region, chords), blocks)
  var rectangles = blocks.map(block => block.transposed())
  rectangles.sort_by(rectangle => (rectangle.min_y, rectangle.min_x))
  rectangles
}

// Returns the faces of all the ends that are level with `ends[start]`, which is the first of them.
fn row_from(ends: [WallEnd], start: Int) -> List<Face> {
  proved require 0 <= start < ends.size and every at in 0..start { ends[at].y < ends[start].y }
  proved require every j in 0..ends.size {
    every i in 0..j { ends[i].y <= ends[j].y }
  }

  spec y = ends[start].y

  claim never panics
  claim terminates
  claim 0 < result.size <= ends.size - start
    and every at, end in ends { (at < start + result.size) == (end.y <= y) }
  claim every face: Face {
    result.count(each => each == face) == ends.count(each => each == WallEnd { y, face })
  }

  var row = List<Face>(), at = start
  while at < ends.size and ends[at].y == ends[start].y {
    invariant every face: Face {
      row.count(each => each == face) == ends[..at].count(each => each == WallEnd { y, face })
    }

    row.push(ends[at].face)
    at += 1
  }

  row
}

spec fn start_at(x: Int) -> Face { Face { x, starts_span: true } }

// Each entry is a stack that reaches up to `top`, under its own start.
spec fn are_stacks(spans: Spans, layout: Layout, top: Int) -> Bool {
  spans.is_valid() and every key: Face {
    if spans.get(key) is some(span) {
      span.start == key and layout.is_stack(key.x, span.end.x, span.min_y, top)
    }
  }
}

// The map has the spans of the row of cells below `top`.
spec fn holds_row(spans: Spans, layout: Layout, top: Int) -> Bool {
  are_stacks(spans, layout, top) and every start: Int {
    every end: Int {
      if layout.is_span(start, end, top - 1) { spans.get(start_at(start)) is not none }
    }
  }
}

spec fn lists_blocks_below(rectangles: [Rectangle], layout: Layout, y: Int) -> Bool {
  every block: Rectangle {
    rectangles.count(rectangle => rectangle == block)
      == Int(layout.is_block(block) and block.max_y < y)
  }
}

// The sweep has dealt with each change that's below `y`.
spec fn is_swept(spans: Spans, rectangles: [Rectangle], layout: Layout, y: Int) -> Bool {
  holds_row(spans, layout, y) and lists_blocks_below(rectangles, layout, y)
}

spec fn is_in_span(face: Face, start: Int, end: Int) -> Bool {
  if face.starts_span { start <= face.x < end } else { start < face.x <= end }
}

// The cell that a face is the left or the right side of.
spec fn cell_of(face: Face) -> Int {
  if face.starts_span { face.x } else { face.x - 1 }
}

// The face is an end of a span in the row `y` that wasn't in the row below.
spec fn is_new(layout: Layout, face: Face, y: Int) -> Bool {
  has_face(layout, face, y)
    and not layout.is_span(
      span_start(layout, cell_of(face), y),
      span_end(layout, cell_of(face), y),
      y - 1,
    )
}

// The map has the spans that are in both the row `y` and the row below.
spec fn holds_lasting(spans: Spans, layout: Layout, y: Int) -> Bool {
  are_stacks(spans, layout, y) and every start: Int {
    every end: Int {
      if layout.is_span(start, end, y - 1) {
        (spans.get(start_at(start)) is not none) == layout.is_span(start, end, y)
      }
    }
  }
}

// The face is an end of a span of the row `y`, which has left the map.
spec fn is_freed(spans: Spans, layout: Layout, face: Face, y: Int) -> Bool {
  has_face(layout, face, y)
    and span_start(layout, cell_of(face), y) >= Int.min_value()
    and spans.get(start_at(span_start(layout, cell_of(face), y))) is none
}

// Turns each span that has a change in it into a rectangle. Returns those spans' ends and the
// changes, of which the ones that don't pair off are the ends of the new spans.
fn close_spans(
  edit spans: Spans,
  edit rectangles: List<Rectangle>,
  changes: [Face],
  y: Int,
  layout: ProofOnly<Layout>,
) -> List<Face> {
  proved require can_be_sliced(layout)
    and is_swept(spans, rectangles, layout, y)
    and are_left_to_right(changes)
  proved require every face: Face { changes.has(face) == is_change(layout, face, y) }

  claim never panics
  claim holds_lasting(spans, layout, y) and lists_blocks_below(rectangles, layout, y + 1)
  claim every face: Face {
    (result.count(each => each == face) % 2 == 1) == is_new(layout, face, y)
  }

  claim 2 * spans.size + result.size == 2 * old spans.size + changes.size

  var faces = copy changes
  for change in changes {
    // Each span that leaves the map gives its two ends to `faces`.
    invariant are_stacks(spans, layout, y)
      and 2 * spans.size + faces.size == 2 * old spans.size + changes.size

    invariant every face: Face {
      faces.count(each => each == face)
        == Int(changes.has(face)) + Int(is_freed(spans, layout, face, y - 1))
    }

    invariant every block: Rectangle {
      rectangles.count(rectangle => rectangle == block) == Int(is_closed(spans, layout, block, y))
    }

    span = span_at(spans, change, proof_only(layout), proof_only(y)) else continue
    spec before = spans
    _ = spans.remove(span.start)
    faces.push(span.start)
    faces.push(span.end)
    rectangles.push(Rectangle {
      min_x: span.start.x,
      min_y: span.min_y,
      max_x: span.end.x,
      max_y: y,
    })

    proof one_span_closes(before, spans, layout, span, change, y)
  }

  proof closing_is_done(spans, layout, changes, y)
  faces
}

spec fn is_closed(spans: Spans, layout: Layout, block: Rectangle, y: Int) -> Bool {
  if block.max_y != y { return layout.is_block(block) and block.max_y < y }
  layout.is_stack(block.min_x, block.max_x, block.min_y, y)
    and spans.get(start_at(block.min_x)) is none
}

// Returns the span that has this face at one of its ends, or between them.
fn span_at(spans: Spans, face: Face, layout: ProofOnly<Layout>, y: ProofOnly<Int>) -> Span? {
  proved require are_stacks(spans, layout, y)

  claim never panics
  claim if result is some(span) {
    spans.get(span.start) == span and is_in_span(face, span.start.x, span.end.x)
  }

  claim if result is none {
    every start: Int {
      every end: Int {
        if layout.is_span(start, end, y - 1) and is_in_span(face, start, end) {
          spans.get(start_at(start)) is none
        }
      }
    }
  }

  (_, nearest) = try last_at_most(spans, face)
  if face <= nearest.end { nearest } else { none }
}

// Starts a span between each pair of faces.
fn open_spans(edit spans: Spans, faces: [Face], y: Int, layout: ProofOnly<Layout>) {
  proved require can_be_sliced(layout)
    and holds_lasting(spans, layout, y)
    and lists_new(faces, layout, y)
  proved require 2 * spans.size + faces.size <= Size.max_items()

  claim never panics
  claim terminates
  claim holds_row(spans, layout, y + 1) and 2 * spans.size <= 2 * old spans.size + faces.size

  prove every key: Face {
    if spans.get(key) is some(span) { layout.is_stack(key.x, span.end.x, span.min_y, y + 1) }
  }

  var at = 0
  while at != faces.size {
    invariant 0 <= at <= faces.size
      and (at == 0 or not faces[at - 1].starts_span)
      and 2 * spans.size <= 2 * old spans.size + at
    invariant are_stacks(spans, layout, y + 1)
    invariant every key: Face {
      if (old spans).get(key) is not none { spans.get(key) is not none }
    }

    invariant every done in 0..at {
      if faces[done].starts_span { spans.get(faces[done]) is not none }
    }

    decreases faces.size - at

    proof pair_is_span(faces, layout, at, y)
    put_entry(edit spans, faces[at], Span { start: faces[at], end: faces[at + 1], min_y: y })
    at += 2
  }
}

spec fn lists_new(faces: [Face], layout: Layout, y: Int) -> Bool {
  are_left_to_right(faces) and every face: Face { faces.has(face) == is_new(layout, face, y) }
}
