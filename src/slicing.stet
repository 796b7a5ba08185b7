// Cuts a polygon into rectangles.
//
// The chosen vertical chords become walls. A sweep then goes upward, and lets each rectangle grow
// until its walls change. That's the same as cutting horizontally from every other inward corner to
// the nearest wall, and those cuts include the chosen horizontal chords, since nothing is in their
// way.

import sorted { SortedMap }
import ./boundary { Boundary }
import ./faces {
  Face, WallEnd, are_left_to_right, has_face, is_change, list_changes, unpaired, wall_ends,
}
import ./maps { put_entry }
import ./shapes { Chord, Rectangle }
import ./spans { Layout, cell_is_in_span, look_in_span, spans_are_apart, stack_grows }
import ./terms { can_be_chosen, is_ascending }

// A rectangle whose top the sweep hasn't reached.
type Span { start: Face, end: Face, min_y: Int }
  where start.starts_span and not end.starts_span and start.x < end.x

type Spans = SortedMap<Face, Span>

// Returns the rectangles in order of min_y, and then of min_x.
pub fn slice(boundary: Boundary, chords: [Chord]) -> List<Rectangle> {
  proved require can_be_chosen(chords, boundary.polygon)

  claim never panics
  claim terminates
  claim Layout { polygon: boundary.polygon, chords }.lists_blocks(result)
  claim is_ascending(result.map(piece => (piece.min_y, piece.min_x)))

  spec layout = Layout { polygon: boundary.polygon, chords }
  ends = wall_ends(boundary, chords)
  var spans = Spans.new(), rectangles = List<Rectangle>(), start = 0
  spec var level = Int.min_value()
  proof sweep_starts(spans, layout)
  while start < ends.size {
    invariant 0 <= start <= ends.size and 2 * spans.size <= start
    invariant Int.min_value() <= level <= Int.max_value() + 1
      and is_swept(spans, rectangles, layout, level)

    // The ends that are done are those below `level`.
    invariant every at, end in ends { (at < start) == (end.y < level) }
    decreases ends.size - start

    y = ends[start].y
    row = row_from(ends, start)
    proof sweep_skips(spans, rectangles, ends, layout, level, y)
    changes = unpaired(row)

    faces = close_spans(edit spans, edit rectangles, changes, y, proof_only(layout))
    open_spans(edit spans, unpaired(faces), y, proof_only(layout))
    start += row.size
    spec level = y + 1
  }

  proof sweep_skips(spans, rectangles, ends, layout, level, Int.max_value() + 1)
  rectangles.sort_by(rectangle => (rectangle.min_y, rectangle.min_x))
  rectangles
}

// Returns the faces of all the ends that are level with `ends[start]`, which is the first of them.
fn row_from(ends: [WallEnd], start: Int) -> List<Face> {
  proved require 0 <= start < ends.size and every at in 0..start { ends[at].y < ends[start].y }
  proved require every j in 0..ends.size {
    every i in 0..j { ends[i].y <= ends[j].y }
  }

  spec y = ends[start].y

  claim never panics
  claim terminates
  claim 0 < result.size <= ends.size - start
    and every at, end in ends { (at < start + result.size) == (end.y <= y) }
  claim every face: Face {
    result.count(each => each == face) == ends.count(each => each == WallEnd { y, face })
  }

  var row = List<Face>(), at = start
  while at < ends.size and ends[at].y == ends[start].y {
    invariant every face: Face {
      row.count(each => each == face) == ends[..at].count(each => each == WallEnd { y, face })
    }

    row.push(ends[at].face)
    at += 1
  }

  row
}

spec fn start_at(x: Int) -> Face { Face { x, starts_span: true } }

// Each entry is a stack that reaches up to `top`, under its own start.
spec fn are_stacks(spans: Spans, layout: Layout, top: Int) -> Bool {
  spans.is_valid() and every key: Face {
    if spans.get(key) is some(span) {
      span.start == key and layout.is_stack(key.x, span.end.x, span.min_y, top)
    }
  }
}

// The map has the spans of the row of cells below `top`.
spec fn holds_row(spans: Spans, layout: Layout, top: Int) -> Bool {
  are_stacks(spans, layout, top) and every start: Int {
    every end: Int {
      if layout.is_span(start, end, top - 1) { spans.get(start_at(start)) is not none }
    }
  }
}

spec fn lists_blocks_below(rectangles: [Rectangle], layout: Layout, y: Int) -> Bool {
  every block: Rectangle {
    rectangles.count(piece => piece == block) == Int(layout.is_block(block) and block.max_y < y)
  }
}

// The sweep has dealt with each change that's below `y`.
spec fn is_swept(spans: Spans, rectangles: [Rectangle], layout: Layout, y: Int) -> Bool {
  holds_row(spans, layout, y) and lists_blocks_below(rectangles, layout, y)
}

proof fn sweep_starts(spans: Spans, layout: Layout) {
  require spans.is_valid(), every key: Face { spans.get(key) is none }

  claim is_swept(spans, [], layout, Int.min_value())

  prove every x: Int { not layout.has(x, Int.min_value() - 1) }
}

spec fn is_in_span(face: Face, start: Int, end: Int) -> Bool {
  if face.starts_span { start <= face.x < end } else { start < face.x <= end }
}

spec fn has_change_in(layout: Layout, start: Int, end: Int, y: Int) -> Bool {
  any face: Face { is_in_span(face, start, end) and is_change(layout, face, y) }
}

// A span that's in one of two rows is in the other just if no face changes within it.
proof fn span_lasts(layout: Layout, start: Int, end: Int, y: Int) {
  require Int.min_value() <= start, end <= Int.max_value()
  require layout.is_span(start, end, y - 1) or layout.is_span(start, end, y)

  claim has_change_in(layout, start, end, y)
    == (layout.is_span(start, end, y - 1) != layout.is_span(start, end, y))

  if not has_change_in(layout, start, end, y) {
    prove not is_change(layout, Face { x: end, starts_span: false }, y)
    prove not is_change(layout, start_at(start), y)
    prove every x in start + 1..end { layout.is_joined(x, y - 1) and layout.is_joined(x, y) } by {
      span_lasts_to(layout, start, end, x, y)
    }
  }
}

proof fn span_lasts_to(layout: Layout, start: Int, end: Int, x: Int, y: Int) {
  require Int.min_value() <= start < x < end <= Int.max_value(),
    not has_change_in(layout, start, end, y)
  require layout.is_span(start, end, y - 1) or layout.is_span(start, end, y)
  decreases x - start

  claim layout.is_joined(x, y - 1) and layout.is_joined(x, y)

  if start + 1 < x { span_lasts_to(layout, start, end, x - 1, y) }
  prove not is_change(layout, start_at(start), y)
  prove not is_change(layout, Face { x, starts_span: false }, y)
}

// Nothing has to be done at the heights where no wall ends.
proof fn sweep_skips(
  spans: Spans,
  rectangles: [Rectangle],
  ends: [WallEnd],
  layout: Layout,
  from: Int,
  to: Int,
) {
  require is_swept(spans, rectangles, layout, from), list_changes(ends, layout)
  require Int.min_value() <= from <= to <= Int.max_value() + 1,
    every end in ends { not from <= end.y < to }
  decreases to - from

  claim is_swept(spans, rectangles, layout, to)

  if from < to {
    y = to - 1
    sweep_skips(spans, rectangles, ends, layout, from, y)

    prove every start: Int {
      every end: Int {
        layout.is_span(start, end, y) == layout.is_span(start, end, y - 1)
      }
    } by {
      span_lasts(layout, start, end, y)
    }
  }
}

// The cell that a face is the left or the right side of.
spec fn cell_of(face: Face) -> Int {
  if face.starts_span { face.x } else { face.x - 1 }
}

// The face is an end of a span in the row `y` that wasn't in the row below.
spec fn is_new(layout: Layout, face: Face, y: Int) -> Bool {
  has_face(layout, face, y)
    and not layout.is_span(
      layout.span_start(cell_of(face), y),
      layout.span_end(cell_of(face), y),
      y - 1,
    )
}

// The map has the spans that are in both the row `y` and the row below.
spec fn holds_lasting(spans: Spans, layout: Layout, y: Int) -> Bool {
  are_stacks(spans, layout, y) and every start: Int {
    every end: Int {
      if layout.is_span(start, end, y - 1) {
        (spans.get(start_at(start)) is not none) == layout.is_span(start, end, y)
      }
    }
  }
}

// The face is an end of a span of the row `y`, which has left the map.
spec fn is_freed(spans: Spans, layout: Layout, face: Face, y: Int) -> Bool {
  has_face(layout, face, y)
    and layout.span_start(cell_of(face), y) >= Int.min_value()
    and spans.get(start_at(layout.span_start(cell_of(face), y))) is none
}

proof fn face_is_end(layout: Layout, face: Face, y: Int) {
  require layout.is_valid()

  spec (start, end) = (layout.span_start(cell_of(face), y), layout.span_end(cell_of(face), y))

  claim if has_face(layout, face, y) {
    layout.is_span(start, end, y)
      and Int.min_value() <= start
      and end <= Int.max_value()
      and face.x == if face.starts_span { start } else { end }
  }

  if has_face(layout, face, y) { cell_is_in_span(layout, cell_of(face), y) }
}

// Turns each span that has a change in it into a rectangle. Returns those spans' ends and the
// changes, of which the ones that don't pair off are the ends of the new spans.
fn close_spans(
  edit spans: Spans,
  edit rectangles: List<Rectangle>,
  changes: [Face],
  y: Int,
  layout: ProofOnly<Layout>,
) -> List<Face> {
  proved require layout.is_valid()
    and is_swept(spans, rectangles, layout, y)
    and are_left_to_right(changes)
  proved require every face: Face { changes.has(face) == is_change(layout, face, y) }

  claim never panics
  claim holds_lasting(spans, layout, y) and lists_blocks_below(rectangles, layout, y + 1)
  claim every face: Face {
    (result.count(each => each == face) % 2 == 1) == is_new(layout, face, y)
  }

  claim 2 * spans.size + result.size == 2 * old spans.size + changes.size

  var faces = copy changes
  for change in changes {
    invariant are_stacks(spans, layout, y)
      and 2 * spans.size + faces.size == 2 * old spans.size + changes.size

    invariant every face: Face {
      faces.count(each => each == face)
        == Int(changes.has(face)) + Int(is_freed(spans, layout, face, y - 1))
    }

    invariant every block: Rectangle {
      rectangles.count(piece => piece == block) == Int(is_closed(spans, layout, block, y))
    }

    span = span_at(spans, change, proof_only(layout), proof_only(y)) else continue
    spec before = spans
    _ = spans.remove(span.start)
    faces.push(span.start)
    faces.push(span.end)
    rectangles.push(Rectangle {
      min_x: span.start.x,
      min_y: span.min_y,
      max_x: span.end.x,
      max_y: y,
    })

    proof one_span_closes(before, spans, layout, span, change, y)
  }

  proof closing_is_done(spans, layout, changes, y)
  faces
}

spec fn is_closed(spans: Spans, layout: Layout, block: Rectangle, y: Int) -> Bool {
  if block.max_y != y { return layout.is_block(block) and block.max_y < y }
  layout.is_stack(block.min_x, block.max_x, block.min_y, y)
    and spans.get(start_at(block.min_x)) is none
}

proof fn one_span_closes(
  before: Spans,
  after: Spans,
  layout: Layout,
  span: Span,
  change: Face,
  y: Int,
) {
  require layout.is_valid(), are_stacks(before, layout, y), before.get(span.start) == span
  require every key: Face {
    after.get(key) == if key == span.start { none } else { before.get(key) }
  }

  require is_in_span(change, span.start.x, span.end.x)

  claim every start: Int {
    every end: Int {
      if layout.is_span(start, end, y - 1) {
        is_in_span(change, start, end) == (start == span.start.x)
      }
    }
  }

  claim every face: Face {
    Int(is_freed(after, layout, face, y - 1))
      == Int(is_freed(before, layout, face, y - 1)) + Int(face == span.start or face == span.end)
  } by {
    spans_are_apart(
      layout,
      layout.span_start(cell_of(face), y - 1),
      layout.span_end(cell_of(face), y - 1),
      span.start.x,
      span.end.x,
      y - 1,
    )
  }

  claim every block: Rectangle {
    Int(is_closed(after, layout, block, y))
      == Int(is_closed(before, layout, block, y)) + Int(
        block.min_x == span.start.x
          and block.min_y == span.min_y
          and block.max_x == span.end.x
          and block.max_y == y
      )
  }
}

proof fn closing_is_done(spans: Spans, layout: Layout, changes: [Face], y: Int) {
  require layout.is_valid(),
    are_stacks(spans, layout, y),
    every face: Face { changes.has(face) == is_change(layout, face, y) }
  require every start: Int {
    every end: Int {
      if layout.is_span(start, end, y - 1) {
        (spans.get(start_at(start)) is none)
          == any at in 0..changes.size { is_in_span(changes[at], start, end) }
      }
    }
  }

  claim holds_lasting(spans, layout, y)
  claim every face: Face {
    (changes.has(face) != is_freed(spans, layout, face, y - 1)) == is_new(layout, face, y)
  }

  prove every start: Int {
    every end: Int {
      if layout.is_span(start, end, y - 1) {
        (spans.get(start_at(start)) is not none) == layout.is_span(start, end, y)
      }
    }
  } by {
    span_lasts(layout, start, end, y)
  }

  prove every face: Face {
    (changes.has(face) != is_freed(spans, layout, face, y - 1)) == is_new(layout, face, y)
  } by {
    x = cell_of(face)
    face_is_end(layout, face, y - 1)
    spans_are_apart(
      layout,
      layout.span_start(x, y - 1),
      layout.span_end(x, y - 1),
      layout.span_start(x, y),
      layout.span_end(x, y),
      y,
    )
  }
}

// Returns the span that has this face at one of its ends, or between them.
fn span_at(spans: Spans, face: Face, layout: ProofOnly<Layout>, y: ProofOnly<Int>) -> Span? {
  proved require are_stacks(spans, layout, y)

  claim never panics
  claim if result is some(span) {
    spans.get(span.start) == span and is_in_span(face, span.start.x, span.end.x)
  }

  claim if result is none {
    every start: Int {
      every end: Int {
        if layout.is_span(start, end, y - 1) and is_in_span(face, start, end) {
          spans.get(start_at(start)) is none
        }
      }
    }
  }

  (_, nearest) = try last_at_most(spans, face)
  if face <= nearest.end { nearest } else { none }
}

fn last_at_most(map: Spans, limit: Face) -> (Face, Span)? {
  proved require map.is_valid()

  claim if result is some((key, value)) { key <= limit and map.get(key) == value }
  claim every other: Face {
    if other <= limit and map.get(other) is not none { result is some((key, _)) and other <= key }
  }

  for entry in map.iter().at_most(limit).descending() { return (entry.key, entry.value) }
  none
}

// Starts a span between each pair of faces.
fn open_spans(edit spans: Spans, faces: [Face], y: Int, layout: ProofOnly<Layout>) {
  proved require layout.is_valid()
    and holds_lasting(spans, layout, y)
    and lists_new(faces, layout, y)
  proved require 2 * spans.size + faces.size <= Size.max_items()

  claim never panics
  claim terminates
  claim holds_row(spans, layout, y + 1) and 2 * spans.size <= 2 * old spans.size + faces.size

  prove every key: Face {
    if spans.get(key) is some(span) { layout.is_stack(key.x, span.end.x, span.min_y, y + 1) }
  }

  var at = 0
  while at != faces.size {
    invariant 0 <= at <= faces.size
      and (at == 0 or not faces[at - 1].starts_span)
      and 2 * spans.size <= 2 * old spans.size + at
    invariant are_stacks(spans, layout, y + 1)
    invariant every key: Face {
      if (old spans).get(key) is not none { spans.get(key) is not none }
    }

    invariant every done in 0..at {
      if faces[done].starts_span { spans.get(faces[done]) is not none }
    }

    decreases faces.size - at

    proof pair_is_span(faces, layout, at, y)
    put_entry(edit spans, faces[at], Span { start: faces[at], end: faces[at + 1], min_y: y })
    at += 2
  }
}

spec fn lists_new(faces: [Face], layout: Layout, y: Int) -> Bool {
  are_left_to_right(faces) and every face: Face { faces.has(face) == is_new(layout, face, y) }
}

proof fn ends_are_new(layout: Layout, start: Int, end: Int, y: Int) {
  require layout.is_valid(),
    layout.is_span(start, end, y),
    Int.min_value() <= start,
    end <= Int.max_value()

  claim is_new(layout, start_at(start), y) == not layout.is_span(start, end, y - 1)
  claim is_new(layout, Face { x: end, starts_span: false }, y)
    == not layout.is_span(start, end, y - 1)
}

// A span's two ends are next to each other in the list, since it has no face between them.
proof fn pair_is_span(faces: [Face], layout: Layout, at: Int, y: Int) {
  require layout.is_valid(),
    lists_new(faces, layout, y),
    0 <= at < faces.size,
    at == 0 or not faces[at - 1].starts_span

  claim at + 1 < faces.size
    and faces[at].starts_span
    and not faces[at + 1].starts_span
    and layout.is_stack(faces[at].x, faces[at + 1].x, y, y + 1)

  (start, end) = (layout.span_start(cell_of(faces[at]), y), layout.span_end(cell_of(faces[at]), y))
  prove is_new(layout, faces[at], y)
  face_is_end(layout, faces[at], y)
  ends_are_new(layout, start, end, y)
  if faces.find(start_at(start)) is some(first)
      and faces.find(Face { x: end, starts_span: false }) is some(last) {
    prove first < last
    prove is_new(layout, faces[first + 1], y)
    look_in_span(layout, start, end, faces[first + 1].x, y)
    prove last == first + 1
  }

  stack_grows(layout, start, end, y, y)
}
