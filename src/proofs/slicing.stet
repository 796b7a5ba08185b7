part of slicing

proof fn sweep_starts(spans: Spans, layout: Layout) {
  require not layout.upright, spans.is_valid(), every key: Face { spans.get(key) is none }

  claim is_swept(spans, [], layout, Int.min_value())

  prove every x: Int { not layout.has(x, Int.min_value() - 1) }
}

spec fn has_change_in(layout: Layout, start: Int, end: Int, y: Int) -> Bool {
  any face: Face { is_in_span(face, start, end) and is_change(layout, face, y) }
}

// A span that's in one of two rows is in the other just if no face changes within it.
proof fn span_lasts(layout: Layout, start: Int, end: Int, y: Int) {
  require Int.min_value() <= start, end <= Int.max_value()
  require layout.is_span(start, end, y - 1) or layout.is_span(start, end, y)

  claim has_change_in(layout, start, end, y)
    == (layout.is_span(start, end, y - 1) != layout.is_span(start, end, y))

  if not has_change_in(layout, start, end, y) {
    prove not is_change(layout, Face { x: end, starts_span: false }, y)
    prove not is_change(layout, start_at(start), y)
    prove every x in start + 1..end { layout.is_joined(x, y - 1) and layout.is_joined(x, y) } by {
      span_lasts_to(layout, start, end, x, y)
    }
  }
}

proof fn span_lasts_to(layout: Layout, start: Int, end: Int, x: Int, y: Int) {
  require Int.min_value() <= start < x < end <= Int.max_value(),
    not has_change_in(layout, start, end, y)
  require layout.is_span(start, end, y - 1) or layout.is_span(start, end, y)
  decreases x - start

  claim layout.is_joined(x, y - 1) and layout.is_joined(x, y)

  if start + 1 < x { span_lasts_to(layout, start, end, x - 1, y) }
  prove not is_change(layout, start_at(start), y)
  prove not is_change(layout, Face { x, starts_span: false }, y)
}

// Nothing has to be done at the heights where no wall ends.
proof fn sweep_skips(
  spans: Spans,
  rectangles: [Rectangle],
  ends: [WallEnd],
  layout: Layout,
  from: Int,
  to: Int,
) {
  require not layout.upright, is_swept(spans, rectangles, layout, from), list_changes(ends, layout)
  require Int.min_value() <= from <= to <= Int.max_value() + 1,
    every end in ends { not from <= end.y < to }
  decreases to - from

  claim is_swept(spans, rectangles, layout, to)

  if from < to {
    y = to - 1
    sweep_skips(spans, rectangles, ends, layout, from, y)

    prove every start: Int {
      every end: Int {
        layout.is_span(start, end, y) == layout.is_span(start, end, y - 1)
      }
    } by {
      span_lasts(layout, start, end, y)
    }
  }
}

proof fn face_is_end(layout: Layout, face: Face, y: Int) {
  require can_be_sliced(layout)

  spec (start, end) = (span_start(layout, cell_of(face), y), span_end(layout, cell_of(face), y))

  claim if has_face(layout, face, y) {
    layout.is_span(start, end, y)
      and Int.min_value() <= start
      and end <= Int.max_value()
      and face.x == if face.starts_span { start } else { end }
  }

  if has_face(layout, face, y) { cell_is_in_span(layout, cell_of(face), y) }
}

proof fn one_span_closes(
  before: Spans,
  after: Spans,
  layout: Layout,
  span: Span,
  change: Face,
  y: Int,
) {
  require can_be_sliced(layout), are_stacks(before, layout, y), before.get(span.start) == span
  require every key: Face {
    after.get(key) == if key == span.start { none } else { before.get(key) }
  }

  require is_in_span(change, span.start.x, span.end.x)

  claim every start: Int {
    every end: Int {
      if layout.is_span(start, end, y - 1) {
        is_in_span(change, start, end) == (start == span.start.x)
      }
    }
  }

  claim every face: Face {
    Int(is_freed(after, layout, face, y - 1))
      == Int(is_freed(before, layout, face, y - 1)) + Int(face == span.start or face == span.end)
  }

  claim every block: Rectangle {
    Int(is_closed(after, layout, block, y))
      == Int(is_closed(before, layout, block, y)) + Int(
        block.min_x == span.start.x
          and block.min_y == span.min_y
          and block.max_x == span.end.x
          and block.max_y == y
      )
  }
}

proof fn closing_is_done(spans: Spans, layout: Layout, changes: [Face], y: Int) {
  require can_be_sliced(layout),
    are_stacks(spans, layout, y),
    every face: Face { changes.has(face) == is_change(layout, face, y) }
  require every start: Int {
    every end: Int {
      if layout.is_span(start, end, y - 1) {
        (spans.get(start_at(start)) is none)
          == any at in 0..changes.size { is_in_span(changes[at], start, end) }
      }
    }
  }

  claim holds_lasting(spans, layout, y)
  claim every face: Face {
    (changes.has(face) != is_freed(spans, layout, face, y - 1)) == is_new(layout, face, y)
  }

  prove every start: Int {
    every end: Int {
      if layout.is_span(start, end, y - 1) {
        (spans.get(start_at(start)) is not none) == layout.is_span(start, end, y)
      }
    }
  } by {
    span_lasts(layout, start, end, y)
  }

  prove every face: Face {
    (changes.has(face) != is_freed(spans, layout, face, y - 1)) == is_new(layout, face, y)
  } by {
    x = cell_of(face)
    face_is_end(layout, face, y - 1)
    spans_are_apart(
      layout,
      span_start(layout, x, y - 1),
      span_end(layout, x, y - 1),
      span_start(layout, x, y),
      span_end(layout, x, y),
      y,
    )
  }
}

proof fn ends_are_new(layout: Layout, start: Int, end: Int, y: Int) {
  require can_be_sliced(layout),
    layout.is_span(start, end, y),
    Int.min_value() <= start,
    end <= Int.max_value()

  claim is_new(layout, start_at(start), y) == not layout.is_span(start, end, y - 1)
  claim is_new(layout, Face { x: end, starts_span: false }, y)
    == not layout.is_span(start, end, y - 1)
}

// A span's two ends are next to each other in the list, since it has no face between them.
proof fn pair_is_span(faces: [Face], layout: Layout, at: Int, y: Int) {
  require can_be_sliced(layout),
    lists_new(faces, layout, y),
    0 <= at < faces.size,
    at == 0 or not faces[at - 1].starts_span

  claim at + 1 < faces.size
    and faces[at].starts_span
    and not faces[at + 1].starts_span
    and layout.is_stack(faces[at].x, faces[at + 1].x, y, y + 1)

  (start, end) =
    (span_start(layout, cell_of(faces[at]), y), span_end(layout, cell_of(faces[at]), y))
  face_is_end(layout, faces[at], y)
  ends_are_new(layout, start, end, y)
  if faces.find(start_at(start)) is some(first)
      and faces.find(Face { x: end, starts_span: false }) is some(last) {
    prove is_new(layout, faces[first + 1], y)

    // A face between the two would be inside the span.
    prove last == first + 1
  }
}
