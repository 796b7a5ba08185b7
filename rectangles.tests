import ./tests/samples { box, ell, plus, rectangle, rectangles_of, vertical, zeros }

test "a plain rectangle comes back as itself" (plain: Rectangle) {
  Rectangle { min_x, min_y, max_x, max_y } = plain
  corners = [(min_x, min_y), (max_x, min_y), (max_x, max_y), (min_x, max_y)]
  for start in 0..4 {
    outline = corners[start..] + corners[..start]
    expect partition(Polygon.of(outline)).rectangles == [plain]
    expect partition(Polygon.of(outline.reversed())).rectangles == [plain]
  }
}

test "an L takes two rectangles" {
  expect partition(Polygon.of(ell)).rectangles == [rectangle(0, 0, 4, 2), rectangle(0, 2, 2, 4)]
}

test "an H is cut along its vertical chords" {
  left: List<(Int, Int)> = [(1, 2), (1, 3), (0, 3), (0, 0), (1, 0), (1, 1)]
  cut = partition(Polygon.of(left + left.map(((x, y)) => (3 - x, 3 - y))))
  expect cut.chords == [vertical(1, 1, 2), vertical(2, 1, 2)]
  expect cut.rectangles == [rectangle(0, 0, 1, 3), rectangle(2, 0, 3, 3), rectangle(1, 1, 2, 2)]
}

test "an edge that joins two inward corners is no chord" {
  // It runs clockwise, has a point partway along its base, and ends with its first point.
  cup = Polygon.of([
    (-3, -2),
    (-3, 2),
    (-1, 2),
    (-1, 0),
    (1, 0),
    (1, 3),
    (3, 3),
    (3, -2),
    (0, -2),
    (-3, -2),
  ])
  cut = partition(cup)
  expect cut == Partition {
    rectangles: rectangles_of([(-3, -2, 3, 0), (-3, 0, -1, 2), (1, 0, 3, 3)]),
    chords: [],
    counts: Counts { ..zeros, inward_corners: 2 },
  }

  columns = rectangles_of([(-3, -2, -1, 2), (-1, -2, 1, 0), (1, -2, 3, 3)])
  expect partition(cup, upright: true) == Partition { ..cut, rectangles: columns }
}

test "only two of a plus's four chords can be chosen" {
  cut = partition(Polygon.of(plus))
  expect cut.rectangles.size == 3
  expect cut.chords == [vertical(1, 1, 2), vertical(2, 1, 2)]
  expect cut.counts == Counts {
    inward_corners: 4,
    holes: 0,
    horizontal_chords: 2,
    vertical_chords: 2,
    matched_pairs: 2,
    chosen_chords: 2,
  }
}

test "coordinates can span every Int" {
  at = [Int.min_value(), Int.min_value() + 1, Int.max_value() - 1, Int.max_value()]
  expect partition(Polygon.of(plus.map(((x, y)) => (at[x], at[y])))).rectangles == [
    rectangle(at[1], at[0], at[2], at[3]),
    rectangle(at[0], at[1], at[1], at[2]),
    rectangle(at[2], at[1], at[3], at[2]),
  ]
}

test "a slanted edge is refused by index, whatever else is wrong" {
  triangle: List<(Int, Int)> = [(1, 1), (3, 1), (1, 3)]
  expect partition(Polygon.of(triangle)) fails :slanted_edge(EdgeId { ring: :outline, index: 1 })
  expect partition(Polygon.of([], [triangle])) fails :slanted_edge(EdgeId {
    ring: :hole(0),
    index: 1,
  })
}

test "rectangles and chords come in order of y, and then of x" {
  cut = partition(Polygon.of(box(0, 0, 5), [
    box(3, 3, 1),
    box(1, 3, 1),
    box(3, 1, 1),
    box(1, 1, 1),
  ]))
  expect cut.chords.map(chord => (chord.from.y, chord.from.x)).is_sorted()
  expect cut.rectangles.map(part => (part.min_y, part.min_x)).is_sorted()
  expect cut.chords.size == 6 and cut.rectangles.size == 7
}

const square = box(0, 0, 9)

fn message_for(holes: [List<(Int, Int)>], outline: [(Int, Int)] = square) -> Text {
  _ = partition(Polygon.of(outline, holes)) catch problem { return "{problem}" }
  "accepted"
}

test "each refusal says where the fault is" {
  expect message_for([[(1, 1), (3, 1), (1, 3)]]) == "edge 1 of hole 0 is slanted"
  expect message_for([box(1, 1, 0)]) == "hole 0 has fewer than four edges"
  expect message_for([box(9, 9, 1)]) == "edge 2 of the outline touches edge 0 of hole 0"
  expect message_for([box(10, 1, 1)]) == "hole 0 isn't inside the outline"
  expect message_for([box(1, 1, 3), box(2, 2, 1)]) == "hole 1 is inside hole 0"
}

test "an outline that's retraced, by itself or by a hole, is refused at its first edge" {
  expect message_for([], square + square) == "edge 0 of the outline touches edge 4 of the outline"
  expect message_for([square]) == "edge 0 of the outline touches edge 0 of hole 0"
}

test "of several problems, the kind that's looked for first is the one that's reported" {
  (outside, touching, short) = (box(10, 1, 1), box(9, 9, 1), box(1, 1, 0))
  slanted: List<(Int, Int)> = [(1, 1), (3, 2), (1, 3)]
  expect message_for([outside, touching, short, slanted, slanted]) == "edge 0 of hole 3 is slanted"
  expect message_for([outside, touching, short]) == "hole 2 has fewer than four edges"
  expect message_for([outside, touching]) == "edge 2 of the outline touches edge 0 of hole 1"
}
