import /tests/samples { mask }

test "each run of a mask's filled cells becomes a box" {
  expect Area.floor(floor_of(mask(["##.#", "....", ".##."])))
    == Area.of_boxes([(0, 0, 2, 1), (3, 0, 4, 1), (1, 2, 3, 3)])
}

test "a run extends the box below it, if that's just as wide" {
  expect Area.floor(floor_of(mask(["#.##.#", "#.#..#", "..#.##", "#.#.##"]))) == Area.of_boxes([
    (0, 0, 1, 2),
    (2, 0, 4, 1),
    (5, 0, 6, 2),
    (2, 1, 3, 4),
    (4, 2, 6, 4),
    (0, 3, 1, 4),
  ])
}

test "a flat box is accepted, unless it's reversed the other way" {
  flat = [(1, 1, 1, 5), (1, 1, 5, 1), (2, 2, 2, 2)]
  expect Area.floor(floor_of(Area.of_boxes(flat, flat))) == Area.of_boxes(flat, flat)
  expect floor_of(Area.of_boxes([(1, 5, 1, 1)])) fails :reversed_box(0)
}

test "of several faults, the first is named, and boxes come before cut-outs" {
  good = (0, 0, 1, 1)
  bad = each((1, 0, 0, 1), (0, 1, 1, 0))
  expect floor_of(Area.of_boxes([good, good, bad, bad], [bad])) fails :reversed_box(2)
  expect floor_of(Area.of_boxes([], [good, bad, bad])) fails :reversed_cut_out(1)
  expect floor_of(mask(["", ".", "."])) fails :uneven_row(1)
}
