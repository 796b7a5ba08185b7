const square: List<(Int, Int)> = [(0, 0), (9, 0), (9, 9), (0, 9)]

expect find_slanted(Polygon.of(square)) is none

test "the first slanted edge is the one that's named" {
  polygon = Polygon.of([(0, 0), (4, 0), (5, 3), (1, 3)])
  expect find_slanted(polygon) == EdgeId { ring: :outline, index: 1 }
}

test "the edge that closes a ring can be slanted" {
  polygon = Polygon.of([(0, 0), (4, 0), (4, 3)])
  expect find_slanted(polygon) == EdgeId { ring: :outline, index: 2 }
}

test "a hole's edges are numbered as they were given, with any repeated points" {
  polygon = Polygon.of(square, [[(1, 1), (2, 1), (2, 2), (1, 2)], [(4, 4), (4, 4), (6, 4), (4, 6)]])
  expect find_slanted(polygon) == EdgeId { ring: :hole(1), index: 2 }
}
