import /tests/samples { box }

const square: List<(Int, Int)> = [(0, 0), (9, 0), (9, 9), (0, 9)]

expect find_slanted(Polygon.of(square)) is none

test "the first slanted edge is the one that's named" {
  polygon = Polygon.of([(0, 0), (4, 0), (5, 3), (1, 3)])
  expect find_slanted(polygon) == EdgeId { ring: :outline, index: 1 }
}

test "the edge that closes a ring can be slanted" {
  polygon = Polygon.of([(0, 0), (4, 0), (4, 3)])
  expect find_slanted(polygon) == EdgeId { ring: :outline, index: 2 }
}

test "a hole's edges are numbered as they were given, with any repeated points" {
  polygon = Polygon.of(square, [[(1, 1), (2, 1), (2, 2), (1, 2)], [(4, 4), (4, 4), (6, 4), (4, 6)]])
  expect find_slanted(polygon) == EdgeId { ring: :hole(1), index: 2 }
}

test "repeated points, points along an edge and rings one step apart are all accepted" {
  check_simple(Polygon.of([(0, 0), (2, 0), (2, 0), (4, 0), (4, 1), (0, 1), (0, 0)]))
  check_simple(Polygon.of(square, [box(1, 1, 1), box(3, 1, 1), box(3, 3, 5)]))
}

test "a ring needs four edges" {
  path: List<(Int, Int)> = [(1, 1), (2, 1), (2, 1), (1, 1), (1, 1)]
  ring = copy path[..each(0..=5)]
  expect check_simple(Polygon.of(ring)) fails :too_few_edges(:outline)
  expect check_simple(Polygon.of(square, [ring])) fails :too_few_edges(:hole(0))
}

test "an outline that crosses itself is refused" {
  polygon = Polygon.of([(0, 0), (2, 0), (2, 4), (4, 4), (4, 2), (0, 2)])
  expect check_simple(polygon) fails :edges_touch(
    EdgeId { ring: :outline, index: 1 },
    EdgeId { ring: :outline, index: 4 },
  )
}

test "an outline that doubles back is refused" {
  polygon = Polygon.of([(0, 0), (4 + each(1, 2), 0), (4, 0), (4, 4), (0, 4)])
  expect check_simple(polygon) fails :edges_touch(EdgeId { ring: :outline, index: 0 }, _)
}

test "holes that share a corner are refused" {
  polygon = Polygon.of(square, [box(1, 1, 2), box(3, 3, 2)])
  expect check_simple(polygon) fails :edges_touch(
    EdgeId { ring: :hole(0), index: 2 },
    EdgeId { ring: :hole(1), index: 0 },
  )
}

test "a hole that touches the outline is refused" {
  expect check_simple(Polygon.of(square, [box(7, 3, 2)])) fails :edges_touch(
    EdgeId { ring: :outline, index: 1 },
    EdgeId { ring: :hole(0), .. },
  )
}
