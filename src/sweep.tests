import ./areas { floor_of }
import ./shapes { Area }
import /tests/samples { edge, mask }

fn edges_of(area: Area) -> List<Edge> { find_edges(floor_of(area), proof_only(:area(area))) }

test "an L has three vertical edges, however its boxes overlap or are cut" {
  area = each(
    Area.of_boxes([(0, 0, 4, 2), (0, 0, 2, 4)]),
    Area.of_boxes([(0, 2, 2, 4), (2, 0, 4, 2), (0, 0, 2, 2)]),
    Area.of_boxes([(0, 0, 4, 4)], [(2, 2, 9, 3), (2, 3, 4, 9)]),
  )

  expect edges_of(area) == [
    edge(0, 0, 4, :right),
    Edge { ..edge(2, 2, 4, :left), is_bottom_inward: true },
    edge(4, 0, 2, :left),
  ]
}

test "two edges end where cells meet diagonally, and neither corner is inward" {
  expect edges_of(mask(["#.", ".#"]))[1..3] == [edge(1, 0, 1, :left), edge(1, 1, 2, :right)]
  expect edges_of(mask([".#", "#."]))[1..3] == [edge(1, 0, 1, :right), edge(1, 1, 2, :left)]
}
