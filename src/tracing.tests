import /tests/samples { box, edge, ell }

test "an L has three vertical edges, whichever way its outline runs" {
  outline = each(ell, ell.reversed())
  expect trace_edges(Polygon.of(outline)).edges.sorted_by(found => found.wall.x) == [
    edge(0, 0, 4, :right),
    Edge { ..edge(2, 2, 4, :left), is_bottom_inward: true },
    edge(4, 0, 2, :left),
  ]
}

test "the inside is on the outer side of a hole's edges" {
  hole = each(box(1, 1, 1), box(1, 1, 1).reversed())
  traced = trace_edges(Polygon.of(box(0, 0, 3), [hole]))
  expect traced.rings == [:outline, :outline, :hole(0), :hole(0)]
  found = traced.edges[2..]
  expect found.size == 2
  expect found.all(side => (side.wall.inside is :left) == (side.wall.x == 1))
}
