part of boundary

proof fn one_edge_has_corner(boundary: Boundary, point: Point) {
  spec (edges, region) = (boundary.edges, boundary.region)

  claim edges.count(edge => starts_inward(edge, point))
      + edges.count(edge => ends_inward(edge, point))
    == Int(is_inward_corner(region, point))

  Point { x, y } = point
  count_edges_beside(edges, region, x, y)
  prove every edge in edges {
    starts_inward(edge, point) == (is_beside(edge.wall, x, y) and is_inward_corner(region, point))
      and ends_inward(edge, point)
        == (is_beside(edge.wall, x, y - 1) and is_inward_corner(region, point))
  }
}

proof fn ring_edge_is_true(edge: Edge, polygon: Polygon, id: RingId) {
  require is_sound(polygon), has_ring(polygon, id), is_edge_of(edge, ring_of(polygon, id), id)

  claim is_true_edge(edge, :polygon(polygon))

  (ring, x) = (ring_of(polygon, id), edge.wall.x)
  ring_is_simple(polygon, id)
  prove every y in edge.wall.min_y - 1..edge.wall.max_y + 1 {
    is_inside(polygon, x, y) == is_allowed_by(ring, id, x, y)
      and is_inside(polygon, x - 1, y) == is_allowed_by(ring, id, x - 1, y)
  } by {
    on_edge = max(y, edge.wall.min_y)
    look_around(ring, x, on_edge)
    ring_decides(polygon, id, x, on_edge, x, y)
    ring_decides(polygon, id, x, on_edge, x - 1, y)
  }
}
