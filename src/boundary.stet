// A polygon that has been checked, in the form that the cutting works on. Here x grows to the right
// and y grows upward.

import ./edges
import ./holes
import ./mirror { image_is_sound, mirrors }
import ./nesting { is_allowed_by, ring_decides, ring_is_simple }
import ./jordan { look_around }
import ./problems { EdgeId, Problem }
import ./shapes { Point, Polygon }
import ./terms {
  has_ring, has_sound_edges, is_first_problem, is_inside, is_slanted, is_sound, ring_of,
}
import ./tracing { Edge, describes, is_edge_of, line_the_walls, trace_edges }
import ./walls { Side, Wall }

// A polygon's vertical edges are enough to describe it, since each corner is at the end of one.
pub type Boundary { pub readonly polygon: Polygon, pub readonly edges: List<Edge> }
  claim is_sound(@polygon) and line_the_walls(@edges, @polygon)
  claim every edge in @edges { is_true_edge(edge, @polygon) }

pub spec fn is_true_edge(edge: Edge, polygon: Polygon) -> Bool {
  opaque
  describes(edge, (x, y) => is_inside(polygon, x, y))
}

// A corner at which the inside spans 270 degrees. `open_side` is the way that a horizontal cut from
// it would go.
pub data InwardCorner { point: Point, open_side: Side }

pub fn Boundary.of(polygon: Polygon) -> Boundary fails Problem {
  claim every edge: EdgeId {
    if is_slanted(polygon, edge) { fails :slanted_edge(_) }
  }

  claim succeeds == is_sound(polygon)
  claim if succeeds { result.polygon == polygon }
  claim if fails problem { is_first_problem(problem, polygon) }

  if edges.find_slanted(polygon) is some(edge) { fail Problem.slanted_edge(edge) }
  edges.check_simple(polygon)
  prove has_sound_edges(polygon)

  traced = trace_edges(polygon)
  holes.check_places(polygon, traced)
  prove every edge in traced { is_true_edge(edge, polygon) } by { ring_edge_is_true(edge, polygon) }
  Boundary { polygon, edges: traced }
}

pub fn Boundary.walls(self) -> List<Wall> { @edges.map(edge => edge.wall) }

pub fn Boundary.inward_corners(self) -> List<InwardCorner> {
  var corners = List<InwardCorner>()
  for edge in @edges {
    Wall { x, min_y, max_y, inside } = edge.wall
    if edge.is_bottom_inward {
      corners.push(InwardCorner { point: Point { x, y: min_y }, open_side: inside })
    }

    if edge.is_top_inward {
      corners.push(InwardCorner { point: Point { x, y: max_y }, open_side: inside })
    }
  }

  corners
}

// Returns the boundary with x and y swapped.
pub fn Boundary.transposed(self) -> Boundary {
  claim mirrors(result.polygon, @polygon)

  polygon = @polygon.transposed()
  proof image_is_sound(polygon, @polygon)
  traced = trace_edges(polygon)
  prove every edge in traced { is_true_edge(edge, polygon) } by { ring_edge_is_true(edge, polygon) }
  Boundary { polygon, edges: traced }
}

proof fn ring_edge_is_true(edge: Edge, polygon: Polygon) {
  require is_sound(polygon),
    has_ring(polygon, edge.ring),
    is_edge_of(edge, ring_of(polygon, edge.ring))

  claim is_true_edge(edge, polygon)

  (ring, x) = (ring_of(polygon, edge.ring), edge.wall.x)
  ring_is_simple(polygon, edge.ring)
  unfold is_edge_of(edge, ring)
  prove every y in edge.wall.min_y - 1..edge.wall.max_y + 1 {
    is_inside(polygon, x, y) == is_allowed_by(ring, edge.ring, x, y)
      and is_inside(polygon, x - 1, y) == is_allowed_by(ring, edge.ring, x - 1, y)
  } by {
    on_edge = max(y, edge.wall.min_y)
    look_around(ring, x, on_edge)
    ring_decides(polygon, edge.ring, x, on_edge, x, y)
    ring_decides(polygon, edge.ring, x, on_edge, x - 1, y)
  }

  unfold is_true_edge(edge, polygon)
}
