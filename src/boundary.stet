// A region that has been checked, in the form that the cutting works on. Here x grows to the right
// and y grows upward.

import ./areas { is_floor_of }
import ./edges
import ./holes
import ./problems { EdgeId, Problem, RingId }
import ./proofs/jordan { look_around }
import ./proofs/mirror { image_is_sound, inside_is_mirrored }
import ./proofs/nesting { is_allowed_by, ring_decides, ring_is_simple }
import ./proofs/regions { can_be_cut, is_image_of }
import ./proofs/tallies { have_no_repeats }
import ./shapes { Floor, Point, Polygon, Region }
import ./sweep
import ./terms {
  has_ring, is_filled, is_first_problem, is_inside, is_inward_corner, is_slanted, is_sound,
  lists_inward_corners, ring_of,
}
import ./tracing {
  Edge, count_edges_beside, euler_share, is_beside, is_edge_of, is_true_edge, line_the_walls,
  trace_edges,
}
import ./walls { Side, Wall }

part proofs/boundary

// A region's vertical edges are enough to describe it, since each corner is at the end of one.
pub type Boundary { pub readonly region: ProofOnly<Region>, pub readonly edges: List<Edge> }
  claim can_be_cut(@region) and line_the_walls(@edges, @region)
  claim every edge in @edges { is_true_edge(edge, @region) }

// A corner at which the inside spans 270 degrees. `open_side` is the way that a horizontal cut from
// it would go.
pub data InwardCorner { point: Point, open_side: Side }

pub fn Boundary.of(polygon: Polygon) -> Boundary fails Problem {
  claim never panics
  claim terminates
  claim every edge: EdgeId {
    if is_slanted(polygon, edge) { fails :slanted_edge(_) }
  }

  claim succeeds == is_sound(polygon)
  claim if succeeds {
    result.region == :polygon(polygon) and result.euler_number() == 1 - polygon.holes.size
  }

  claim if fails problem { is_first_problem(problem, polygon) }

  if edges.find_slanted(polygon) is some(edge) { fail Problem.slanted_edge(edge) }
  edges.check_simple(polygon)

  traced = trace_edges(polygon)
  holes.check_places(polygon, traced.edges, traced.rings)
  prove every index, edge in traced.edges { is_true_edge(edge, :polygon(polygon)) } by {
    ring_edge_is_true(edge, polygon, traced.rings[index])
  }

  Boundary { region: proof_only(:polygon(polygon)), edges: traced.edges }
}

pub fn Boundary.of_floor(floor: Floor, region: ProofOnly<Region>) -> Boundary {
  proved require region is :area(_) and is_floor_of(floor, region)

  claim result.region == region

  Boundary { region, edges: sweep.find_edges(floor, region) }
}

pub fn Boundary.walls(self) -> List<Wall> { @edges.map(edge => edge.wall) }

pub spec fn inward_ends(edge: Edge) -> Int { Int(edge.is_bottom_inward) + Int(edge.is_top_inward) }

pub spec fn Boundary.inward_count(self) -> Int { @edges.sum(edge => inward_ends(edge)) }

// The number of pieces less the number of holes.
pub spec fn Boundary.euler_number(self) -> Int { @edges.sum(edge => euler_share(edge)) }

pub fn Boundary.inward_corners(self) -> List<InwardCorner> {
  claim result.size == @inward_count()
  claim lists_inward_corners(result.map(corner => corner.point), @region)
  claim every corner in result {
    (corner.open_side is :left) == opens_left(@region, corner.point)
  }

  var corners = List<InwardCorner>()
  for index, edge in @edges {
    invariant corners.size == @edges[..index].sum(each => inward_ends(each))
    invariant every point: Point {
      corners.count(corner => corner.point == point)
        == @edges[..index].count(each => starts_inward(each, point))
          + @edges[..index].count(each => ends_inward(each, point))
    }

    invariant every corner in corners {
      (corner.open_side is :left) == opens_left(@region, corner.point)
    }

    proof unfold is_true_edge(edge, @region)
    Wall { x, min_y, max_y, inside } = edge.wall
    if edge.is_bottom_inward {
      corners.push(InwardCorner { point: Point { x, y: min_y }, open_side: inside })
    }

    if edge.is_top_inward {
      corners.push(InwardCorner { point: Point { x, y: max_y }, open_side: inside })
    }
  }

  prove every point: Point {
    corners.count(corner => corner.point == point) == Int(is_inward_corner(@region, point))
  } by {
    one_edge_has_corner(self, point)
  }

  spec points = corners.map(corner => corner.point)
  prove every point: Point {
    points.count(each => each == point) == corners.count(corner => corner.point == point)
  }

  proof have_no_repeats(points)
  corners
}

// Both of the cells to the left of the point are inside.
pub spec fn opens_left(region: Region, point: Point) -> Bool {
  is_filled(region, point.x - 1, point.y) and is_filled(region, point.x - 1, point.y - 1)
}

spec fn starts_inward(edge: Edge, point: Point) -> Bool {
  edge.is_bottom_inward and edge.wall.x == point.x and edge.wall.min_y == point.y
}

spec fn ends_inward(edge: Edge, point: Point) -> Bool {
  edge.is_top_inward and edge.wall.x == point.x and edge.wall.max_y == point.y
}

// Returns the boundary of the polygon with x and y swapped.
pub fn Boundary.image_of(original: Polygon) -> Boundary {
  proved require is_sound(original)

  claim is_image_of(result.region, :polygon(original))

  polygon = original.transposed()
  proof image_is_sound(polygon, original)
  prove every x: Int {
    every y: Int {
      is_filled(:polygon(polygon), y, x) == is_filled(:polygon(original), x, y)
    }
  } by {
    inside_is_mirrored(polygon, original, x, y)
  }

  traced = trace_edges(polygon)
  prove every index, edge in traced.edges { is_true_edge(edge, :polygon(polygon)) } by {
    ring_edge_is_true(edge, polygon, traced.rings[index])
  }

  Boundary { region: proof_only(:polygon(polygon)), edges: traced.edges }
}

// The same, of a floor.
pub fn Boundary.image_of_floor(original: Floor, region: ProofOnly<Region>) -> Boundary {
  proved require is_floor_of(original, region)

  claim is_image_of(result.region, region)

  floor = original.transposed()
  Boundary.of_floor(floor, proof_only(:area(:floor(floor))))
}
