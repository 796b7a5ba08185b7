// Finds a polygon's vertical edges, and which side of each the inside is on.

import ./problems { RingId }
import ./proofs/jordan {
  is_counterclockwise, is_simple, keeps_inside_on_one_hand, look_around, steps_part_cells,
}
import ./proofs/nesting { all_steps_beside, is_allowed_by, ring_is_simple, steps_make_walls }
import ./proofs/regions { has_wall_beside, nothing_is_off_grid }
import ./proofs/steps { steps_beside }
import ./proofs/turning { bulge, bulges, bulges_add_up }
import ./runs { Run, Step, retrace, runs_of, takes_its_steps, takes_step, turns_into }
import ./shapes { Point, Polygon, Region }
import ./terms { has_ring, has_sound_edges, is_filled, ring_of }
import ./walls { Side, Wall, is_first_hit, never_overlap }

part proofs/tracing

// A vertical edge from one corner to the next. A corner is inward if the inside spans 270 degrees.
pub data Edge { wall: Wall, is_bottom_inward: Bool, is_top_inward: Bool }

// A polygon's vertical edges, and for each one, the ring that it's on.
pub data Tracing { edges: List<Edge>, rings: List<RingId> }

// Whether the wall runs along the left side of the cell (x, y).
pub spec fn is_beside(wall: Wall, x: Int, y: Int) -> Bool {
  wall.x == x and wall.min_y <= y < wall.max_y
}

// The edge describes the cells that `has` picks: those along it, and those beyond each end. Past
// a corner that isn't inward, the far cell may be picked, since parts may meet diagonally.
pub spec fn describes(edge: Edge, has: fn(Int, Int) -> Bool) -> Bool {
  Wall { x, min_y, max_y, inside } = edge.wall
  (near, far) = if inside is :right { (x, x - 1) } else { (x - 1, x) }
  has(near, min_y - 1) == edge.is_bottom_inward
    and (has(far, min_y - 1) or not edge.is_bottom_inward)
    and has(near, max_y) == edge.is_top_inward
    and (has(far, max_y) or not edge.is_top_inward)
    and every y in min_y..max_y {
      has(x - 1, y) == (inside is :left) and has(x, y) == (inside is :right)
    }
}

pub spec fn is_true_edge(edge: Edge, region: Region) -> Bool {
  opaque
  describes(edge, (x, y) => is_filled(region, x, y))
}

pub spec fn is_edge_of(edge: Edge, ring: [Point], id: RingId) -> Bool {
  opaque
  describes(edge, (x, y) => is_allowed_by(ring, id, x, y))
}

pub spec fn are_on_rings(edges: [Edge], rings: [RingId], polygon: Polygon) -> Bool {
  rings.size == edges.size and every index, id in rings {
    has_ring(polygon, id) and is_edge_of(edges[index], ring_of(polygon, id), id)
  }
}

// Each unit of wall is on exactly one of the edges, and no edge is anywhere else.
pub spec fn line_the_walls(edges: [Edge], region: Region) -> Bool {
  opaque
  every cell: Point {
    edges.count(edge => is_beside(edge.wall, cell.x, cell.y))
      == Int(has_wall_beside(region, cell.x, cell.y))
  }
}

// This is 1 for a left edge whose corners are both outward, and -1 if both are inward. Over a whole
// polygon it adds up to 1, less the number of holes.
pub spec fn euler_share(edge: Edge) -> Int {
  if edge.wall.inside is :right {
    1 - Int(edge.is_bottom_inward) - Int(edge.is_top_inward)
  } else {
    0
  }
}

// Each edge's `inside` is the side that its own ring allows, wherever the other rings are.
pub fn trace_edges(polygon: Polygon) -> Tracing {
  proved require has_sound_edges(polygon)

  claim line_the_walls(result.edges, :polygon(polygon))
  claim result.edges.sum(edge => euler_share(edge)) == 1 - polygon.holes.size
  claim are_on_rings(result.edges, result.rings, polygon)

  var edges = trace_ring(polygon.outline, :outline)
  var rings = List.filled(edges.size, RingId.outline)
  for hole, ring in polygon.holes {
    invariant edges.sum(edge => euler_share(edge)) == 1 - hole
    invariant every cell: Point {
      edges.count(edge => is_beside(edge.wall, cell.x, cell.y))
        == all_steps_beside(polygon, hole, cell.x, cell.y)
    }

    proof ring_is_simple(polygon, :hole(hole))
    edges.append(trace_ring(ring, :hole(hole)))
    rings.grow_to(edges.size, :hole(hole))
  }

  prove every cell: Point {
    edges.count(edge => is_beside(edge.wall, cell.x, cell.y))
      == Int(has_wall_beside(:polygon(polygon), cell.x, cell.y))
  } by {
    steps_make_walls(polygon, cell.x, cell.y)
  }

  Tracing { edges, rings }
}

fn trace_ring(ring: [Point], id: RingId) -> List<Edge> {
  proved require is_simple(ring)

  claim result.sum(edge => euler_share(edge)) == if id is :outline { 1 } else { -1 }
  claim every edge in result { is_edge_of(edge, ring, id) }
  claim every cell: Point {
    result.count(edge => is_beside(edge.wall, cell.x, cell.y)) == steps_beside(ring, cell.x, cell.y)
  }

  runs = runs_of(ring)
  is_inside_on_left = (runs[0].heading() is :east) == (id is :outline)

  var edges = List<Edge>()
  for index, run in runs {
    invariant edges.sum(edge => euler_share(edge))
      == bulges(runs, index, if is_inside_on_left { :south } else { :north })
    invariant every edge in edges { is_edge_of(edge, ring, id) }
    invariant every cell: Point {
      edges.count(edge => is_beside(edge.wall, cell.x, cell.y))
        == runs[..index].count(each => each.has(Step { x: cell.x, y: cell.y, heading: :north }))
          + runs[..index].count(each => each.has(Step {
            x: cell.x,
            y: cell.y + 1,
            heading: :south,
          }))
    }

    if run.from.x != run.to.x { continue }

    before = if index == 0 { runs.size - 1 } else { index - 1 }
    after = if index + 1 == runs.size { 0 } else { index + 1 }
    edge = edge_between(runs[before], run, runs[after], is_inside_on_left)
    proof run_is_edge(runs, ring, id, before, index, after, edge)
    prove euler_share(edge) == bulge(runs, index, if is_inside_on_left { :south } else { :north })
    edges.push(edge)
  }

  proof bulges_add_up(runs, ring)
  edges
}

fn edge_between(before: Run, run: Run, after: Run, is_inside_on_left: Bool) -> Edge {
  require run.from.x == run.to.x

  is_rising = run.from.y < run.to.y
  inside: Side = if is_rising == is_inside_on_left { :left } else { :right }
  (bottom, top) = if is_rising { (run.from, run.to) } else { (run.to, run.from) }
  (bottom_far, top_far) = if is_rising { (before.from, after.to) } else { (after.to, before.from) }

  // At an inward corner, the horizontal edge leads away from the inside.
  Edge {
    wall: Wall { x: bottom.x, min_y: bottom.y, max_y: top.y, inside },
    is_bottom_inward: (bottom_far.x < bottom.x) == (inside is :right),
    is_top_inward: (top_far.x < top.x) == (inside is :right),
  }
}
