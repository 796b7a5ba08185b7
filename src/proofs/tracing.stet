part of tracing

proof fn run_is_edge(
  runs: [Run],
  ring: [Point],
  id: RingId,
  before: Int,
  index: Int,
  after: Int,
  edge: Edge,
) {
  require is_simple(ring), retrace(runs, ring)
  require 0 <= before < runs.size, 0 <= index < runs.size, 0 <= after < runs.size
  require turns_into(runs[before], runs[index]), turns_into(runs[index], runs[after])
  require runs[index].from.x == runs[index].to.x
  require edge == edge_between(
    runs[before],
    runs[index],
    runs[after],
    is_counterclockwise(ring) == (id is :outline),
  )

  claim is_edge_of(edge, ring, id)

  (from, to, heading) = (runs[index].from, runs[index].to, runs[index].heading())
  prove every y in edge.wall.min_y..edge.wall.max_y {
    is_allowed_by(ring, id, from.x - 1, y) == (edge.wall.inside is :left)
      and is_allowed_by(ring, id, from.x, y) == (edge.wall.inside is :right)
  } by {
    step = Step { x: from.x, y: if heading is :north { y } else { y + 1 }, heading }
    takes_step(runs, ring, index, step)
    keeps_inside_on_one_hand(ring, step.x, step.y, heading)
    steps_part_cells(ring, from.x, y)
  }

  takes_its_steps(runs, ring, before)
  takes_its_steps(runs, ring, index)
  takes_its_steps(runs, ring, after)
  look_around(ring, from.x, from.y)
  look_around(ring, to.x, to.y)
}

pub proof fn count_edges_beside(edges: [Edge], region: Region, x: Int, y: Int) {
  require line_the_walls(edges, region), x <= Int.max_value(), y <= Int.max_value()

  claim edges.count(edge => is_beside(edge.wall, x, y)) == Int(has_wall_beside(region, x, y))

  nothing_is_off_grid(region, x, y)
  nothing_is_off_grid(region, x - 1, y)
}

pub proof fn edges_never_overlap(edges: [Edge], region: Region) {
  require line_the_walls(edges, region)

  claim never_overlap(edges.map(edge => edge.wall))

  prove every i, a in edges {
    every j, b in edges {
      i == j or a.wall.x != b.wall.x or a.wall.max_y <= b.wall.min_y or b.wall.max_y <= a.wall.min_y
    }
  } by {
    count_edges_beside(edges, region, a.wall.x, max(a.wall.min_y, b.wall.min_y))
  }
}

// A ray passes no wall before the one that it hits, in the row of cells above it or the one below.
pub proof fn ray_is_clear(
  edges: [Edge],
  region: Region,
  origin: Point,
  hit: Size?,
  x: Int,
  y: Int,
) {
  require line_the_walls(edges, region), is_first_hit(edges.map(edge => edge.wall), origin, hit)
  require hit is not some(index) or edges[index].wall.x < x,
    x < origin.x,
    origin.y - 1 <= y <= origin.y

  claim not has_wall_beside(region, x, y)

  count_edges_beside(edges, region, x, y)
}
