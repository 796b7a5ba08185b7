// A polygon that has been checked, in the form that the cutting works on. Here x grows to the right
// and y grows upward.

import ./edges
import ./problems { EdgeId, Problem, RingId }
import ./shapes { Point, Polygon, edge_end }
import ./terms { comes_before, is_short, is_slanted, touch }
import ./walls { Side, Wall, cast_left }

// The outline comes first, and then the holes. A ring has only its corners, and runs so that the
// polygon's inside is on its left.
pub type Boundary { rings: List<List<Point>> }

// A corner at which the inside spans 270 degrees. `open_side` is the way that a horizontal cut from
// it would go.
pub data InwardCorner { point: Point, open_side: Side }

pub fn Boundary.of(polygon: Polygon) -> Boundary {
  claim every edge: EdgeId {
    if is_slanted(polygon, edge) { fails :slanted_edge(_) }
  }

  claim if fails :slanted_edge(named) { is_slanted(polygon, named) }
  claim every edge: EdgeId {
    if fails :slanted_edge(named) and comes_before(edge, named) { not is_slanted(polygon, edge) }
  }

  // Short rings are looked for next, and then edges that touch.
  claim if fails :too_few_edges(named) { is_short(polygon, named) }
  claim every ring: RingId {
    if is_short(polygon, ring) { fails :slanted_edge(_) or fails :too_few_edges(_) }
  }

  claim if fails :edges_touch(first, second) { touch(polygon, first, second) }
  claim every a: EdgeId {
    every b: EdgeId {
      if touch(polygon, a, b) {
        fails :slanted_edge(_) or fails :too_few_edges(_) or fails :edges_touch(_, _)
      }
    }
  }

  if edges.find_slanted(polygon) is some(edge) { fail Problem.slanted_edge(edge) }
  edges.check_simple(polygon)

  var rings: List<List<Point>> = [counterclockwise_corners(polygon.outline)]
  for hole in polygon.holes { rings.push(counterclockwise_corners(hole).reversed()) }
  check_holes_are_inside(rings)
  Boundary { rings }
}

// Returns the vertical edges.
pub fn Boundary.walls(self) -> List<Wall> { @rings.flat_map(ring => walls_of(ring)) }

pub fn Boundary.inward_corners(self) -> List<InwardCorner> {
  var corners = List<InwardCorner>()
  for ring in @rings {
    for index, point in ring {
      if turn_at(ring, index) > 0 { continue }

      is_rising = point_before(ring, index).y < edge_end(ring, index).y
      corners.push(InwardCorner { point, open_side: if is_rising { :left } else { :right } })
    }
  }

  corners
}

// Returns the boundary with x and y swapped. That mirrors the rings, so each is reversed too.
pub fn Boundary.transposed(self) -> Boundary {
  Boundary { rings: @rings.map(ring => ring.map(point => point.transposed()).reversed()) }
}

fn counterclockwise_corners(ring: [Point]) -> List<Point> {
  var points = List<Point>(), corners = List<Point>(), total_turn = 0
  for index, point in ring {
    if point != edge_end(ring, index) { points.push(point) }
  }

  for index, point in points {
    turn = turn_at(points, index)
    if turn != 0 { corners.push(point) }
    total_turn += turn
  }

  if total_turn < 0 { corners.reverse() }
  corners
}

// Returns 1 for a left turn, -1 for a right turn and 0 for none.
fn turn_at(ring: [Point], index: Int) -> Int {
  (before, point, after) = (point_before(ring, index), ring[index], edge_end(ring, index))
  direction(before.x, point.x) * direction(point.y, after.y)
    - direction(before.y, point.y) * direction(point.x, after.x)
}

// This is the sign of `to - from`, which might overflow if it were worked out.
fn direction(from: Int, to: Int) -> Int { Int(from < to) - Int(to < from) }

fn point_before(ring: [Point], index: Int) -> Point {
  ring[if index == 0 { ring.size - 1 } else { index - 1 }]
}

fn walls_of(ring: [Point]) -> List<Wall> {
  var found = List<Wall>()
  for index, start in ring {
    end = edge_end(ring, index)
    if start.y < end.y {
      found.push(Wall { x: start.x, min_y: start.y, max_y: end.y, inside: :left })
    } else if end.y < start.y {
      found.push(Wall { x: start.x, min_y: end.y, max_y: start.y, inside: :right })
    }
  }

  found
}

// Looking left from its leftmost corner, a hole has to see the inner face of the outline or the
// outer face of a hole. That other hole reaches further left and is in the same region, so if every
// hole passes, they all lead back to the outline.
fn check_holes_are_inside(rings: [List<Point>]) {
  var all_walls = List<Wall>(), ring_of_wall = List<Size>()
  for index, ring in rings {
    all_walls.append(walls_of(ring))
    ring_of_wall.grow_to(all_walls.size, index)
  }

  leftmost = rings[1..].map(hole => hole.min() else panic("a checked ring has corners"))
  for hole, hit in cast_left(all_walls, leftmost) {
    wall = hit else fail Problem.hole_outside(hole)
    if all_walls[wall].inside is :right { continue }
    if ring_of_wall[wall] == 0 { fail Problem.hole_outside(hole) }
    fail Problem.hole_in_hole(hole, ring_of_wall[wall] - 1)
  }
}
