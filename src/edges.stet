// Finds the faults in a polygon's edges, as the caller numbered them.

import ./overlap { Patch, find_overlap }
import ./problems { EdgeId, Problem, RingId }
import ./shapes { Point, Polygon, edge_end }
import ./terms {
  comes_before, edge_count, is_short, is_slanted, is_slanted_at, next_point, passes, ring_number,
  ring_of, touch, touch_at,
}

// Returns the first edge that is neither horizontal nor vertical. The outline is searched first.
pub fn find_slanted(polygon: Polygon) -> EdgeId? {
  claim if result is some(found) { is_slanted(polygon, found) }
  claim every edge: EdgeId {
    if is_slanted(polygon, edge) { result is some(found) and not comes_before(edge, found) }
  }

  if first_slanted(polygon.outline) is some(index) { return EdgeId { ring: :outline, index } }
  for hole, ring in polygon.holes {
    if first_slanted(ring) is some(index) { return EdgeId { ring: :hole(hole), index } }
  }

  none
}

fn first_slanted(ring: [Point]) -> Size? {
  claim if result is some(found) { is_slanted_at(ring, found) }
  claim every earlier in 0..(result else ring.size) { not is_slanted_at(ring, earlier) }

  for index, start in ring {
    end = edge_end(ring, index)
    if start.x != end.x and start.y != end.y { return index }
  }

  none
}

// The grid points of an edge, apart from the one where the next edge starts. A polygon's edges
// touch exactly if two of these overlap.
type Footprint { edge: EdgeId, points: Patch }

// Fails unless each ring goes around some area, and touches neither itself nor another.
pub fn check_simple(polygon: Polygon) {
  proved require every edge: EdgeId { not is_slanted(polygon, edge) }

  claim succeeds or fails :too_few_edges(_) or fails :edges_touch(_, _)
  claim if fails :too_few_edges(id) { is_short(polygon, id) }
  claim if fails :edges_touch(first, second) { touch(polygon, first, second) }
  claim every id: RingId {
    if is_short(polygon, id) { fails :too_few_edges(_) }
  }

  claim if succeeds {
    every a: EdgeId {
      every b: EdgeId { not touch(polygon, a, b) }
    }
  }

  prove every index in 0..polygon.outline.size {
    not is_slanted(polygon, EdgeId { ring: :outline, index })
  }

  var footprints = footprints_of(polygon.outline, :outline)
  for hole, ring in polygon.holes {
    invariant are_in_order(footprints)
    invariant every footprint in footprints {
      ring_number(footprint.edge.ring) <= hole
        and is_footprint(footprint, ring_of(polygon, footprint.edge.ring))
    }

    invariant every edge: EdgeId {
      if ring_number(edge.ring) <= hole and is_edge(ring_of(polygon, edge.ring), edge.index) {
        any footprint in footprints { footprint.edge == edge }
      }
    }

    invariant every id: RingId {
      if ring_number(id) <= hole { not is_short(polygon, id) }
    }

    prove every index in 0..ring.size {
      not is_slanted(polygon, EdgeId { ring: :hole(hole), index })
    }

    footprints.append(footprints_of(ring, :hole(hole)))
  }

  if find_overlap(footprints.map(footprint => footprint.points)) is some((first, second)) {
    spec (a, b) = (footprints[first].points, footprints[second].points)
    spec shared = Point { x: max(a.min_x, b.min_x), y: max(a.min_y, b.min_y) }
    prove touch_at(polygon, footprints[first].edge, footprints[second].edge, shared)

    fail Problem.edges_touch(footprints[first].edge, footprints[second].edge)
  }
}

spec fn is_edge(ring: [Point], index: Int) -> Bool {
  0 <= index < ring.size and ring[index] != next_point(ring, index)
}

spec fn is_footprint(footprint: Footprint, ring: [Point]) -> Bool {
  Patch { min_x, min_y, max_x, max_y } = footprint.points
  every point: Point {
    passes(ring, footprint.edge.index, point.x, point.y)
      == (min_x <= point.x <= max_x and min_y <= point.y <= max_y)
  }
}

spec fn are_in_order(footprints: [Footprint]) -> Bool {
  every j in 0..footprints.size {
    every i in 0..j { comes_before(footprints[i].edge, footprints[j].edge) }
  }
}

fn footprints_of(ring: [Point], id: RingId) -> List<Footprint> {
  proved require every index in 0..ring.size { not is_slanted_at(ring, index) }

  claim if edge_count(ring) < 4 { fails :too_few_edges(named) and named == id } else { succeeds }
  claim if succeeds {
    are_in_order(result)
      and every footprint in result { footprint.edge.ring == id and is_footprint(footprint, ring) }
  }

  claim if succeeds {
    every index in 0..ring.size {
      if is_edge(ring, index) {
        any footprint in result { footprint.edge.index == index }
      }
    }
  }

  var footprints = List<Footprint>()
  for index, start in ring {
    invariant footprints.size == range_list(0, index).count(at => ring[at] != next_point(ring, at))
    invariant every footprint in footprints {
      footprint.edge.ring == id and footprint.edge.index < index and is_footprint(footprint, ring)
    }

    end = edge_end(ring, index)
    if start == end { continue }

    last = Point { x: step_toward(end.x, start.x), y: step_toward(end.y, start.y) }
    footprints.push(Footprint {
      edge: EdgeId { ring: id, index },
      points: Patch.between(start, last),
    })
  }

  if footprints.size < 4 { fail Problem.too_few_edges(id) }
  footprints
}

fn step_toward(from: Int, to: Int) -> Int {
  if from < to { from + 1 } else if from > to { from - 1 } else { from }
}
