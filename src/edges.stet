// Finds the faults in a polygon's edges, as the caller numbered them.

import ./overlap { Patch, find_overlap }
import ./problems { EdgeId, Problem, RingId }
import ./shapes { Point, Polygon, edge_end }
import ./terms { is_slanted, is_slanted_at }

// Returns the first edge that is neither horizontal nor vertical. The outline is searched first.
pub fn find_slanted(polygon: Polygon) -> EdgeId? {
  claim if result is some(found) { is_slanted(polygon, found) }
  claim if result is none {
    every edge: EdgeId { not is_slanted(polygon, edge) }
  }

  if first_slanted(polygon.outline) is some(index) { return EdgeId { ring: :outline, index } }
  for hole, ring in polygon.holes {
    if first_slanted(ring) is some(index) { return EdgeId { ring: :hole(hole), index } }
  }

  none
}

fn first_slanted(ring: [Point]) -> Size? {
  claim if result is some(found) { is_slanted_at(ring, found) }
  claim every earlier in 0..(result else ring.size) { not is_slanted_at(ring, earlier) }

  for index, start in ring {
    end = edge_end(ring, index)
    if start.x != end.x and start.y != end.y { return index }
  }

  none
}

// The grid points of an edge, apart from the one where the next edge starts. A polygon's edges
// touch exactly if two of these overlap.
type Footprint { edge: EdgeId, points: Patch }

// Fails unless each ring goes around some area, and touches neither itself nor another. No edge may
// be slanted.
pub fn check_simple(polygon: Polygon) {
  var footprints = footprints_of(polygon.outline, :outline)
  for hole, ring in polygon.holes { footprints.append(footprints_of(ring, :hole(hole))) }

  if find_overlap(footprints.map(footprint => footprint.points)) is some((first, second)) {
    fail Problem.edges_touch(footprints[first].edge, footprints[second].edge)
  }
}

fn footprints_of(ring: [Point], id: RingId) -> List<Footprint> {
  var footprints = List<Footprint>()
  for index, start in ring {
    end = edge_end(ring, index)
    if start == end { continue }

    last = Point { x: step_toward(end.x, start.x), y: step_toward(end.y, start.y) }
    footprints.push(Footprint {
      edge: EdgeId { ring: id, index },
      points: Patch.between(start, last),
    })
  }

  if footprints.size < 4 { fail Problem.too_few_edges(id) }
  footprints
}

fn step_toward(from: Int, to: Int) -> Int {
  if from < to { from + 1 } else if from > to { from - 1 } else { from }
}
