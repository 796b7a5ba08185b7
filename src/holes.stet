// Checks that each hole is inside the outline, and outside the other holes.
//
// Looking left from its leftmost corner, a hole has to see the inner face of the outline or the
// outer face of a hole. That other hole reaches further left and is in the same region, so if every
// hole passes, they all lead back to the outline.

import ./problems { Problem, RingId }
import ./proofs/jordan { look_around }
import ./proofs/nesting {
  left_end, no_ring_without_wall, outer_reaches_further_left, passes_its_points, ring_is_simple,
  seen_from_ring, surrounds_nothing_further_left,
}
import ./shapes { Point, Polygon }
import ./terms {
  has_ring, has_sound_edges, is_in_place, is_sound, is_true_of, lies_in, ring_of, stage, surrounds,
}
import ./tracing { Edge, are_on_rings, edges_never_overlap, line_the_walls, ray_is_clear }
import ./walls { cast_left, is_first_hit }

part proofs/holes

spec fn are_traced(edges: [Edge], polygon: Polygon) -> Bool {
  has_sound_edges(polygon) and line_the_walls(edges, :polygon(polygon))
}

pub fn check_places(polygon: Polygon, edges: [Edge], rings: [RingId]) fails Problem {
  proved require are_traced(edges, polygon) and are_on_rings(edges, rings, polygon)

  claim never panics
  claim terminates
  claim succeeds == is_sound(polygon)
  claim if fails problem { stage(problem) == 4 and is_true_of(problem, polygon) }

  prove every hole in 0..polygon.holes.size { polygon.holes[hole].size > 0 } by {
    ring_is_simple(polygon, :hole(hole))
  }

  prove every hole in polygon.holes { hole.size > 0 }
  leftmost = polygon.holes.map(hole => hole.min() else panic("a checked ring has corners"))
  proof edges_never_overlap(edges, :polygon(polygon))
  for hole, hit in cast_left(edges.map(edge => edge.wall), leftmost) {
    invariant every done in 0..hole { has_support(polygon, done) }

    proof hole_sees(edges, rings, polygon, hole, leftmost[hole], hit)
    index = hit else fail Problem.hole_outside(hole)
    if edges[index].wall.inside is :right {
      prove rests_on(polygon, hole, rings[index])
      continue
    }

    match rings[index] {
      :outline => fail Problem.hole_outside(hole)
      :hole(outer) => fail Problem.hole_in_hole(hole, outer)
    }
  }

  prove every hole in 0..polygon.holes.size { is_in_place(polygon, hole) } by {
    supports_lead_to_outline(polygon, hole)
  }
}

// The hole is in the region that's to the right of a wall of `support`.
spec fn rests_on(polygon: Polygon, hole: Size, support: RingId) -> Bool {
  lies_in(polygon, :hole(hole), support) == (support is :outline)
    and is_next_to(polygon, hole, support)
}

spec fn is_next_to(polygon: Polygon, hole: Size, neighbor: RingId) -> Bool {
  has_ring(polygon, neighbor)
    and left_end(ring_of(polygon, neighbor)) < left_end(ring_of(polygon, :hole(hole)))
    and every other: RingId {
      if has_ring(polygon, other) and other != neighbor and other != :hole(hole) {
        lies_in(polygon, :hole(hole), other) == lies_in(polygon, neighbor, other)
      }
    }
}

spec fn has_support(polygon: Polygon, hole: Size) -> Bool {
  any support: RingId { rests_on(polygon, hole, support) }
}
