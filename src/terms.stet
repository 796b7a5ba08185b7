// The terms in which the package's claims are stated. They use none of its code.

import ./problems { EdgeId }
import ./shapes { Point, Polygon }

// The point that follows `ring[index]`.
pub spec fn next_point(ring: [Point], index: Int) -> Point { ring[(index + 1) % ring.size] }

pub spec fn is_slanted_at(ring: [Point], index: Int) -> Bool {
  0 <= index < ring.size
    and ring[index].x != next_point(ring, index).x
    and ring[index].y != next_point(ring, index).y
}

// Whether the polygon has this edge, and it's neither horizontal nor vertical.
pub spec fn is_slanted(polygon: Polygon, edge: EdgeId) -> Bool {
  match edge.ring {
    :outline => is_slanted_at(polygon.outline, edge.index)
    :hole(hole) => hole < polygon.holes.size and is_slanted_at(polygon.holes[hole], edge.index)
  }
}
