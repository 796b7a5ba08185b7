// Finds the faults in a polygon's edges, as the caller numbered them.

import ./problems { EdgeId }
import ./shapes { Point, Polygon, edge_end }

// Returns the first edge that is neither horizontal nor vertical. The outline is searched first.
pub fn find_slanted(polygon: Polygon) -> EdgeId? {
  if first_slanted(polygon.outline) is some(index) { return EdgeId { ring: :outline, index } }
  for hole, ring in polygon.holes {
    if first_slanted(ring) is some(index) { return EdgeId { ring: :hole(hole), index } }
  }

  none
}

fn first_slanted(ring: [Point]) -> Size? {
  for index, start in ring {
    end = edge_end(ring, index)
    if start.x != end.x and start.y != end.y { return index }
  }

  none
}
