// Vertical walls, and the horizontal rays that hit them.

import sorted { SortedMap }
import ./shapes { Point }

pub type Side = left | right

// A vertical line that has the polygon's inside on one side. It includes both of its ends.
pub data Wall { x: Int, min_y: Int, max_y: Int, inside: Side } where min_y < max_y

// Returns, for each origin, the index of the nearest wall that's strictly to its left. No two walls
// may touch.
pub fn cast_left(walls: [Wall], origins: [Point]) -> List<Size?> {
  var waiting = List.filled_by(walls.size, index => index)
  waiting.sort_by_int(index => walls[index].min_y)
  waiting.reverse()

  var rays = List.filled_by(origins.size, index => index)
  rays.sort_by_int(ray => origins[ray].y)

  // The sweep goes upward. A wall that it has passed is only removed when a ray reaches it.
  var started = SortedMap<Int, Int>.new(), hits = List<Size?>.filled(origins.size, none)
  for ray in rays {
    origin = origins[ray]
    while waiting.last() is some(index) and walls[index].min_y <= origin.y {
      _ = started.put(walls[index].x, index)
      _ = waiting.pop()
    }

    while value_before(started, origin.x) is some(index) {
      if walls[index].max_y >= origin.y {
        hits[ray] = index
        break
      }

      _ = started.remove(walls[index].x)
    }
  }

  hits
}

fn value_before(map: SortedMap<Int, Int>, limit: Int) -> Int? {
  for entry in map.iter().less_than(limit).descending() { return entry.value }
  none
}
