// Vertical walls, and the horizontal rays that hit them.

import sorted { SortedMap }
import ./maps { last_at_most, put_entry }
import ./shapes { Point }

pub type Side = left | right

// A vertical line that has a region's inside on one side. It includes both of its ends.
pub data Wall { x: Int, min_y: Int, max_y: Int, inside: Side } where min_y < max_y

// Walls may meet end to end, but share no more than that.
pub spec fn never_overlap(walls: [Wall]) -> Bool {
  every i, a in walls {
    every j, b in walls {
      i == j or a.x != b.x or a.max_y <= b.min_y or b.max_y <= a.min_y
    }
  }
}

pub spec fn is_in_line(wall: Wall, origin: Point) -> Bool {
  wall.x < origin.x and wall.min_y <= origin.y <= wall.max_y
}

pub spec fn is_first_hit(walls: [Wall], origin: Point, hit: Size?) -> Bool {
  index = hit else return not any wall in walls { is_in_line(wall, origin) }
  index < walls.size and is_in_line(walls[index], origin) and every wall in walls {
    if is_in_line(wall, origin) { wall.x <= walls[index].x }
  }
}

// Returns, for each origin, the index of the nearest wall that's strictly to its left.
pub fn cast_left(walls: [Wall], origins: [Point]) -> List<Size?> {
  claim never panics
  claim terminates
  claim result.size == origins.size
  claim if never_overlap(walls) {
    every ray, origin in origins { is_first_hit(walls, origin, result[ray]) }
  }

  var rising = List.filled_by(walls.size, index => index)
  rising.sort_by_int(index => walls[index].min_y)

  var rays = List.filled_by(origins.size, index => index)
  rays.sort_by_int(ray => origins[ray].y)

  // The sweep goes upward. A wall that it has passed is only removed when a ray reaches it.
  var started = SortedMap<Int, Int>.new(), count = 0
  var hits = List<Size?>.filled(origins.size, none)
  for done, ray in rays {
    invariant hits.size == origins.size and 0 <= count <= rising.size
    invariant if never_overlap(walls) {
      every at in 0..done { is_first_hit(walls, origins[rays[at]], hits[rays[at]]) }
    }

    invariant if done < rays.size {
      is_front(started, walls, rising, count, origins[rays[done]].y)
    }

    origin = origins[ray]
    while count < rising.size and walls[rising[count]].min_y <= origin.y {
      invariant is_front(started, walls, rising, count, origin.y)

      put_entry(edit started, walls[rising[count]].x, rising[count])
      count += 1
    }

    var hit: Size? = none
    loop {
      invariant is_front(started, walls, rising, count, origin.y) and hit is none
      decreases started.size

      if origin.x == Int.min_value() { break }  // No wall can be further left.
      (x, index) = last_at_most(started, origin.x - 1) else break
      if walls[index].max_y >= origin.y {
        hit = index
        break
      }

      _ = started.remove(x)
    }

    prove every at in 0..rising.size {
      if is_in_line(walls[rising[at]], origin) { at < count }
    }

    prove every index in 0..walls.size { rising.has(index) }
    prove if never_overlap(walls) { is_first_hit(walls, origin, hit) }
    hits[ray] = hit
  }

  prove every ray in 0..origins.size { rays.has(ray) }
  hits
}

// Of the first `count` walls in `rising`, the map has under each x the highest, if that reaches
// `y`.
spec fn is_front(
  map: SortedMap<Int, Int>,
  walls: [Wall],
  rising: [Int],
  count: Int,
  y: Int,
) -> Bool {
  map.is_valid()
    and 0 <= map.size <= count <= rising.size
    and (every index in rising { 0 <= index < walls.size })
    and (every x: Int {
      if map.get(x) is some(index) {
        0 <= index < walls.size
          and walls[index].x == x
          and walls[index].min_y <= y
          and (count == rising.size or walls[index].min_y <= walls[rising[count]].min_y)
      }
    })
    and every at in 0..count {
      wall = walls[rising[at]]
      if never_overlap(walls) and wall.max_y >= y {
        map.get(wall.x) is some(index) and walls[index].max_y >= wall.max_y
      }
    }
}
