// Finds a region's chords. An inward corner has at most one each way, so two chords that run the
// same way never meet.

import ./boundary { Boundary, opens_left }
import ./matching { are_parallel }
import ./pool { is_poolable, is_poolable_transposed }
import ./proofs/regions {
  can_be_cut, chord_is_mirrored, is_image_of, nothing_is_at_right, nothing_is_at_top,
  nothing_is_off_grid,
}
import ./shapes { Chord, Point, Region }
import ./terms { is_chord_of, is_horizontal, is_filled, is_inward_corner, lists_chords }
import ./tracing { edges_never_overlap, ray_is_clear }
import ./walls { cast_left, is_first_hit }

part proofs/chords

pub fn find_horizontal(boundary: Boundary) -> List<Chord> {
  claim never panics
  claim terminates
  claim lists_chords(result, boundary.region, true)

  spec region = boundary.region
  walls = boundary.walls()
  origins = boundary.inward_corners()
    .filter(corner => corner.open_side is :left)
    .map(corner => corner.point)

  prove origins.all_distinct(point => point)
  prove every point: Point {
    origins.has(point) == (is_inward_corner(region, point) and opens_left(region, point))
  }

  proof edges_never_overlap(boundary.edges, region)

  var found = List<Chord>()
  for ray, hit in cast_left(walls, origins) {
    invariant found.all_distinct(chord => chord)
    invariant every chord: Chord {
      found.has(chord)
        == (origins[..ray].has(chord.to) and is_horizontal(chord) and is_chord_of(region, chord))
    }

    origin = origins[ray]
    proof ray_finds_chord(boundary, origin, hit)
    wall = walls[hit else panic("a ray inside a region hits a wall")]

    // A ray from the inside can only reach the end of a wall if that's an inward corner.
    if origin.y == wall.min_y or origin.y == wall.max_y {
      found.push(Chord { from: Point { x: wall.x, y: origin.y }, to: origin })
    }
  }

  found
}

// `image` is the region's boundary with x and y swapped.
pub fn find_vertical(image: Boundary, region: ProofOnly<Region>) -> List<Chord> {
  proved require is_image_of(image.region, region)

  claim never panics
  claim terminates
  claim lists_chords(result, region, false)

  across = find_horizontal(image)
  found = across.map(chord => chord.transposed())
  prove every chord: Chord {
    found.has(chord) == (not is_horizontal(chord) and is_chord_of(region, chord))
  } by {
    chord_is_mirrored(image.region, region, chord)
  }

  found
}
