// Finds a polygon's chords. An inward corner has at most one each way, so two chords that run the
// same way never meet.

import ./boundary { Boundary, is_true_edge, opens_left }
import ./matching { are_parallel }
import ./pool { is_upright_chord }
import ./proofs/mirror { inside_is_mirrored, mirrors }
import ./proofs/nesting { nothing_is_at_top, nothing_is_off_grid }
import ./shapes { Chord, Point, Polygon }
import ./terms {
  has_sound_edges, is_chord_of, is_horizontal, is_inside, is_inward_corner, lists_chords,
}
import ./tracing { edges_never_overlap, ray_is_clear }
import ./walls { cast_left, is_first_hit }

part proofs/chords

pub fn find_horizontal(boundary: Boundary) -> List<Chord> {
  claim never panics
  claim terminates
  claim lists_chords(result, boundary.polygon, true)

  spec polygon = boundary.polygon
  walls = boundary.walls()
  origins = boundary.inward_corners()
    .filter(corner => corner.open_side is :left)
    .map(corner => corner.point)

  prove origins.all_distinct(point => point)
  prove every point: Point {
    origins.has(point) == (is_inward_corner(polygon, point) and opens_left(polygon, point))
  }

  proof edges_never_overlap(boundary.edges, polygon)

  var found = List<Chord>()
  for ray, hit in cast_left(walls, origins) {
    invariant found.all_distinct(chord => chord)
    invariant every chord: Chord {
      found.has(chord)
        == (origins[..ray].has(chord.to) and is_horizontal(chord) and is_chord_of(polygon, chord))
    }

    origin = origins[ray]
    proof ray_finds_chord(boundary, origin, hit)
    wall = walls[hit else panic("a ray inside a polygon hits a wall")]

    // A ray from the inside can only reach the end of a wall if that's an inward corner.
    if origin.y == wall.min_y or origin.y == wall.max_y {
      found.push(Chord { from: Point { x: wall.x, y: origin.y }, to: origin })
    }
  }

  found
}

pub fn find_vertical(boundary: Boundary) -> List<Chord> {
  claim never panics
  claim terminates
  claim lists_chords(result, boundary.polygon, false)

  image = boundary.transposed()
  across = find_horizontal(image)
  found = across.map(chord => chord.transposed())
  prove every chord: Chord {
    found.has(chord) == (not is_horizontal(chord) and is_chord_of(boundary.polygon, chord))
  } by {
    chord_is_mirrored(image.polygon, boundary.polygon, chord)
  }

  found
}
