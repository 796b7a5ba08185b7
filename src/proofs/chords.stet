part of chords

proof fn ray_stays_inside(boundary: Boundary, origin: Point, hit: Size?, x: Int) {
  require opens_left(boundary.region, origin),
    is_first_hit(boundary.edges.map(edge => edge.wall), origin, hit)
  require hit is not some(index) or boundary.edges[index].wall.x <= x, x < origin.x
  decreases origin.x - x

  claim is_filled(boundary.region, x, origin.y) and is_filled(boundary.region, x, origin.y - 1)

  if x + 1 < origin.x {
    ray_stays_inside(boundary, origin, hit, x + 1)
    ray_is_clear(boundary.edges, boundary.region, origin, hit, x + 1, origin.y)
    ray_is_clear(boundary.edges, boundary.region, origin, hit, x + 1, origin.y - 1)
  }
}

// A horizontal chord ends at the origin just if the ray hits the end of a wall, where it starts.
proof fn ray_finds_chord(boundary: Boundary, origin: Point, hit: Size?) {
  require is_inward_corner(boundary.region, origin), opens_left(boundary.region, origin)
  require is_first_hit(boundary.edges.map(edge => edge.wall), origin, hit)

  spec region = boundary.region

  claim hit is not none
  claim if hit is some(index) {
    wall = boundary.edges[index].wall
    every chord: Chord {
      if chord.to == origin and is_horizontal(chord) {
        is_chord_of(region, chord)
          == (chord.from.x == wall.x and (origin.y == wall.min_y or origin.y == wall.max_y))
      }
    }
  }

  if hit is some(index) {
    left = boundary.edges[index].wall.x
    prove every x in left..origin.x {
      is_filled(region, x, origin.y) and is_filled(region, x, origin.y - 1)
    } by {
      ray_stays_inside(boundary, origin, hit, x)
    }
  } else {
    // A ray that hit nothing would still be inside when it left the grid.
    ray_stays_inside(boundary, origin, hit, Int.min_value() - 1)
    nothing_is_off_grid(region, Int.min_value() - 1, origin.y)
  }
}

pub proof fn chords_are_parallel(horizontals: [Chord], verticals: [Chord], region: Region) {
  require lists_chords(horizontals, region, true), lists_chords(verticals, region, false)
  require can_be_cut(region)

  claim are_parallel(horizontals, verticals)

  prove every chord in horizontals { is_poolable_transposed(chord) } by {
    nothing_is_at_right(region, chord.to.y)
    nothing_is_at_right(region, chord.to.y - 1)
  }

  prove every chord in verticals { is_poolable(chord) } by {
    nothing_is_at_top(region, chord.to.x)
    nothing_is_at_top(region, chord.to.x - 1)
  }
}
