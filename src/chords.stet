// Finds a polygon's chords. An inward corner has at most one each way, so two chords that run the
// same way never meet.

import ./boundary { Boundary }
import ./shapes { Chord, Point }
import ./walls { cast_left }

pub fn find_horizontal(boundary: Boundary) -> List<Chord> {
  walls = boundary.walls()
  origins = boundary.inward_corners()
    .filter(corner => corner.open_side is :left)
    .map(corner => corner.point)

  var found = List<Chord>()
  for ray, hit in cast_left(walls, origins) {
    origin = origins[ray]
    wall = walls[hit else panic("a ray inside a polygon hits a wall")]

    // A ray from the inside can only reach the end of a wall if that's an inward corner.
    if origin.y == wall.min_y or origin.y == wall.max_y {
      found.push(Chord { from: Point { x: wall.x, y: origin.y }, to: origin })
    }
  }

  found
}

pub fn find_vertical(boundary: Boundary) -> List<Chord> {
  find_horizontal(boundary.transposed())
    .map(chord => Chord { from: chord.from.transposed(), to: chord.to.transposed() })
}
