// Large polygons that are hard in different ways.

import random
import rectangles { Polygon }

fn box(x: Int, y: Int, side: Int) -> List<(Int, Int)> {
  [(x, y), (x + side, y), (x + side, y + side), (x, y + side)]
}

// It has no chords.
pub fn staircase(steps: Int) -> Polygon {
  var outline: List<(Int, Int)> = [(steps, steps), (0, steps)]
  for step in 0..steps { outline.extend([(step, step), (step + 1, step)]) }
  Polygon.of(outline)
}

// A square with teeth on each side, in which each long horizontal chord crosses each long vertical
// one.
pub fn gear(teeth: Int, holes: [List<(Int, Int)>] = []) -> Polygon {
  side = 2 * teeth + 1
  var edge: List<(Int, Int)> = [(0, 0)], outline = List<(Int, Int)>()
  for x in 1..side by 2 { edge.extend([(x, 0), (x, -1), (x + 1, -1), (x + 1, 0)]) }
  for _ in 0..4 {
    outline.extend(edge)
    edge = edge.map(((x, y)) => (side - y, x))
  }

  Polygon.of(outline, holes)
}

// A lattice of square holes. If some are left out, the matching has to find long paths.
pub fn sieve(rows: Int, percent_kept: Int) -> Polygon {
  var rng = random.new(1), holes = List<List<(Int, Int)>>()
  for row in 0..rows {
    for column in 0..rows {
      if rng.below(100) < percent_kept { holes.push(box(2 * column + 1, 2 * row + 1, 1)) }
    }
  }

  rng.shuffle(edit holes)
  Polygon.of(box(0, 0, 2 * rows + 1), holes)
}

// A shifted lattice, with a hole wherever x and y are in `from..to` and x + 3y is a multiple of 8.
fn perforations(from: Int, to: Int) -> List<List<(Int, Int)>> {
  var holes = List<List<(Int, Int)>>()
  for y in from..to {
    for x in from..to {
      if (x + 3 * y) % 8 == 0 { holes.push(box(x, y, 1)) }
    }
  }

  holes
}

pub fn perforated_sheet(side: Int) -> Polygon {
  Polygon.of(box(0, 0, side), perforations(1, side - 1))
}

// The lattice is a square in the middle, in the way of the gear's long chords.
pub fn perforated_gear(teeth: Int, side: Int) -> Polygon {
  gear(teeth, perforations(teeth - side / 2, teeth + side / 2))
}
