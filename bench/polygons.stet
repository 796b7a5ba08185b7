// Large polygons that are hard in different ways.

import random
import rectangles { Polygon }

fn box(x: Int, y: Int, side: Int) -> List<(Int, Int)> {
  [(x, y), (x + side, y), (x + side, y + side), (x, y + side)]
}

// It has no chords.
pub fn staircase(steps: Int) -> Polygon {
  var outline: List<(Int, Int)> = [(steps, steps), (0, steps)]
  for step in 0..steps { outline.extend([(step, step), (step + 1, step)]) }
  Polygon.of(outline)
}

// A square with teeth on each side, in which each long horizontal chord crosses each long vertical
// one.
pub fn gear(teeth: Int) -> Polygon {
  side = 2 * teeth + 1
  var edge: List<(Int, Int)> = [(0, 0)], outline = List<(Int, Int)>()
  for x in 1..side by 2 { edge.extend([(x, 0), (x, -1), (x + 1, -1), (x + 1, 0)]) }
  for _ in 0..4 {
    outline.extend(edge)
    edge = edge.map(((x, y)) => (side - y, x))
  }

  Polygon.of(outline)
}

// A lattice of square holes. If some are left out, the matching has to find long paths.
pub fn sieve(rows: Int, percent_kept: Int) -> Polygon {
  var rng = random.new(1), holes = List<List<(Int, Int)>>()
  for row in 0..rows {
    for column in 0..rows {
      if rng.below(100) < percent_kept { holes.push(box(2 * column + 1, 2 * row + 1, 1)) }
    }
  }

  rng.shuffle(edit holes)
  Polygon.of(box(0, 0, 2 * rows + 1), holes)
}

// A square with a hole at each cell clear of its edge where x + 3y is a multiple of 8.
pub fn perforated_sheet(side: Int) -> Polygon {
  var holes = List<List<(Int, Int)>>()
  for y in 1..side - 1 {
    for x in 1..side - 1 {
      if (x + 3 * y) % 8 == 0 { holes.push(box(x, y, 1)) }
    }
  }

  Polygon.of(box(0, 0, side), holes)
}
