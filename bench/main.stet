// Times the package on large polygons that are hard in different ways. The argument is roughly how
// many corners each should have.

import random
import rectangles { Polygon, partition }

fn box(x: Int, y: Int, side: Int) -> List<(Int, Int)> {
  [(x, y), (x + side, y), (x + side, y + side), (x, y + side)]
}

// It has no chords.
fn staircase(steps: Int) -> Polygon {
  var outline: List<(Int, Int)> = [(steps, steps), (0, steps)]
  for step in 0..steps { outline.extend([(step, step), (step + 1, step)]) }
  Polygon.of(outline)
}

// A square with teeth on each side, in which each long horizontal chord crosses each long vertical
// one.
fn gear(teeth: Int) -> Polygon {
  side = 2 * teeth + 1
  var edge: List<(Int, Int)> = [(0, 0)], outline = List<(Int, Int)>()
  for x in 1..side by 2 { edge.extend([(x, 0), (x, -1), (x + 1, -1), (x + 1, 0)]) }
  for _ in 0..4 {
    outline.extend(edge)
    edge = edge.map(((x, y)) => (side - y, x))
  }

  Polygon.of(outline)
}

// A lattice of square holes. If some are left out, the matching has to find long paths.
fn sieve(rows: Int, percent_kept: Int) -> Polygon {
  var rng = random.new(1), holes = List<List<(Int, Int)>>()
  for row in 0..rows {
    for column in 0..rows {
      if rng.below(100) < percent_kept { holes.push(box(2 * column + 1, 2 * row + 1, 1)) }
    }
  }

  rng.shuffle(edit holes)
  Polygon.of(box(0, 0, 2 * rows + 1), holes)
}

fn measure(name: Str, polygon: Polygon) {
  corners = polygon.outline.size + polygon.holes.sum(hole => hole.size)
  for upright in [false, true] {
    start = Clock.monotonic()
    cut = partition(polygon, upright)
    elapsed = Clock.monotonic() - start

    label = if upright { "{name}, upright" } else { "{name}" }
    Console.print("{label}: {corners} corners, {cut.rectangles.size} rectangles, {elapsed.ms()} ms")
  }
}

fn main() -> u8 {
  corners = Env.args().first()?.to_int() else 0
  if corners < 100 {
    Log.line("usage: bench CORNERS, which is at least 100")
    return 2
  }

  measure("staircase", staircase(corners / 2))
  measure("gear", gear(corners / 16))
  for percent in [100, 99, 90, 50, 5] {
    measure("sieve at {percent}%", sieve((corners * 25 / percent).isqrt(), percent))
  }

  0
}
