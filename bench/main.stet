// Times the package on large polygons that are hard in different ways. The argument is roughly how
// many corners each should have.

import rectangles { Polygon, partition }
import ./polygons { gear, sieve, staircase }

fn measure(name: Str, polygon: Polygon) {
  corners = polygon.outline.size + polygon.holes.sum(hole => hole.size)
  for upright in [false, true] {
    start = Clock.monotonic()
    cut = partition(polygon, upright)
    elapsed = Clock.monotonic() - start

    label = if upright { "{name}, upright" } else { "{name}" }
    Console.print("{label}: {corners} corners, {cut.rectangles.size} rectangles, {elapsed.ms()} ms")
  }
}

fn main() -> u8 {
  corners = Env.args().first()?.to_int() else 0
  if corners < 100 {
    Log.line("usage: bench CORNERS, which is at least 100")
    return 2
  }

  measure("staircase", staircase(corners / 2))
  measure("gear", gear(corners / 16))
  for percent in [100, 99, 90, 50, 5] {
    measure("sieve at {percent}%", sieve((corners * 25 / percent).isqrt(), percent))
  }

  0
}
