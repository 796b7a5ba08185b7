// Times the package on large masks and sets of boxes that are hard in different ways.

import rectangles { Area, partition_area }
import /bench/boxes { diagonal, hidden_lattice, separate }
import /bench/masks { checkerboard, speckled }

fn measure(name: Str, area: Area) {
  for upright in [false, true] {
    start = Clock.monotonic()
    cut = partition_area(area, upright)
    elapsed = Clock.monotonic() - start

    label = if upright { "{name}, upright" } else { "{name}" }
    Console.print(
      "{label}: {cut.rectangles.size} rectangles, {cut.pieces} pieces, {cut.counts.holes} holes, {elapsed.ms()} ms"
    )
  }
}

fn main() {
  measure("mask 5% empty", speckled(1_000, 1_000, rarity: 20))
  measure("checkerboard", checkerboard(1_000))
  measure("separate", separate(100_000))
  measure("diagonal", diagonal(100_000))
  measure("hidden lattice", hidden_lattice(100_000))
}
