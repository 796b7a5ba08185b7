// Times the package on large masks and sets of boxes that are hard in different ways.

import random
import rectangles { Area, partition_area }

fn speckled(side: Int, percent_empty: Int) -> Area {
  var rng = random.new(1)
  Area.of_mask(
    List.filled_by(side, _ => List.filled_by(side, _ => rng.below(100) >= percent_empty))
  )
}

fn checkerboard(side: Int) -> Area {
  Area.of_mask(List.filled_by(side, y => List.filled_by(side, x => (x + y) % 2 == 0)))
}

// They share no coordinate, and one vertical line crosses them all.
fn separate(count: Int) -> Area {
  var rng = random.new(1), starts = List.filled_by(count, index => index)
  rng.shuffle(edit starts)
  Area.of_boxes(List.filled_by(count, i => (starts[i], 2 * i, starts[i] + count, 2 * i + 1)))
}

fn diagonal(count: Int) -> Area {
  Area.of_boxes(List.filled_by(count, i => (i, i, i + 1_000_000, i + 1_000_000)))
}

// Each horizontal strip crosses each vertical one, and then all but the first are cut out. So the
// work mustn't go by the corners that the boxes, or the cut-outs, have by themselves.
fn hidden_lattice(count: Int) -> Area {
  across = List.filled_by(count / 2, i => (0, 2 * i, count, 2 * i + 1))
  strips = across + across.map(strip => (strip.1, 1, strip.3, count))
  Area.of_boxes(strips, strips[1..])
}

fn measure(name: Str, area: Area) {
  for upright in [false, true] {
    start = Clock.monotonic()
    cut = partition_area(area, upright)
    elapsed = Clock.monotonic() - start

    label = if upright { "{name}, upright" } else { "{name}" }
    Console.print(
      "{label}: {cut.rectangles.size} rectangles, {cut.pieces} pieces, {cut.counts.holes} holes, {elapsed.ms()} ms"
    )
  }
}

fn main() {
  measure("mask 5% empty", speckled(1_000, 5))
  measure("checkerboard", checkerboard(1_000))
  measure("separate", separate(100_000))
  measure("diagonal", diagonal(100_000))
  measure("hidden lattice", hidden_lattice(100_000))
}
