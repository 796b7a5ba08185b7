// Large sets of boxes that are hard in different ways.

import random
import rectangles { Area }

// They share no coordinate, and one vertical line crosses them all.
pub fn separate(count: Int) -> Area {
  var rng = random.new(1), starts = List.filled_by(count, index => index)
  rng.shuffle(edit starts)
  Area.of_boxes(List.filled_by(count, i => (starts[i], 2 * i, starts[i] + count, 2 * i + 1)))
}

pub fn diagonal(count: Int) -> Area {
  Area.of_boxes(List.filled_by(count, i => (i, i, i + 1_000_000, i + 1_000_000)))
}

// Each horizontal strip crosses each vertical one, and then all but the first are cut out. So the
// work mustn't go by the corners that the boxes, or the cut-outs, have by themselves.
pub fn hidden_lattice(count: Int) -> Area {
  across = List.filled_by(count / 2, i => (0, 2 * i, count, 2 * i + 1))
  strips = across + across.map(strip => (strip.1, 1, strip.3, count))
  Area.of_boxes(strips, strips[1..])
}
