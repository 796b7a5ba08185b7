// Beyond the mask itself, memory goes by the area's corners.

import random { Rng }
import rectangles { Area, AreaPartition, partition_area }
import tasks
import ./samples { rectangle }

// Builds a square mask and cuts it. This fails if it takes `spare` bytes more than the mask's
// cells.
fn cut_within(
  spare: Int,
  side: Int,
  upright: Bool,
  is_filled: fn(Int, Int) -> Bool,
) -> AreaPartition {
  tasks.isolated(limits: tasks.Limits { memory: side * side + spare }, () => {
    rows = List.filled_by(side, y => List.filled_by(side, x => is_filled(x, y)))
    partition_area(Area.of_mask(rows), upright)
  })
}

test "vertical stripes need little memory" {
  cut = cut_within(10_000_000, 2_000, each(false, true), (x, _) => x % 2 == 0)
  expect cut.rectangles == List.filled_by(1_000, i => rectangle(2 * i, 0, 2 * i + 1, 2_000))
  expect cut.pieces == 1_000
}

test "stripes need little memory even if no two neighboring rows are alike" {
  cut = cut_within(
    10_000_000,
    2_000,
    each(false, true),
    (x, y) => x % 2 == 0 and (x > 0 or y % 2 == 0),
  )
  expect cut.rectangles.size == 1_999 and cut.pieces == 1_999
}

// Returns up to `bands` bands of random widths, which are true and false in turn.
fn any_bands(edit rng: Rng, side: Int, bands: Int) -> List<Bool> {
  limits = List.filled_by(bands - 1, _ => rng.below(side))
  List.filled_by(side, at => limits.count(limit => limit <= at) % 2 == 0)
}

test "a plain, striped or plaid mask needs memory just for its corners" (
  seed: u32,
  is_ragged: Bool,
  upright: Bool,
) {
  var rng = random.new(seed)
  side = 256
  (many, few) = (1 << rng.below(8), 1 + rng.below(3))
  (across, up) = if rng.below(2) == 0 { (many, few) } else { (few, many) }
  (columns, rows) = (any_bands(edit rng, side, across), any_bands(edit rng, side, up))

  // In a ragged mask, every other cell of one column is flipped.
  ragged_x = rng.below(side)
  max_corners = 2 * (across + 1) * (up + 1) + if is_ragged { 2 * side } else { 0 }
  expect cut_within(32_000 + 300 * max_corners, side, upright, (x, y) => {
    (columns[x] == rows[y]) != (is_ragged and x == ragged_x and y % 2 == 1)
  }) succeeds
}
