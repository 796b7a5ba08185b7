// Beyond the mask itself, memory goes by the area's corners.

import rectangles { Area, AreaPartition, partition_area }
import tasks
import ./samples { rectangle }

// Builds a square mask and cuts it. This fails if it takes `spare` bytes more than the mask's
// cells.
fn cut_within(
  spare: Int,
  side: Int,
  upright: Bool,
  is_filled: fn(Int, Int) -> Bool,
) -> AreaPartition {
  tasks.isolated(limits: tasks.Limits { memory: side * side + spare }, () => {
    rows = List.filled_by(side, y => List.filled_by(side, x => is_filled(x, y)))
    partition_area(Area.of_mask(rows), upright)
  })
}

test "vertical stripes need little memory" {
  cut = cut_within(10_000_000, 2_000, each(false, true), (x, _) => x % 2 == 0)
  expect cut.rectangles == List.filled_by(1_000, i => rectangle(2 * i, 0, 2 * i + 1, 2_000))
  expect cut.pieces == 1_000
}

test "stripes need little memory even if no two neighboring rows are alike" {
  cut = cut_within(
    10_000_000,
    2_000,
    each(false, true),
    (x, y) => x % 2 == 0 and (x > 0 or y % 2 == 0),
  )
  expect cut.rectangles.size == 1_999 and cut.pieces == 1_999
}
