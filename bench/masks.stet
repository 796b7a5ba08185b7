// Patterned and noisy masks, for the benchmarks.

import rectangles { Area }

// `is_filled` is given each cell's x and y, row by row.
pub fn drawn_by(width: Int, height: Int, is_filled: fn(Int, Int) -> Bool) -> Area {
  Area.of_mask(List.filled_by(height, y => List.filled_by(width, x => is_filled(x, y))))
}

pub fn checkerboard(side: Int) -> Area { drawn_by(side, side, (x, y) => (x + y) % 2 == 0) }

pub fn lattice(side: Int, shift: Int, spacing: Int) -> Area {
  drawn_by(side, side, (x, y) => (x + shift * y) % spacing != 0)
}

// A random one in `rarity` of the cells is empty.
pub fn speckled(width: Int, height: Int, rarity: Int) -> Area {
  var state = 1
  drawn_by(width, height, (_, _) => {
    state = 48_271 * state % 2_147_483_647
    state % rarity != 0
  })
}

// An even gray by Floyd and Steinberg's method, with about `gray` in 10,000 of the cells empty.
pub fn dithered(width: Int, height: Int, gray: Int) -> Area {
  // The errors in two rows, each with a 0 beyond either end.
  var last = List.filled(width + 2, 0), errors = List.filled(width + 2, 0)
  drawn_by(width, height, (x, _) => {
    if x == 0 { swap(edit last, edit errors) }
    value = gray + (7 * errors[x] + last[x] + 5 * last[x + 1] + 3 * last[x + 2]).floor_div(16)
    errors[x + 1] = if value < 5_000 { value } else { value - 10_000 }
    value < 5_000
  })
}
