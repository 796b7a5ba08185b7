// Draws lattices, dithered grays and speckles at random, to look for one that's slow.

import random { Rng }
import rectangles { Area }
import ./masks { dithered, drawn_by, speckled }
import ./timing { time_cut }

const side = 1_000

// At 2,000 by 2,000 the aims are 20 s and a minute, where an unshifted lattice takes 3 s.
const max_lattice_ratio = 7
const max_noise_ratio = 20

fn any_lattice(edit rng: Rng) -> (Text, Area) {
  spacing = 7 + rng.below(14)
  shift = 2 + rng.below(spacing - 3)
  (is_mirrored, is_turned) = (rng.below(2) == 0, rng.below(2) == 0)
  area = drawn_by(side, side, (x, y) => {
    (along, row) = if is_turned { (y, x) } else { (x, y) }
    place = if is_mirrored { side - 1 - along } else { along }
    (place + shift * row) % spacing != 0
  })

  ("shift {shift}, spacing {spacing}, mirrored {is_mirrored}, turned {is_turned}", area)
}

fn any_noise(edit rng: Rng) -> (Text, Area) {
  rarity = 6 + rng.below(35)
  if rng.below(2) == 0 {
    ("dithered, 1 in {rarity} empty", dithered(side, side, 10_000 / rarity))
  } else {
    ("speckled, 1 in {rarity} empty", speckled(side, side, rarity))
  }
}

fn ms_to_cut(take area: Area, upright: Bool) -> Int {
  timing = time_cut(:area(area), upright)
  if timing.rectangles == 0 { panic("each mask has filled cells") }
  timing.ms
}

// Whether none of the masks that this seed draws takes much longer than an unshifted lattice.
pub fn are_all_fast(seed: Int) -> Bool {
  var rng = random.new(seed), slow_count = 0
  plain_ms = ms_to_cut(drawn_by(side, side, (x, y) => x % 4 != 1 or y % 2 != 1), false)
  for draw in 0..24 {
    is_noise = draw % 3 == 2
    (name, area) = if is_noise { any_noise(edit rng) } else { any_lattice(edit rng) }
    ms = ms_to_cut(area, upright: draw % 2 == 1)
    Console.print("{name}: {ms} ms")
    slow_count += Int(ms > plain_ms * if is_noise { max_noise_ratio } else { max_lattice_ratio })
  }

  Console.print("{slow_count} took too long, where an unshifted lattice took {plain_ms} ms")
  slow_count == 0
}
