// Draws lattices, dithered grays and speckles at random, and fails if any takes much longer than an
// unshifted lattice of its size. The argument is a seed.

import random { Rng }
import rectangles { Area, partition_area }
import unix { Process }
import /bench/masks { dithered, drawn_by, speckled }

const side = 1_000

// At 2,000 by 2,000 the aims are 20 s and a minute, where an unshifted lattice takes 3 s.
const max_lattice_ratio = 7
const max_noise_ratio = 20

fn any_lattice(edit rng: Rng) -> (Text, Area) {
  spacing = 7 + rng.below(14)
  shift = 2 + rng.below(spacing - 3)
  (is_mirrored, is_turned) = (rng.below(2) == 0, rng.below(2) == 0)
  area = drawn_by(side, side, (x, y) => {
    (along, row) = if is_turned { (y, x) } else { (x, y) }
    place = if is_mirrored { side - 1 - along } else { along }
    (place + shift * row) % spacing != 0
  })

  ("shift {shift}, spacing {spacing}, mirrored {is_mirrored}, turned {is_turned}", area)
}

fn any_noise(edit rng: Rng) -> (Text, Area) {
  rarity = 6 + rng.below(35)
  if rng.below(2) == 0 {
    ("dithered, 1 in {rarity} empty", dithered(side, 10_000 / rarity))
  } else {
    ("speckled, 1 in {rarity} empty", speckled(side, side, rarity))
  }
}

// Unlike the clock, this isn't thrown by other programs that share the machine.
fn processor_ms() -> Int {
  :ok(user, system, _) = Process.resource_usage() else panic("the processor time can be read")
  (user + system) / 1_000
}

fn ms_to_cut(area: Area, upright: Bool) -> Int {
  start = processor_ms()
  if partition_area(area, upright).rectangles.is_empty() { panic("each mask has filled cells") }
  processor_ms() - start
}

fn main() -> u8 {
  var rng = random.new(Env.args().first()?.to_int() else 1), slow_count = 0
  plain_ms = ms_to_cut(drawn_by(side, side, (x, y) => x % 4 != 1 or y % 2 != 1), false)
  for draw in 0..24 {
    is_noise = draw % 3 == 2
    (name, area) = if is_noise { any_noise(edit rng) } else { any_lattice(edit rng) }
    ms = ms_to_cut(area, upright: draw % 2 == 1)
    Console.print("{name}: {ms} ms")
    slow_count += Int(ms > plain_ms * if is_noise { max_noise_ratio } else { max_lattice_ratio })
  }

  Console.print("{slow_count} took too long, where an unshifted lattice took {plain_ms} ms")
  if slow_count == 0 { 0 } else { 1 }
}
