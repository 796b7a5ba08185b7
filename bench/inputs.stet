// The inputs that the benchmark can time. To add one, build it in polygons.stet, masks.stet or
// boxes.stet, and name it here. A line in a script in test/ can then check its counts and time.

import rectangles { Area, Polygon }
import ./boxes { diagonal, hidden_lattice, separate }
import ./masks { checkerboard, dithered, drawn_by, lattice, speckled }
import ./polygons { gear, perforated_gear, perforated_sheet, sieve, staircase }

pub type Input = polygon(Polygon) | area(Area)

// The polygons that come in any size have roughly this many `corners`.
pub fn input_named(name: Str, corners: Int) -> Input? {
  match name {
    "staircase" => :polygon(staircase(corners / 2))
    "gear" => :polygon(gear(corners / 16))
    "sieve-100" => :polygon(sieve_with(corners, percent_kept: 100))
    "sieve-99" => :polygon(sieve_with(corners, percent_kept: 99))
    "sieve-90" => :polygon(sieve_with(corners, percent_kept: 90))
    "sieve-50" => :polygon(sieve_with(corners, percent_kept: 50))
    "sieve-5" => :polygon(sieve_with(corners, percent_kept: 5))
    "sheet" => :polygon(perforated_sheet(1_416))

    "stripes" => :area(drawn_by(2_000, 2_000, (x, _) => x % 2 == 0))
    "checkerboard" => :area(checkerboard(1_000))
    "eighths" => :area(lattice(2_000, shift: 3, spacing: 8))
    "mirrored" => :area(drawn_by(2_000, 2_000, (x, y) => (1_999 - x + 3 * y) % 8 != 0))
    "elevenths" => :area(lattice(1_000, shift: 3, spacing: 11))
    "thirteenths" => :area(lattice(1_000, shift: 5, spacing: 13))
    "dithered" => :area(dithered(2_000, 2_000, gray: 1_000))
    "speckled" => :area(speckled(1_000, 1_000, rarity: 20))
    "photo" => :area(speckled(3_840, 2_160, rarity: 20))

    "separate" => :area(separate(100_000))
    "diagonal" => :area(diagonal(100_000))
    "hidden-lattice" => :area(hidden_lattice(100_000))

    // These two are known to take a minute or more.
    "dithered-photo" => :area(dithered(3_840, 2_160, gray: 2_000))
    "perforated-gear" => :polygon(perforated_gear(teeth: 30_000, side: 1_400))
    else => none
  }
}

fn sieve_with(corners: Int, percent_kept: Int) -> Polygon {
  places = corners * 25 / percent_kept
  sieve(places.isqrt(), percent_kept)
}
