// Times the package on one large pattern, which the first argument names. If `upright` follows, it
// asks for upright cuts.

import rectangles { Area, Counts, partition, partition_area }
import /bench/masks { dithered, drawn_by, lattice, speckled }
import /bench/polygons { perforated_sheet }

fn area_named(name: Str) -> Area? {
  match name {
    "eighths" => lattice(2_000, 3, 8)
    "mirrored" => drawn_by(2_000, 2_000, (x, y) => (1_999 - x + 3 * y) % 8 != 0)
    "elevenths" => lattice(1_000, 3, 11)
    "thirteenths" => lattice(1_000, 5, 13)
    "dithered" => dithered(2_000, 1_000)
    "speckled" => speckled(1_000, 1_000, 20)
    "photo" => speckled(3_840, 2_160, 20)
    "stripes" => drawn_by(2_000, 2_000, (x, _) => x % 2 == 0)
    else => none
  }
}

fn report(rectangles: Size, counts: Counts, pieces: Size, start: MonotonicTime) {
  Console.print(
    "{rectangles} rectangles, {counts.inward_corners} inward corners, {counts.chosen_chords} chords, {counts.holes} holes, {pieces} pieces"
  )
  Log.line("{(Clock.monotonic() - start).ms()} ms")
}

fn main() -> u8 {
  args = Env.args().map(arg => arg.utf8_lossy())
  name = args.first() else ""
  upright = args.has("upright")
  if name == "sheet" {
    sheet = perforated_sheet(1_416)
    start = Clock.monotonic()
    cut = partition(sheet, upright)
    report(cut.rectangles.size, cut.counts, 1, start)
  } else if area_named(name) is some(area) {
    start = Clock.monotonic()
    cut = partition_area(area, upright)
    report(cut.rectangles.size, cut.counts, cut.pieces, start)
  } else {
    Log.line("usage: patterns NAME [upright]")
    return 2
  }

  0
}
