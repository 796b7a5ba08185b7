// Times the package on a large input that inputs.stet names, or on masks that are drawn at random.

import ./drawn
import ./inputs { input_named }
import ./timing { Timing, peak_megabytes, time_cut }

fn usage() -> u8 {
  Log.line("usage: bench NAME [CORNERS] [upright], or bench drawn [SEED]")
  Log.line("The names are in bench/inputs.stet, and CORNERS is at least 100.")
  2
}

fn time_named(name: Str, corners: Int, upright: Bool) -> u8 {
  if corners < 100 { return usage() }
  input = input_named(name, corners) else return usage()
  Timing { ms, rectangles, counts, pieces } = time_cut(input, upright)
  Console.print(
    "{rectangles} rectangles, {counts.inward_corners} inward corners,"
      + " {counts.chosen_chords} chords, {counts.holes} holes, {pieces} pieces"
  )
  Log.line("{ms} ms, {peak_megabytes()} MB")
  0
}

fn main() -> u8 {
  args = Env.args().map(arg => arg.utf8_lossy())
  name = args.first() else return usage()
  number = args.get(1)?.to_int()
  if name == "drawn" {
    return if drawn.are_all_fast(seed: number else 1) { 0 } else { 1 }
  }

  time_named(name, corners: number else 1_000_000, upright: args.has("upright"))
}
