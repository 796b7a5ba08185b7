// Times one call of the package.

import rectangles { Counts, partition, partition_area }
import unix { Process }
import ./inputs { Input }

pub data Timing { ms: Int, rectangles: Size, counts: Counts, pieces: Size }

pub fn time_cut(input: Input, upright: Bool) -> Timing {
  start = processor_ms()
  (rectangles, counts, pieces) = match input {
    :polygon(polygon) => {
      cut = partition(polygon, upright)
      (cut.rectangles.size, cut.counts, Size(1))
    }
    :area(area) => {
      cut = partition_area(area, upright)
      (cut.rectangles.size, cut.counts, cut.pieces)
    }
  }

  Timing { ms: processor_ms() - start, rectangles, counts, pieces }
}

// Unlike the clock, this isn't thrown by other programs that share the machine.
fn processor_ms() -> Int {
  :ok(user, system, _) = Process.resource_usage() else panic("the processor time can be read")
  (user + system) / 1_000
}

// This is the whole program's peak so far, so it includes the input.
pub fn peak_megabytes() -> Int {
  :ok(_, _, bytes) = Process.resource_usage() else panic("the peak memory can be read")
  bytes / 1_000_000
}
