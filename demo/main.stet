// Cuts a floor with two pillars into rectangles, and draws them.

import rectangles { Polygon, Rectangle, partition }

const letters = "ABCDEFGHIJKLMNOPQRSTUVWXYZ"

fn draw(rectangles: [Rectangle], width: Int, height: Int) {
  for y in reverse 0..height {
    var line = ""
    for x in 0..width {
      index = rectangles.find_where(
        rectangle => rectangle.min_x <= x < rectangle.max_x
          and rectangle.min_y <= y < rectangle.max_y
      )
      line.add(if index is some(at) { letters[at..at + 1] } else { "." })
    }

    Console.print(line)
  }
}

fn main() -> u8 {
  floor = Polygon.of([(0, 0), (20, 0), (20, 5), (16, 5), (16, 7), (4, 7), (4, 5), (0, 5)], holes: [
    [(4, 2), (7, 2), (7, 3), (4, 3)],
    [(13, 2), (16, 2), (16, 3), (13, 3)],
  ])

  cut = partition(floor) catch problem {
    Log.line("can't cut the floor: {problem}")
    return 1
  }

  draw(cut.rectangles, 20, 7)

  counts = cut.counts
  Console.print(
    "{counts.inward_corners} inward corners - {counts.chosen_chords} chords"
      + " - {counts.holes} holes + 1 = {cut.rectangles.size} rectangles"
  )
  0
}
