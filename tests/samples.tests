// Shapes that several test files use.

import random { Rng }
import rectangles { Counts }
import /src/shapes { Area, Chord, Point, Rectangle }
import /src/tracing { Edge }
import /src/walls { Side, Wall }

pub const ell: List<(Int, Int)> = [(0, 0), (4, 0), (4, 2), (2, 2), (2, 4), (0, 4)]

pub const plus: List<(Int, Int)> = [
  (1, 0),
  (2, 0),
  (2, 1),
  (3, 1),
  (3, 2),
  (2, 2),
  (2, 3),
  (1, 3),
  (1, 2),
  (0, 2),
  (0, 1),
  (1, 1),
]

pub const zeros = Counts {
  inward_corners: 0,
  holes: 0,
  horizontal_chords: 0,
  vertical_chords: 0,
  matched_pairs: 0,
  chosen_chords: 0,
}

// Returns a square, counterclockwise from its lower left corner.
pub fn box(x: Int, y: Int, side: Int) -> List<(Int, Int)> {
  [(x, y), (x + side, y), (x + side, y + side), (x, y + side)]
}

pub fn rectangle(min_x: Int, min_y: Int, max_x: Int, max_y: Int) -> Rectangle {
  Rectangle { min_x, min_y, max_x, max_y }
}

pub fn rectangles_of(boxes: [(Int, Int, Int, Int)]) -> List<Rectangle> {
  boxes.map(box => rectangle(box.0, box.1, box.2, box.3))
}

pub fn horizontal(y: Int, min_x: Int, max_x: Int) -> Chord {
  Chord { from: Point { x: min_x, y }, to: Point { x: max_x, y } }
}

pub fn vertical(x: Int, min_y: Int, max_y: Int) -> Chord {
  Chord { from: Point { x, y: min_y }, to: Point { x, y: max_y } }
}

// Neither of its corners is inward.
pub fn edge(x: Int, min_y: Int, max_y: Int, inside: Side) -> Edge {
  Edge { wall: Wall { x, min_y, max_y, inside }, is_bottom_inward: false, is_top_inward: false }
}

// Returns up to `count` chords in a small space, no two of which meet. `make` is `horizontal` or
// `vertical`.
pub fn parallel_chords(edit rng: Rng, count: Int, make: fn(Int, Int, Int) -> Chord) -> List<Chord> {
  var chords = List<Chord>()
  for _ in 0..count {
    start = rng.below(count)
    chord = make(rng.below(count), start, start + 1 + rng.below(count))
    if not chords.any(other => share_a_point(chord, other)) { chords.push(chord) }
  }

  chords
}

// Returns some horizontal chords, and some vertical ones in the same space.
pub fn random_chords(seed: u32) -> (List<Chord>, List<Chord>) {
  var rng = random.new(seed)
  count = rng.below(40)
  horizontals = parallel_chords(edit rng, count, horizontal)
  (horizontals, parallel_chords(edit rng, count, vertical))
}

pub fn share_a_point(a: Chord, b: Chord) -> Bool {
  max(a.from.x, b.from.x) <= min(a.to.x, b.to.x) and max(a.from.y, b.from.y) <= min(a.to.y, b.to.y)
}

// Reads rows in which `#` is a filled cell.
pub fn mask(rows: [Str]) -> Area {
  Area.of_mask(rows.map(row => row.bytes.map(cell => cell == '#')))
}
