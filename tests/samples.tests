// Shapes that several test files use.

pub const ell: List<(Int, Int)> = [(0, 0), (4, 0), (4, 2), (2, 2), (2, 4), (0, 4)]

// Returns a square, counterclockwise from its lower left corner.
pub fn box(x: Int, y: Int, side: Int) -> List<(Int, Int)> {
  [(x, y), (x + side, y), (x + side, y + side), (x, y + side)]
}
