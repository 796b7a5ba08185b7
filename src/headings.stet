// The four ways that an edge can run.

import ./shapes { Point }

pub table Heading | dx: Int | dy: Int {
  east            | 1       | 0
  north           | 0       | 1
  west            | -1      | 0
  south           | 0       | -1
}

// Returns the way from one point to another that's in line with it.
pub fn heading_of(from: Point, to: Point) -> Heading {
  if from.x < to.x {
    :east
  } else if to.x < from.x {
    :west
  } else if from.y < to.y {
    :north
  } else {
    :south
  }
}
