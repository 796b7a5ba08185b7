// A lemma about lists of points that are described by how often they have each.

import ../shapes { Point }

pub proof fn have_no_repeats(points: [Point]) {
  require every point: Point { points.count(each => each == point) <= 1 }

  claim points.all_distinct(point => point)

  prove every i in 0..points.size {
    every j in 0..i { points[i] != points[j] }
  } by {
    prove points.count(each => each == points[i]) <= 1
  }
}
