// A lemma about lists of points that are described by how often they have each.

import ../shapes { Point }

pub proof fn have_no_repeats(points: [Point]) {
  require every point: Point { points.count(each => each == point) <= 1 }

  claim points.all_distinct(point => point)
}
