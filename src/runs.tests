import ./shapes { Polygon }

fn corners_of(outline: [(Int, Int)]) -> List<(Int, Int)> {
  runs_of(Polygon.of(outline).outline).map(run => (run.from.x, run.from.y))
}

test "the runs start at the least corner, and pass repeated points and those along an edge" {
  outline = [(0, 1), (0, 0), (0, 0), (1, 0), (3, 0), (3, 1), (3, 1), (3, 2), (0, 2), (0, 1)]
  start = each(0..10)
  rotated = outline[start..] + outline[..start]
  expect corners_of(rotated) == [(0, 0), (3, 0), (3, 2), (0, 2)]
  expect corners_of(rotated.reversed()) == [(0, 0), (0, 2), (3, 2), (3, 0)]
}
