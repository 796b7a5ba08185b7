import ./shapes { Polygon }
import /tests/samples { box, ell, horizontal, plus, vertical }

fn verticals_of(polygon: Polygon) -> List<Chord> {
  find_vertical(Boundary.image_of(polygon), proof_only(:polygon(polygon)))
}

test "an L has no chords" {
  boundary = Boundary.of(Polygon.of(ell))
  expect find_horizontal(boundary).is_empty() and verticals_of(Polygon.of(ell)).is_empty()
}

test "a plus has a chord across each arm" {
  boundary = Boundary.of(Polygon.of(plus))
  expect Set.of(find_horizontal(boundary)) == Set.of([horizontal(1, 1, 2), horizontal(2, 1, 2)])
  expect Set.of(verticals_of(Polygon.of(plus))) == Set.of([vertical(1, 1, 2), vertical(2, 1, 2)])
}

test "a chord joins the top of one hole to the bottom of another, unless a third is between" {
  holes: List<List<(Int, Int)>> = [box(1, 2, 1), box(7, 3, 1)]
  expect find_horizontal(Boundary.of(Polygon.of(box(0, 0, 9), holes))) == [horizontal(3, 2, 7)]

  // The third hole blocks that chord, and lines up with each of its neighbors.
  blocked = Boundary.of(Polygon.of(box(0, 0, 9), holes + [box(4, 2, 2)]))
  expect Set.of(find_horizontal(blocked)) == Set.of([horizontal(2, 2, 4), horizontal(4, 6, 7)])
}
