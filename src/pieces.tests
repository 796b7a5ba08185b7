import /tests/samples { rectangle }

test "a cell is in its neighbor's piece if they share an edge, but not if they share a corner" {
  x = each(-2..3)
  y = each(-2..3)
  if x == 0 and y == 0 { return }
  expect Pieces.of([rectangle(0, 0, 1, 1), rectangle(x, y, x + 1, y + 1)]).count
    == if x.abs() + y.abs() == 1 { 1 } else { 2 }
}

test "pieces go by their first rectangles, even if a later one is what joins them" {
  posts: List<Rectangle> = [
    rectangle(0, 0, 1, 2),
    rectangle(2, 0, 3, 1),
    rectangle(4, 0, 5, 2),
    rectangle(6, 0, 7, 1),
  ]
  expect Pieces.of(posts + [rectangle(0, 2, 5, 3)])
    == Pieces { count: 3, of_rectangle: [0, 1, 0, 2, 0] }
}
