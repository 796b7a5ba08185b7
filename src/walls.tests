import random

test "a ray hits either end of a wall, but not the wall that it starts on" {
  walls = [Wall { x: 0, min_y: 1, max_y: 3, inside: :right }]
  origins = [(5, 0), (5, 1), (5, 3), (5, 4), (0, 2)].map(((x, y)) => Point { x, y })
  expect cast_left(walls, origins) == [none, 0, 0, none, none]
}

test "a ray from the least x hits nothing" {
  x = Int.min_value()
  walls = [Wall { x, min_y: 1, max_y: 3, inside: :right }]
  expect cast_left(walls, [Point { x, y: 2 }, Point { x: x + 1, y: 2 }]) == [none, 0]
}

test "each ray hits the wall that a search of all of them finds" (seed: u32) {
  var rng = random.new(seed), walls = List<Wall>()
  for x in 0..8 {
    var min_y = rng.below(5)
    while min_y < 12 {
      max_y = min_y + 1 + rng.below(3)
      walls.push(Wall { x, min_y, max_y, inside: :right })
      min_y = max_y + 1 + rng.below(6)
    }
  }

  rng.shuffle(edit walls)
  origins = List.filled_by(20, _ => Point { x: rng.below(10), y: rng.below(15) })
  for ray, hit in cast_left(walls, origins) {
    origin = origins[ray]
    in_line = walls.filter(wall => wall.x < origin.x and wall.min_y <= origin.y <= wall.max_y)
    expect hit.map(index => walls[index]) == in_line.max_by(wall => wall.x)
  }
}
