import random
import /tests/samples { horizontal, parallel_chords, share_a_point, vertical }

test "an empty pool gives nothing" {
  var pool = Pool.of([vertical(1, 0, 2)], [])
  expect pool.take_meeting(horizontal(1, 0, 2)) is none
}

test "a chord is taken once, even if it only shares an endpoint" {
  var pool = Pool.of([vertical(3, 2, 5)], [0])
  expect pool.take_meeting(horizontal(each(1, 6), 0, 9)) is none

  touching = each(horizontal(2, 0, 3), horizontal(5, 3, 9))
  expect pool.take_meeting(touching) == 0
  expect pool.take_meeting(touching) is none
}

test "a pool gives up the same chords as a plain list" (seed: u32) {
  var rng = random.new(seed)
  verticals = parallel_chords(edit rng, 25, vertical)
  var left = List.filled_by(verticals.size, number => number).filter(number => number % 4 != 0)
  var pool = Pool.of(verticals, left)
  for chord in parallel_chords(edit rng, 25, horizontal) {
    var taken = List<Int>()
    while pool.take_meeting(chord) is some(number) { taken.push(number) }
    expect taken.sorted() == left.filter(number => share_a_point(chord, verticals[number]))
    left.retain(number => not taken.has(number))
  }
}
