import random

test "a section agrees with a plain list of its ranges, as they come and go" (seed: u32) {
  var rng = random.new(seed), ranges = List<(Ingredient, Int, Int)>()
  var section = Section.between(List.filled_by(8, line => 2 * line))
  for _ in 0..20 {
    if rng.below(6) < ranges.size {
      (ingredient, from, to) = ranges.swap_remove(rng.below(ranges.size))
      section.change(ingredient, from, to, -1)
    } else {
      (ingredient, first) = (Ingredient.all[rng.below(4)], rng.below(7))
      (from, to) = (2 * first, 2 * (first + 1 + rng.below(7 - first)))
      ranges.push((ingredient, from, to))
      section.change(ingredient, from, to, 1)
    }

    rows = List.filled_by(14, y => {
      ingredients = ranges.filter(((_, from, to)) => from <= y < to).map(range => range.0)
      Mix {
        left_box: ingredients.has(:left_box),
        left_cut_out: ingredients.has(:left_cut_out),
        right_box: ingredients.has(:right_box),
        right_cut_out: ingredients.has(:right_cut_out),
      }
    })

    for y, mix in rows {
      expect section.mix_at(y) == mix
      length = rows[y..].find_where(later => later.wall() != mix.wall()) else rows[y..].size
      expect section.end_of_stretch(y, mix.wall()) == y + length
    }
  }
}
