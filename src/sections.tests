import random

test "a section agrees with a plain list of its ranges, as they come and go" (seed: u32) {
  var rng = random.new(seed), ranges = List<(Layer, Int, Int)>()
  var section = Section.between(List.filled_by(8, line => 2 * line))
  for _ in 0..20 {
    if rng.below(6) < ranges.size {
      (layer, from, to) = ranges.swap_remove(rng.below(ranges.size))
      section.change(layer, from, to, -1)
    } else {
      (layer, first) = (Layer.all[rng.below(4)], rng.below(7))
      (from, to) = (2 * first, 2 * (first + 1 + rng.below(7 - first)))
      ranges.push((layer, from, to))
      section.change(layer, from, to, 1)
    }

    rows = List.filled_by(14, y => {
      layers = ranges.filter(((_, from, to)) => from <= y < to).map(range => range.0)
      Mix {
        left_box: layers.has(:left_box),
        left_cut_out: layers.has(:left_cut_out),
        right_box: layers.has(:right_box),
        right_cut_out: layers.has(:right_cut_out),
      }
    })

    for y, mix in rows {
      expect section.mix_at(y) == mix
      length = rows[y..].find_where(later => later.wall() != mix.wall()) else rows[y..].size
      expect section.end_of_stretch(y, mix.wall()) == y + length
    }
  }
}
