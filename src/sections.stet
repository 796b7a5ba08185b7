// A cross-section of some boxes and cut-outs along a vertical line, as a segment tree.
//
// Boxes and cut-outs are in one tree, as are both sides of the line. So a search can skip each
// stretch in which the area has no corner, however many boxes cross or are hidden there.

import ./bands { is_increasing }
import ./mixes {
  Ingredient, Mix, Mixes, each_has_wall, only_has_it, plus_adds_to_each, union_has_both,
}
import ./walls { Side }

// The rows of cells `low..high`.
pub type Section {
  pub readonly low: Int,
  pub readonly high: Int,
  // For each ingredient, how many ranges cover all of this section but not all of its parent.
  counts: [Size; 4],
  // The mixes in its rows, leaving out what its ancestors count.
  mixes: Mixes,
  halves: Box<Halves>?,
}

type Halves { lower: Section, upper: Section }

// How many of the ingredient's ranges cover the row.
pub spec fn Section.depth(self, ingredient: Ingredient, y: Int) -> Int {
  claim result >= 0 and (result == 0 or @low <= y < @high)

  if not @low <= y < @high { return 0 }
  halves = @halves else return @counts[Int(ingredient)]
  @counts[Int(ingredient)] + halves.lower.depth(ingredient, y) + halves.upper.depth(ingredient, y)
}

pub spec fn Section.mix(self, y: Int) -> Mix {
  Mix {
    left_box: @depth(:left_box, y) > 0,
    left_cut_out: @depth(:left_cut_out, y) > 0,
    right_box: @depth(:right_box, y) > 0,
    right_cut_out: @depth(:right_cut_out, y) > 0,
  }
}

pub spec fn Section.is_valid(self) -> Bool {
  claim if result { @low < @high }

  @low < @high
    and @mixes == @gather_mixes()
    and if @halves is some(halves) {
      halves.lower.low == @low
        and halves.lower.high == halves.upper.low
        and halves.upper.high == @high
        and halves.lower.is_valid()
        and halves.upper.is_valid()
    } else {
      true
    }
}

// Returns an empty section from the first limit to the last. A range has to end at two of them.
pub fn Section.between(limits: [Int]) -> Section {
  require limits.size >= 2
  proved require is_increasing(limits)
  decreases limits.size

  claim result.is_valid() and result.low == limits[0] and result.high == limits[limits.size - 1]
  claim result.mixes == Mixes.only(Mix {})
  claim every ingredient: Ingredient {
    every y: Int { result.depth(ingredient, y) == 0 }
  }

  (low, high, middle) = (limits[0], limits[limits.size - 1], limits.size / 2)
  whole = Section { low, high, counts: [0; 4], mixes: Mixes.only(Mix {}), halves: none }
  if limits.size == 2 { return whole }

  // allow(deep-input): each call halves the list.
  (lower, upper) = (Section.between(limits[..middle + 1]), Section.between(limits[middle..]))
  Section { ..whole, halves: Box.of(Halves { lower, upper }) }
}

// Adds the rows `from..to` to an ingredient if `step` is 1. If it's -1, takes back a range that was
// added.
pub fn Section.change(edit self, ingredient: Ingredient, from: Int, to: Int, step: Int) {
  proved require @is_valid()
  decreases @high - @low

  claim @is_valid() and @low == old @low and @high == old @high
  claim every each: Ingredient {
    every y: Int {
      @depth(each, y)
        == (old self).depth(each, y)
          + if each == ingredient and from <= y < to and @low <= y < @high { step } else { 0 }
    }
  }

  if to <= @low or @high <= from { return }
  if from <= @low and @high <= to {
    @counts[Int(ingredient)] += step
  } else {
    edit halves = @halves else panic("a range ends at limits")
    halves.lower.change(ingredient, from, to, step)
    halves.upper.change(ingredient, from, to, step)
  }

  @mixes = @gather_mixes()
}

fn Section.own_mix(self) -> Mix {
  Mix {
    left_box: @counts[Int(Ingredient.left_box)] > 0,
    left_cut_out: @counts[Int(Ingredient.left_cut_out)] > 0,
    right_box: @counts[Int(Ingredient.right_box)] > 0,
    right_cut_out: @counts[Int(Ingredient.right_cut_out)] > 0,
  }
}

fn Section.gather_mixes(self) -> Mixes {
  halves = @halves else return Mixes.only(@own_mix())
  halves.lower.mixes.union(halves.upper.mixes).plus(@own_mix())
}

pub fn Section.mix_at(self, y: Int) -> Mix {
  proved require @is_valid()

  claim result == @mix(y)

  if not @low <= y < @high { return Mix {} }
  halves = @halves else return @own_mix()
  @own_mix()
    .plus(if y < halves.upper.low { halves.lower.mix_at(y) } else { halves.upper.mix_at(y) })
}

// Returns the first row from `from` on whose Mix.wall isn't `wall`, or else `high`. `above` has the
// ingredients that the section's ancestors count.
pub fn Section.end_of_stretch(self, from: Int, wall: Side?, above: Mix = Mix {}) -> Int {
  proved require @is_valid()

  claim @low <= result <= @high
  claim result == @high or (from <= result and @mix(result).plus(above).wall() != wall)
  claim every y in max(from, @low)..result { @mix(y).plus(above).wall() == wall }

  if @high <= from { return @high }
  if @mixes.plus(above).all_have(wall) {
    prove every y in @low..@high { @mix(y).plus(above).wall() == wall } by {
      has_its_mixes(self, y)
      plus_adds_to_each(@mixes, @mix(y), above)
      each_has_wall(@mixes.plus(above), @mix(y).plus(above), wall)
    }

    return @high
  }

  here = @own_mix().plus(above)
  proof only_has_it(@own_mix(), above, wall)
  halves = @halves else return max(from, @low)
  end = halves.lower.end_of_stretch(from, wall, here)
  if end < halves.lower.high { end } else { halves.upper.end_of_stretch(from, wall, here) }
}

proof fn has_its_mixes(section: Section, y: Int) {
  require section.is_valid(), section.low <= y < section.high

  claim section.mixes.has(section.mix(y))

  if section.halves is some(halves) {
    if y < halves.upper.low {
      has_its_mixes(halves.lower, y)
    } else {
      has_its_mixes(halves.upper, y)
    }

    below = if y < halves.upper.low { halves.lower.mix(y) } else { halves.upper.mix(y) }

    // The row's mix is in one half's set, and this section adds its own ingredients to it.
    union_has_both(halves.lower.mixes, halves.upper.mixes, below)
    plus_adds_to_each(halves.lower.mixes.union(halves.upper.mixes), below, section.own_mix())
  } else {
    only_has_it(section.own_mix(), Mix {}, none)
  }
}
