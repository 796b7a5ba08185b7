// What covers the two cells on either side of a vertical line, at one height or at many.

import ./walls { Side }

// The boxes or the cut-outs, on one side of the line.
pub type Ingredient = left_box | left_cut_out | right_box | right_cut_out

pub table ingredient_of(side: Side, is_cut_out: Bool) -> Ingredient {
  :left  | false => :left_box
  :left  | true  => :left_cut_out
  :right | false => :right_box
  :right | true  => :right_cut_out
}

// The ingredients that are present at one height.
pub data Mix {
  left_box: Bool = false,
  left_cut_out: Bool = false,
  right_box: Bool = false,
  right_cut_out: Bool = false,
}

pub fn Mix.plus(self, other: Mix) -> Mix {
  Mix {
    left_box: @left_box or other.left_box,
    left_cut_out: @left_cut_out or other.left_cut_out,
    right_box: @right_box or other.right_box,
    right_cut_out: @right_cut_out or other.right_cut_out,
  }
}

pub fn Mix.fills(self, side: Side) -> Bool {
  match side {
    :left => @left_box and not @left_cut_out
    :right => @right_box and not @right_cut_out
  }
}

// If just one side is filled, there's a wall. This returns that side.
pub fn Mix.wall(self) -> Side? {
  if @fills(:left) == @fills(:right) { none } else if @fills(:left) { :left } else { :right }
}

// A set of mixes, with a bit for each of the 16.
pub type Mixes { bits: u16 }

// The bits of the mixes that have each ingredient.
const with_left_box: u16 = 0xaaaa
const with_left_cut_out: u16 = 0xcccc
const with_right_box: u16 = 0xf0f0
const with_right_cut_out: u16 = 0xff00

pub fn Mixes.only(mix: Mix) -> Mixes { Mixes { bits: 1 }.plus(mix) }

pub spec fn Mixes.has(self, mix: Mix) -> Bool {
  opaque
  (@bits & Mixes.only(mix).bits) != 0
}

pub fn Mixes.union(self, other: Mixes) -> Mixes { Mixes { bits: @bits | other.bits } }

// Adds the ingredients of `extra` to each mix.
pub fn Mixes.plus(self, extra: Mix) -> Mixes {
  var bits = @bits
  if extra.left_box { bits = (bits | (bits <<% 1)) & with_left_box }
  if extra.left_cut_out { bits = (bits | (bits <<% 2)) & with_left_cut_out }
  if extra.right_box { bits = (bits | (bits <<% 4)) & with_right_box }
  if extra.right_cut_out { bits = (bits | (bits <<% 8)) & with_right_cut_out }
  Mixes { bits }
}

// Whether `wall` is what Mix.wall gives for each mix.
pub fn Mixes.all_have(self, wall: Side?) -> Bool {
  (left, right) = (with_left_box & ~with_left_cut_out, with_right_box & ~with_right_cut_out)
  alike = match wall {
    none => ~(left ^ right)
    some(:left) => left & ~right
    some(:right) => right & ~left
  }

  (@bits & ~alike) == 0
}

pub proof fn only_has_it(mix: Mix, extra: Mix, wall: Side?) {
  claim Mixes.only(mix).has(mix)
  claim Mixes.only(mix).plus(extra).all_have(wall) == (mix.plus(extra).wall() == wall)
}

pub proof fn union_has_both(a: Mixes, b: Mixes, mix: Mix) {
  claim a.union(b).has(mix) == (a.has(mix) or b.has(mix))
}

pub proof fn plus_adds_to_each(mixes: Mixes, mix: Mix, extra: Mix) {
  claim if mixes.has(mix) { mixes.plus(extra).has(mix.plus(extra)) }
}

pub proof fn each_has_wall(mixes: Mixes, mix: Mix, wall: Side?) {
  claim if mixes.has(mix) and mixes.all_have(wall) { mix.wall() == wall }
}
