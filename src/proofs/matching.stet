part of matching

proof fn partners_differ(matching: Matching) {
  require matching.is_valid()

  spec (partners, unmatched) = (matching.partners, matching.unmatched)

  claim every i, partner in partners {
    if partner is some(horizontal) {
      not unmatched.has(horizontal) and every j in 0..i { partners[j] != partner }
    }
  } by {
    if partner is some(horizontal) { prove matching.uses(horizontal) <= 1 }
  }

  claim every i, horizontal in unmatched {
    every j in 0..i { unmatched[j] != horizontal }
  } by {
    prove matching.uses(horizontal) <= 1
  }
}

proof fn pools_are_empty(
  matching: Matching,
  layers: [List<Int>],
  pools: [Pool],
  depth: Int,
  vertical: Int,
) {
  require matching.reaches_all(layers), are_within(pools, layers, matching.verticals)
  require only_dead_ends_left(matching.partners, matching.horizontals, layers, pools, [])
  require every start in matching.unmatched { is_dead_end(matching.horizontals, pools, 0, start) }
  require 0 <= depth < layers.size, layers[depth].has(vertical)
  decreases depth

  claim not pools[depth].has(vertical)

  if depth > 0 {
    prove every earlier in layers[depth - 1] { not pools[depth - 1].has(earlier) } by {
      pools_are_empty(matching, layers, pools, depth - 1, earlier)
    }
  }
}

// There's a slot for each vertical chord, which its partner shares, and then one for each unmatched
// horizontal chord.
spec fn is_in_slot(matching: Matching, chord: Chord, slot: Int) -> Bool {
  Matching { horizontals, verticals, partners, unmatched } = matching
  if 0 <= slot < verticals.size {
    chord == verticals[slot]
      or (partners.get(slot) is some(some(partner)) and horizontals.get(partner) == chord)
  } else {
    unmatched.get(slot - verticals.size) is some(single) and horizontals.get(single) == chord
  }
}

spec fn slot_count(matching: Matching) -> Int { matching.verticals.size + matching.unmatched.size }

spec fn slot_of(matching: Matching, chord: Chord) -> Int {
  if matching.verticals.find(chord) is some(vertical) { return vertical }
  horizontal = matching.horizontals.find(chord) else return -1
  if matching.unmatched.find(horizontal) is some(at) { return matching.verticals.size + at }
  matching.partners.find_where(partner => partner == horizontal) else -1
}

proof fn has_slot(matching: Matching, chord: Chord) {
  require matching.is_valid(), matching.horizontals.has(chord) or matching.verticals.has(chord)

  claim is_in_slot(matching, chord, slot_of(matching, chord))

  if matching.horizontals.find(chord) is some(horizontal) { prove matching.uses(horizontal) == 1 }
}

spec fn fills_slots(matching: Matching, chords: [Chord]) -> Bool {
  every slot in 0..slot_count(matching) {
    any chord in chords { is_in_slot(matching, chord, slot) }
  }
}

// The chords in one slot meet, so a choice has at most one from each. A largest one fills them all.
proof fn largest_fills_slots(matching: Matching, other: [Chord]) {
  require matching.is_valid(), is_choice(other, matching.horizontals, matching.verticals)
  require other.size >= slot_count(matching)

  claim fills_slots(matching, other)

  prove every chord in other { is_in_slot(matching, chord, slot_of(matching, chord)) } by {
    has_slot(matching, chord)
  }

  apart_never_meet(other)
  pigeonhole_in_range(other, chord => slot_of(matching, chord), 0, slot_count(matching))
}

// Such a choice has each unmatched horizontal chord, so it lacks the vertical ones that those meet.
// So it has their partners, and so on through the layers.
proof fn reached_is_left_out(
  matching: Matching,
  layers: [List<Int>],
  other: [Chord],
  depth: Int,
  vertical: Int,
) {
  require matching.pairs_meet(), matching.reaches_all(layers)
  require none_meet(other), fills_slots(matching, other)
  require 0 <= depth < layers.size, layers[depth].has(vertical)
  decreases depth

  claim 0 <= vertical < matching.verticals.size and not other.has(matching.verticals[vertical])

  if depth > 0 {
    prove every earlier in layers[depth - 1] {
      0 <= earlier < matching.verticals.size and not other.has(matching.verticals[earlier])
    } by {
      reached_is_left_out(matching, layers, other, depth - 1, earlier)
    }
  }
}

proof fn unreached_are_enough(matching: Matching, layers: [List<Int>], chosen: [Chord]) {
  require matching.is_valid(), matching.reaches_all(layers), chosen.size == slot_count(matching)
  require every vertical, chord in matching.verticals {
    is_reached(layers, vertical) or chosen.has(chord)
  }

  claim keeps_verticals(chosen, matching.horizontals, matching.verticals)

  prove every other: List<Chord> {
    if is_choice(other, matching.horizontals, matching.verticals) and other.size >= chosen.size {
      every chord in other { is_horizontal(chord) or chosen.has(chord) }
    }
  } by {
    apart_never_meet(other)
    largest_fills_slots(matching, other)
    prove every depth, layer in layers {
      every vertical in layer {
        0 <= vertical < matching.verticals.size and not other.has(matching.verticals[vertical])
      }
    } by {
      reached_is_left_out(matching, layers, other, depth, vertical)
    }
  }
}
