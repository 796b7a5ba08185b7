// Shows that the matching is a largest one, since each pair has a chord that wasn't chosen.

import ../choice { is_matching, none_meet }
import ../matching { Selection }
import ../shapes { Chord, Region }
import ../terms { can_be_paired, is_most_pairs, lists_chords }

pub proof fn partners_are_most(
  region: Region,
  horizontals: [Chord],
  verticals: [Chord],
  selection: Selection,
) {
  spec (chosen, partners) = (selection.chosen, selection.partners)
  spec matched = partners.count(partner => partner is not none)

  require lists_chords(horizontals, region, true), lists_chords(verticals, region, false)
  require is_matching(partners, horizontals, verticals), none_meet(chosen)
  require every chord in chosen { horizontals.has(chord) or verticals.has(chord) }
  require chosen.size == horizontals.size + verticals.size - matched

  claim is_most_pairs(region, matched)

  partners_make_pairs(region, horizontals, verticals, partners, partners.size)
  prove every pairs: List<(Chord, Chord)> {
    if can_be_paired(pairs, region) { pairs.size <= matched }
  } by {
    each_pair_loses_one(region, horizontals + verticals, chosen, pairs)
  }
}

// The pairs that the first `count` vertical chords are in.
spec fn pairs_of(
  horizontals: [Chord],
  verticals: [Chord],
  partners: [Int?],
  count: Int,
) -> [(Chord, Chord)] {
  decreases count

  if not (0 < count <= partners.size and is_matching(partners, horizontals, verticals)) {
    return []
  }

  earlier = pairs_of(horizontals, verticals, partners, count - 1)
  partner = partners[count - 1] else return earlier
  earlier + [(horizontals[partner], verticals[count - 1])]
}

proof fn partners_make_pairs(
  region: Region,
  horizontals: [Chord],
  verticals: [Chord],
  partners: [Int?],
  count: Int,
) {
  require lists_chords(horizontals, region, true), lists_chords(verticals, region, false)
  require is_matching(partners, horizontals, verticals), 0 <= count <= partners.size
  decreases count

  spec pairs = pairs_of(horizontals, verticals, partners, count)

  claim pairs.size == partners[..count].count(partner => partner is not none)
  claim every pair in pairs {
    any at in 0..count {
      partners[at] is some(partner) and pair == (horizontals[partner], verticals[at])
    }
  }

  claim can_be_paired(pairs, region)

  if count > 0 {
    partners_make_pairs(region, horizontals, verticals, partners, count - 1)
  }
}

proof fn each_pair_loses_one(
  region: Region,
  candidates: [Chord],
  chosen: [Chord],
  pairs: [(Chord, Chord)],
) {
  require can_be_paired(pairs, region), none_meet(chosen)
  require every chord in chosen { candidates.has(chord) }
  require every pair in pairs { candidates.has(pair.0) and candidates.has(pair.1) }

  claim chosen.size + pairs.size <= candidates.size

  lost = pairs.map(pair => if chosen.has(pair.0) { pair.1 } else { pair.0 })

  // The chords of a pair meet, so they weren't both chosen.
  prove every chord in lost { not chosen.has(chord) }
  pigeonhole(chosen + lost, chord => chord, candidates)
}
