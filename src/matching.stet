// Chooses as many chords as possible that don't meet.
//
// A horizontal chord can only meet vertical ones, so the chords form a bipartite graph. Each pair
// in a matching has to lose one of its chords, and by König's theorem, nothing more need be lost if
// the matching is a largest one. That's found by Hopcroft and Karp's method, in O(√n) rounds.
// Lattices and speckles can take hundreds of those, so an auction does most of their work.

import ./auction
import ./choice { apart_never_meet, is_matching, none_meet }
import ./layers { Matching, are_layers, is_reached }
import ./patience { Patience, Reach }
import ./pool { Pool, is_poolable, is_poolable_transposed }
import ./shapes { Chord }
import ./terms { is_horizontal, never_meet }

part proofs/matching

// `partners` is a largest matching. For each vertical chord, it has a horizontal one's index.
pub data Selection { chosen: List<Chord>, partners: List<Int?> }

// Chords that run the same way never meet. The rounds put the vertical ones in pools, and the
// auction does that with the horizontal ones too.
pub spec fn are_parallel(horizontals: [Chord], verticals: [Chord]) -> Bool {
  (every chord in horizontals { is_poolable_transposed(chord) })
    and (every chord in verticals { is_poolable(chord) })
    and none_meet(horizontals)
    and none_meet(verticals)
}

// All of the chords come from the two lists, and no two of them meet.
pub spec fn is_choice(chords: [Chord], horizontals: [Chord], verticals: [Chord]) -> Bool {
  never_meet(chords) and every chord in chords { horizontals.has(chord) or verticals.has(chord) }
}

// No other choice that's as large has a vertical chord that this one lacks.
pub spec fn keeps_verticals(chosen: [Chord], horizontals: [Chord], verticals: [Chord]) -> Bool {
  every other: List<Chord> {
    if is_choice(other, horizontals, verticals) and other.size >= chosen.size {
      every chord in other { is_horizontal(chord) or chosen.has(chord) }
    }
  }
}

// The chosen chords don't meet, only one is lost for each pair, and vertical ones are preferred.
pub spec fn is_best_selection(
  selection: Selection,
  horizontals: [Chord],
  verticals: [Chord],
) -> Bool {
  Selection { chosen, partners } = selection
  (every chord in chosen { horizontals.has(chord) or verticals.has(chord) })
    and none_meet(chosen)
    and is_matching(partners, horizontals, verticals)
    and chosen.size
      == horizontals.size + verticals.size - partners.count(partner => partner is not none)
    and keeps_verticals(chosen, horizontals, verticals)
}

pub fn select(horizontals: [Chord], verticals: [Chord]) -> Selection {
  proved require are_parallel(horizontals, verticals)

  claim never panics
  claim terminates
  claim is_best_selection(result, horizontals, verticals)

  var all_verticals = Pool.of_all(verticals)
  var matching = Matching {
    horizontals,
    verticals,
    partners: List<Int?>.filled(verticals.size, none),
    unmatched: List.filled_by(horizontals.size, index => index),
  }

  // The matching is a largest one once no path ends at an unmatched chord.
  var patience = Patience.new(verticals.size)
  loop {
    decreases (Int(not patience.has_run_out()), matching.unmatched.size)

    layers = matching.reach(copy all_verticals)
    reach = count_reached(matching, layers)
    if reach.ends == 0 { return selection_from(matching, layers) }

    grow(edit matching, layers)
    if patience.runs_out_after(reach, pairs_added: reach.starts - matching.unmatched.size) {
      // The auction uses the pool up, so that both needn't be in memory at once.
      auction.improve(edit matching, all_verticals)
      all_verticals = Pool.of_all(verticals)
    }
  }
}

// `layers` has what the paths of a largest matching reach.
fn selection_from(take matching: Matching, layers: [List<Int>]) -> Selection {
  proved require matching.is_valid() and are_parallel(matching.horizontals, matching.verticals)
  proved require matching.reaches_all(layers) and matching.misses_none(layers, layers.size + 1)
  proved require are_all_matched(matching, layers)

  claim never panics
  claim is_best_selection(result, old matching.horizontals, old matching.verticals)

  proof partners_differ(matching)
  chosen = independent_chords(matching, layers)
  proof unreached_are_enough(matching, layers, chosen)
  Selection { chosen, partners: matching.partners }
}

fn count_reached(matching: Matching, layers: [List<Int>]) -> Reach {
  proved require matching.pairs_meet() and are_layers(layers, matching.verticals)

  claim never panics
  claim result.starts == matching.unmatched.size
  claim (result.ends == 0) == are_all_matched(matching, layers)

  reached = layers.flat_map(layer => layer)
  Reach {
    starts: matching.unmatched.size,
    verticals: reached.size,
    ends: reached.count(vertical => matching.partners[vertical] is none),
  }
}

spec fn are_all_matched(matching: Matching, layers: [List<Int>]) -> Bool {
  every layer in layers {
    every vertical in layer {
      0 <= vertical < matching.partners.size and matching.partners[vertical] is not none
    }
  }
}

// Adds a pair for each separate path that it finds through the layers.
fn grow(edit matching: Matching, layers: [List<Int>]) {
  proved require matching.is_valid()
    and are_layers(layers, matching.verticals)
    and matching.reaches_all(layers)
    and not are_all_matched(matching, layers)

  claim never panics
  claim terminates
  claim matching.is_valid() and matching.has_same_chords(old matching)
  claim matching.unmatched.size < old matching.unmatched.size

  var pools = List<Pool>()
  for depth, layer in layers {
    invariant pools.size == depth

    pools.push(Pool.of(matching.verticals, layer))
  }

  starts = replace(edit matching.unmatched, [])
  for done, start in starts {
    invariant matching.partners.count(partner => partner is not none)
        + matching.unmatched.size
        + starts.size
        - done
      == matching.horizontals.size
    invariant every horizontal: Int {
      matching.uses(horizontal)
        == (old matching).partners.count(partner => partner == horizontal)
          + starts[..done].count(each => each == horizontal)
    }

    // Until a path is found, all that has left the pools is a dead end.
    invariant if matching.unmatched.size == done {
      matching.partners == old matching.partners
        and matching.unmatched == starts[..done]
        and only_dead_ends_left(matching.partners, matching.horizontals, layers, pools, [])
        and every at in 0..done { is_dead_end(matching.horizontals, pools, 0, starts[at]) }
    }

    if find_path(matching, start, edit pools, proof_only(layers)) is some(path) {
      shift_partners(edit matching, start, path)
    } else {
      matching.unmatched.push(start)
    }
  }

  prove if matching.unmatched.size == starts.size { are_all_matched(matching, layers) } by {
    prove every depth, layer in layers {
      every vertical in layer { not pools[depth].has(vertical) }
    } by {
      pools_are_empty(matching, layers, pools, depth, vertical)
    }
  }
}

// Each pool has only chords from its own layer.
spec fn are_within(pools: [Pool], layers: [List<Int>], verticals: [Chord]) -> Bool {
  pools.size == layers.size and every depth, pool in pools {
    pool.verticals == verticals and every vertical in 0..verticals.size {
      if pool.has(vertical) { layers[depth].has(vertical) }
    }
  }
}

spec fn has_only_shrunk(pools: [Pool], before: [Pool]) -> Bool {
  pools.size == before.size and every depth, pool in pools {
    pool.verticals == before[depth].verticals and every vertical in 0..pool.verticals.size {
      if pool.has(vertical) { before[depth].has(vertical) }
    }
  }
}

// No chord that's left at this depth meets the horizontal one.
spec fn is_dead_end(horizontals: [Chord], pools: [Pool], depth: Int, horizontal: Int) -> Bool {
  0 <= horizontal < horizontals.size
    and 0 <= depth
    and (depth >= pools.size or pools[depth].misses(horizontals[horizontal]))
}

// Each chord that has left its pool is on the path, or else its partner is a dead end.
spec fn only_dead_ends_left(
  partners: [Int?],
  horizontals: [Chord],
  layers: [List<Int>],
  pools: [Pool],
  path: [Int],
) -> Bool {
  pools.size == layers.size and every depth, layer in layers {
    every vertical in layer {
      pools[depth].has(vertical)
        or (depth < path.size and path[depth] == vertical)
        or (0 <= vertical < partners.size
          and partners[vertical] is some(horizontal)
          and is_dead_end(horizontals, pools, depth + 1, horizontal))
    }
  }
}

// The horizontal chord from which a path comes to its vertical chord at `depth`.
spec fn source(partners: [Int?], start: Int, path: [Int], depth: Int) -> Int? {
  if depth == 0 { start } else { try partners.get(try path.get(depth - 1)) }
}

spec fn is_alternating(matching: Matching, start: Int, path: [Int]) -> Bool {
  path.all_distinct(vertical => vertical) and every depth, vertical in path {
    source(matching.partners, start, path, depth) is some(horizontal)
      and matching.meets(horizontal, vertical)
  }
}

// Returns the vertical chords of an alternating path that ends at an unmatched one. Each chord that
// it tries leaves its layer's pool, since it's then either used or known to be a dead end.
fn find_path(
  matching: Matching,
  start: Int,
  edit pools: [Pool],
  layers: ProofOnly<List<List<Int>>>,
) -> List<Int>? {
  proved require matching.pairs_meet() and 0 <= start < matching.horizontals.size
  proved require are_layers(layers, matching.verticals)
    and are_within(pools, layers, matching.verticals)

  spec partners = matching.partners
  spec horizontals = matching.horizontals
  spec had_only_dead_ends = only_dead_ends_left(partners, horizontals, layers, old pools, [])

  claim never panics
  claim terminates
  claim has_only_shrunk(pools, old pools)
  claim if result is some(path) {
    is_alternating(matching, start, path) and source(partners, start, path, path.size) is none
  }

  claim if result is none { is_dead_end(horizontals, pools, 0, start) }
  claim if result is none and had_only_dead_ends {
    only_dead_ends_left(partners, horizontals, layers, pools, [])
  }

  var path = List<Int>(), horizontal = start
  loop {
    invariant has_only_shrunk(pools, old pools) and path.size <= pools.size
    invariant every depth, vertical in path { layers[depth].has(vertical) }
    invariant is_alternating(matching, start, path)
      and source(partners, start, path, path.size) == horizontal
    invariant if had_only_dead_ends {
      only_dead_ends_left(partners, horizontals, layers, pools, path)
    }

    decreases 2 * pools.sum(pool => pool.size()) + path.size

    if path.size < pools.size
        and pools[path.size].take_meeting(matching.horizontals[horizontal]) is some(vertical) {
      path.push(vertical)
    } else if path.pop() is none {
      return none
    }

    horizontal = if path.last() is some(last) {
      matching.partners[last] else return path
    } else {
      start
    }
  }
}

// Gives each chord on the path the partner of the one before it.
fn shift_partners(edit matching: Matching, start: Int, path: [Int]) {
  proved require matching.pairs_meet() and is_alternating(matching, start, path)
  proved require source(matching.partners, start, path, path.size) is none

  spec before = old matching.partners

  claim never panics
  claim identical(matching, Matching { ..old matching, partners: matching.partners })
    and matching.pairs_meet()
  claim matching.partners.count(partner => partner is not none)
    == before.count(partner => partner is not none) + 1
  claim every horizontal: Int {
    matching.uses(horizontal) == (old matching).uses(horizontal) + Int(horizontal == start)
  }

  var freed: Int? = start
  for depth, vertical in path {
    invariant matching.pairs_meet() and freed == source(before, start, path, depth)
    invariant every later in depth..path.size {
      matching.partners[path[later]] == before[path[later]]
    }

    invariant matching.partners.count(partner => partner is not none) + Int(freed is not none)
      == before.count(partner => partner is not none) + 1
    invariant every horizontal: Int {
      matching.partners.count(partner => partner == horizontal) + Int(freed == horizontal)
        == before.count(partner => partner == horizontal) + Int(horizontal == start)
    }

    freed = replace(edit matching.partners[vertical], freed)
  }
}

// Returns the horizontal chords that alternating paths reach, and the vertical ones that they
// don't.
fn independent_chords(matching: Matching, layers: [List<Int>]) -> List<Chord> {
  proved require matching.is_valid() and are_parallel(matching.horizontals, matching.verticals)
  proved require are_all_matched(matching, layers) and matching.misses_none(layers, layers.size + 1)

  claim never panics
  claim none_meet(result) and result.size == matching.verticals.size + matching.unmatched.size
  claim every chord in result {
    matching.horizontals.has(chord) or matching.verticals.has(chord)
  }

  claim every vertical, chord in matching.verticals {
    is_reached(layers, vertical) or result.has(chord)
  }

  Matching { horizontals, verticals, partners, unmatched } = matching
  var is_swapped = List.filled(verticals.size, false)
  for depth, layer in layers {
    invariant every vertical in 0..verticals.size {
      is_swapped[vertical] == is_reached(layers[..depth], vertical)
    }

    for done, vertical in layer {
      invariant every each in 0..verticals.size {
        is_swapped[each] == (is_reached(layers[..depth], each) or layer[..done].has(each))
      }

      is_swapped[vertical] = true
    }
  }

  chords = List.filled_by(verticals.size, vertical => {
    if not is_swapped[vertical] { return verticals[vertical] }
    horizontals[partners[vertical] else panic("no path reaches an unmatched vertical chord")]
  })

  proof partners_differ(matching)
  prove every vertical in 0..verticals.size {
    every other in 0..verticals.size {
      if is_swapped[vertical]
          and partners[vertical] is some(partner)
          and matching.meets(partner, other) {
        is_swapped[other]
      }
    }
  }

  prove every horizontal in unmatched {
    every other in 0..verticals.size {
      if matching.meets(horizontal, other) { is_swapped[other] }
    }
  } by {
    prove matching.leads_to(layers, 0, horizontal)
  }

  chords + unmatched.map(horizontal => horizontals[horizontal])
}
