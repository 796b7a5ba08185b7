part of matching

proof fn partners_differ(matching: Matching) {
  require matching.is_valid()

  spec (partners, unmatched) = (matching.partners, matching.unmatched)

  claim every i, partner in partners {
    if partner is some(horizontal) {
      not unmatched.has(horizontal) and every j in 0..i { partners[j] != partner }
    }
  } by {
    if partner is some(horizontal) { prove matching.uses(horizontal) <= 1 }
  }

  claim every i, horizontal in unmatched {
    every j in 0..i { unmatched[j] != horizontal }
  } by {
    prove matching.uses(horizontal) <= 1
  }
}

proof fn pools_are_empty(
  matching: Matching,
  layers: [List<Int>],
  pools: [Pool],
  depth: Int,
  vertical: Int,
) {
  require matching.reaches_all(layers), are_within(pools, layers, matching.verticals)
  require only_dead_ends_left(matching.partners, matching.horizontals, layers, pools, [])
  require every start in matching.unmatched { is_dead_end(matching.horizontals, pools, 0, start) }
  require 0 <= depth < layers.size, layers[depth].has(vertical)
  decreases depth

  claim not pools[depth].has(vertical)

  if depth > 0 {
    prove every earlier in layers[depth - 1] { not pools[depth - 1].has(earlier) } by {
      pools_are_empty(matching, layers, pools, depth - 1, earlier)
    }
  }
}
