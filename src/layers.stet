// Sorts vertical chords into layers, by the alternating paths that reach them. Such a path starts
// at an unmatched horizontal chord, goes to a chord that meets it, then to that one's partner, and
// so on.

import ./pool { Pool, can_be_pooled, is_poolable }
import ./shapes { Chord }
import ./terms { is_horizontal, meet }

// For each vertical chord, `partners` has a horizontal one's index. `unmatched` has the rest.
pub data Matching {
  horizontals: [Chord],
  verticals: [Chord],
  partners: List<Int?>,
  unmatched: List<Int>,
}

pub spec fn Matching.has_same_chords(self, other: Matching) -> Bool {
  @horizontals == other.horizontals and @verticals == other.verticals
}

// The chords run the right ways, and partners meet.
pub spec fn Matching.pairs_meet(self) -> Bool {
  (every chord in @horizontals { is_horizontal(chord) })
    and (every chord in @verticals { is_poolable(chord) })
    and @partners.size == @verticals.size
    and every vertical, partner in @partners {
      partner is not some(horizontal) or @meets(horizontal, vertical)
    }
}

pub spec fn Matching.meets(self, horizontal: Int, vertical: Int) -> Bool {
  0 <= horizontal < @horizontals.size
    and 0 <= vertical < @verticals.size
    and meet(@horizontals[horizontal], @verticals[vertical])
}

// How often a horizontal chord is a partner, or is listed as unmatched.
pub spec fn Matching.uses(self, horizontal: Int) -> Int {
  @partners.count(partner => partner == horizontal) + @unmatched.count(each => each == horizontal)
}

pub spec fn Matching.is_valid(self) -> Bool {
  @pairs_meet()
    and @partners.count(partner => partner is not none) + @unmatched.size == @horizontals.size
    and (every horizontal in @unmatched { 0 <= horizontal < @horizontals.size })
    and every horizontal: Int {
      @uses(horizontal) == Int(0 <= horizontal < @horizontals.size)
    }
}

pub spec fn is_reached(layers: [List<Int>], vertical: Int) -> Bool {
  any layer in layers { layer.has(vertical) }
}

// Whether paths go on from this horizontal chord to the layer at `depth`.
pub spec fn Matching.leads_to(self, layers: [List<Int>], depth: Int, horizontal: Int) -> Bool {
  if depth == 0 { return @unmatched.has(horizontal) }
  0 < depth <= layers.size and any vertical in layers[depth - 1] {
    0 <= vertical < @partners.size and @partners[vertical] == horizontal
  }
}

// No chord is in the layers twice.
pub spec fn are_layers(layers: [List<Int>], verticals: [Chord]) -> Bool {
  every depth, layer in layers {
    can_be_pooled(verticals, layer) and every earlier in 0..depth {
      every vertical in layer { not layers[earlier].has(vertical) }
    }
  }
}

// A path leads to each chord in the layers.
pub spec fn Matching.reaches_all(self, layers: [List<Int>]) -> Bool {
  every depth, layer in layers {
    every vertical in layer {
      any horizontal in 0..@horizontals.size {
        @leads_to(layers, depth, horizontal) and @meets(horizontal, vertical)
      }
    }
  }
}

// Each chord that a path comes to within `count` turns is in the layers.
pub spec fn Matching.misses_none(self, layers: [List<Int>], count: Int) -> Bool {
  every depth in 0..count {
    every horizontal in 0..@horizontals.size {
      every vertical in 0..@verticals.size {
        if @leads_to(layers, depth, horizontal) and @meets(horizontal, vertical) {
          is_reached(layers, vertical)
        }
      }
    }
  }
}

// Returns the vertical chords that alternating paths reach, by how far away they are.
pub fn Matching.reach(self, take unseen: Pool) -> List<List<Int>> {
  proved require @is_valid() and unseen.verticals == @verticals and unseen.is_full()

  claim never panics
  claim terminates
  claim are_layers(result, @verticals)
    and @reaches_all(result)
    and @misses_none(result, result.size + 1)

  var layers = List<List<Int>>(), frontier = copy @unmatched
  loop {
    // Each vertical chord is either in one layer, or still in the pool.
    invariant unseen.verticals == @verticals and are_layers(layers, @verticals)
    invariant every vertical in 0..@verticals.size {
      unseen.has(vertical) != is_reached(layers, vertical)
    }

    invariant every horizontal in 0..@horizontals.size {
      frontier.has(horizontal) == @leads_to(layers, layers.size, horizontal)
    }

    // The layers so far have just the chords that paths of their lengths reach.
    invariant @reaches_all(layers)
    invariant @misses_none(layers, layers.size)
    decreases unseen.size()

    layer = @take_layer(frontier, edit unseen)
    if layer.is_empty() { return layers }
    frontier = layer.filter_map(vertical => @partners[vertical])
    spec before = layers
    layers.push(layer)
    prove every depth in 0..layers.size {
      every horizontal in 0..@horizontals.size {
        @leads_to(layers, depth, horizontal) == @leads_to(before, depth, horizontal)
      }
    }
  }
}

// Takes each chord that meets one in the frontier.
fn Matching.take_layer(self, frontier: [Int], edit unseen: Pool) -> List<Int> {
  proved require @pairs_meet() and unseen.verticals == @verticals
  proved require every horizontal in frontier { 0 <= horizontal < @horizontals.size }

  claim never panics
  claim terminates
  claim @has_moved(result, frontier, old unseen, unseen)
  claim every horizontal in frontier { unseen.misses(@horizontals[horizontal]) }

  var layer = List<Int>()
  for done, horizontal in frontier {
    invariant @has_moved(layer, frontier, old unseen, unseen)
    invariant every at in 0..done { unseen.misses(@horizontals[frontier[at]]) }

    while unseen.take_meeting(@horizontals[horizontal]) is some(vertical) {
      invariant @has_moved(layer, frontier, old unseen, unseen)
      decreases unseen.size()

      layer.push(vertical)
    }
  }

  layer
}

// The layer has just what has left the pool, and each of those meets a chord in the frontier.
spec fn Matching.has_moved(self, layer: [Int], frontier: [Int], before: Pool, after: Pool) -> Bool {
  after.verticals == @verticals
    and after.size() == before.size() - layer.size
    and can_be_pooled(@verticals, layer)
    and (every vertical in 0..@verticals.size {
      after.has(vertical) == (before.has(vertical) and not layer.has(vertical))
    })
    and every vertical in layer {
      before.has(vertical) and any horizontal in frontier { @meets(horizontal, vertical) }
    }
}
