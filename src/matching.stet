// Chooses as many chords as possible that don't meet.
//
// A horizontal chord can only meet vertical ones, so the chords form a bipartite graph. Each pair
// in a matching has to lose one of its chords, and by König's theorem, nothing more need be lost if
// the matching is a largest one. That's found by Hopcroft and Karp's method, in O(√n) rounds.

import ./pool { Pool }
import ./shapes { Chord }

// `partners` is a largest matching. For each vertical chord, it has a horizontal one's index.
pub data Selection { chosen: List<Chord>, partners: List<Int?> }

// No two chords in the same list may meet.
pub fn select(horizontals: [Chord], verticals: [Chord]) -> Selection {
  claim every chord in result.chosen { horizontals.has(chord) or verticals.has(chord) }

  all_verticals = Pool.of(verticals, List.filled_by(verticals.size, index => index))
  var matching = Matching {
    horizontals,
    verticals,
    partners: List<Int?>.filled(verticals.size, none),
    unmatched: List.filled_by(horizontals.size, index => index),
  }

  loop {
    layers = matching.reach(copy all_verticals)
    if not matching.grow(layers) {
      return Selection { chosen: matching.independent_chords(layers), partners: matching.partners }
    }
  }
}

type Matching {
  horizontals: [Chord],
  verticals: [Chord],
  partners: List<Int?>,
  // The horizontal chords that have no partner.
  unmatched: List<Int>,
}

// Returns the vertical chords that alternating paths reach, by how far away they are. Such a path
// starts at an unmatched horizontal chord, goes to a chord that meets it, then to that one's
// partner, and so on.
fn Matching.reach(self, take unseen: Pool) -> List<List<Int>> {
  var layers = List<List<Int>>(), frontier = copy @unmatched
  loop {
    var layer = List<Int>()
    for horizontal in frontier {
      while unseen.take_meeting(@horizontals[horizontal]) is some(vertical) { layer.push(vertical) }
    }

    if layer.is_empty() { return layers }
    frontier = layer.filter_map(vertical => @partners[vertical])
    layers.push(layer)
  }
}

// Adds a pair for each separate path that it finds through the layers. Returns false if there's
// none.
fn Matching.grow(edit self, layers: [List<Int>]) -> Bool {
  var pools = layers.map(layer => Pool.of(@verticals, layer))
  starts = replace(edit @unmatched, [])
  for start in starts {
    if @find_path(start, edit pools) is some(path) {
      var horizontal: Int? = start
      for vertical in path { horizontal = replace(edit @partners[vertical], horizontal) }
    } else {
      @unmatched.push(start)
    }
  }

  @unmatched.size < starts.size
}

// Returns the vertical chords of an alternating path that ends at an unmatched one. Each chord that
// it tries leaves its layer's pool, since it's then either used or known to be a dead end.
fn Matching.find_path(self, start: Int, edit pools: [Pool]) -> List<Int>? {
  var path = List<Int>(), trail: List<Int> = [start]
  while trail.last() is some(horizontal) {
    if path.size < pools.size
        and pools[path.size].take_meeting(@horizontals[horizontal]) is some(vertical) {
      path.push(vertical)
      partner = @partners[vertical] else return path
      trail.push(partner)
    } else {
      _ = path.pop()
      _ = trail.pop()
    }
  }

  none
}

// Returns the horizontal chords that alternating paths reach, and the vertical ones that they
// don't.
fn Matching.independent_chords(self, layers: [List<Int>]) -> List<Chord> {
  var chords = copy @verticals
  for layer in layers {
    for vertical in layer {
      partner = @partners[vertical] else panic("no path reaches an unmatched vertical chord")
      chords[vertical] = @horizontals[partner]
    }
  }

  chords + @unmatched.map(horizontal => @horizontals[horizontal])
}
