// A set of vertical chords, from which one that meets a given horizontal chord can be taken in
// O(log² n) time. There can be n² / 4 pairs that meet among n chords, so they're never listed.

import ./shapes { Chord }

// This is a segment tree over y. Each of its leaves is a band between two heights in `limits`, and
// a chord has an entry in each of the O(log n) nodes that make up its span. Node k's parent is k
// / 2.
pub type Pool {
  limits: List<Int>,
  // These are in order of their nodes, and then of x.
  entries: List<Entry>,
  // Where each node's entries start, and lastly where they all end.
  starts: List<Int>,
  // For an entry that's known to be taken, a later one to try. The others refer to themselves.
  skips: List<Int>,
  // Each member's number, until it's taken.
  members: List<Int?>,
}

type Entry { node: Int, x: Int, member: Int }

// Returns a pool of the chords whose indexes in `verticals` are `numbers`.
pub fn Pool.of(verticals: [Chord], take numbers: List<Int>) -> Pool {
  numbers.sort_by_int(number => verticals[number].from.x)

  // A chord is never at the very top of its polygon, so there's room to add 1.
  var limits = List<Int>()
  for number in numbers {
    limits.extend([verticals[number].from.y, verticals[number].to.y + 1])
  }

  limits.sort_by_int(y => y)
  limits.dedup()

  var entries = List<Entry>()
  for member, number in numbers {
    chord = verticals[number]
    each_node_over(leaf_at(limits, chord.from.y), leaf_at(limits, chord.to.y), node => {
      entries.push(Entry { node, x: chord.from.x, member })
    })
  }

  entries.sort_by_int(entry => entry.node)

  var starts = List<Int>()
  for position, entry in entries { starts.grow_to(entry.node + 1, position) }
  starts.grow_to(2 * band_count(limits) + 1, entries.size)

  skips = List.filled_by(entries.size + 1, position => position)
  Pool { limits, entries, starts, skips, members: numbers.map(number => some(number)) }
}

// Removes a chord that crosses or touches `horizontal`, and returns its number.
pub fn Pool.take_meeting(edit self, horizontal: Chord) -> Int? {
  var node = leaf_at(@limits, horizontal.from.y)
  while node > 0 {
    if @take_from_node(node, horizontal) is some(number) { return number }
    node /= 2
  }

  none
}

fn Pool.take_from_node(edit self, node: Int, horizontal: Chord) -> Int? {
  (start, end) = (@starts[node], @starts[node + 1])
  var position = start + @entries[start..end].partition_point(entry => entry.x < horizontal.from.x)
  loop {
    position = @skip_taken(position)
    if position >= end or @entries[position].x > horizontal.to.x { return none }

    // The chord may already have been taken through another node.
    @skips[position] = position + 1
    if @members[@entries[position].member].take() is some(number) { return number }
  }
}

// Follows the skips from an entry, and shortens them on the way.
fn Pool.skip_taken(edit self, from: Int) -> Int {
  var position = from
  while @skips[position] != position {
    @skips[position] = @skips[@skips[position]]
    position = @skips[position]
  }

  position
}

// This counts the bands below and above all the limits.
fn band_count(limits: [Int]) -> Int { limits.size + 1 }

fn leaf_at(limits: [Int], y: Int) -> Int {
  band_count(limits) + limits.partition_point(limit => limit <= y)
}

// Visits nodes that between them have exactly the leaves from `first` to `last`.
fn each_node_over(first: Int, last: Int, visit: fn(Int)) {
  var low = first, high = last + 1
  while low < high {
    if low % 2 == 1 { visit(low) }
    if high % 2 == 1 { visit(high - 1) }
    (low, high) = ((low + 1) / 2, high / 2)
  }
}
