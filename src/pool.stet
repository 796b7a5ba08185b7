// A set of vertical chords, from which one that meets a given horizontal chord can be taken in
// O(log² n) time. There can be n² / 4 pairs that meet among n chords, so they aren't stored one
// by one. `find_groups` gives them as ranges of entries, which is how Meetings lists them.

import ./bands {
  band_count, find_nodes_over, is_increasing, is_over, leaf_at, leaf_of, leaves_keep_order,
  parent_is_over,
}
import ./shapes { Chord }
import ./terms { is_horizontal, meet }

// This is a segment tree over y, in which a chord has an entry in each of the O(log n) nodes that
// make up its span.
pub type Pool {
  limits: List<Int>,
  // These are in order of their nodes, and then of x.
  entries: List<Entry>,
  // Where each node's entries start, and lastly where they all end.
  starts: List<Int>,
  // For an entry that's known to be taken, a later one to try. The others refer to themselves.
  skips: List<Int>,
  // Each member's number, until it's taken.
  members: List<Int?>,
  pub readonly verticals: ProofOnly<List<Chord>>,
  numbers: ProofOnly<List<Int>>,
}
  claim is_increasing(@limits) and can_be_pooled(@verticals, @numbers)
  claim are_entries(@entries, @limits, @verticals, @numbers)
    and are_starts(@starts, @entries, @limits.size + 1)
  claim @members.size == @numbers.size
    and every member, number in @members { number is none or number == @numbers[member] }
  claim are_skips(@skips, @entries, @members)

type Entry { node: Int, x: Int, member: Int }

// A pool can hold a chord that's vertical, and has room to add 1 to its top.
pub spec fn is_poolable(chord: Chord) -> Bool {
  chord.from.x == chord.to.x and chord.to.y < Int.max_value()
}

// The same with x and y swapped, which is how Meetings puts horizontal chords in a pool.
pub spec fn is_poolable_transposed(chord: Chord) -> Bool {
  is_horizontal(chord) and chord.to.x < Int.max_value()
}

pub spec fn can_be_pooled(verticals: [Chord], numbers: [Int]) -> Bool {
  numbers.all_distinct(number => number) and every number in numbers {
    0 <= number < verticals.size and is_poolable(verticals[number])
  }
}

pub spec fn Pool.has(self, number: Int) -> Bool {
  opaque

  claim if result { 0 <= number < @verticals.size }

  @members.has(some(number))
}

pub spec fn Pool.size(self) -> Int {
  opaque

  claim result >= 0

  @members.count(number => number is not none)
}

pub spec fn Pool.is_full(self) -> Bool {
  every number in 0..@verticals.size { @has(number) }
}

// Whether the pool has no chord that meets this one.
pub spec fn Pool.misses(self, horizontal: Chord) -> Bool {
  every number, vertical in @verticals { not (@has(number) and meet(horizontal, vertical)) }
}

// Returns a pool of the chords whose indexes in `verticals` are `numbers`.
pub fn Pool.of(verticals: [Chord], take numbers: List<Int>) -> Pool {
  proved require can_be_pooled(verticals, numbers)

  claim never panics
  claim terminates
  claim result.verticals == verticals
  claim every number: Int { result.has(number) == (old numbers).has(number) }

  numbers.sort_by_int(number => verticals[number].from.x)

  limits = limits_of(verticals, numbers)
  entries = entries_of(verticals, numbers, limits)
  starts = starts_of(entries, band_count(limits))
  skips = List.filled_by(entries.size + 1, position => position)
  members = numbers.map(number => some(number))
  Pool {
    limits,
    entries,
    starts,
    skips,
    members,
    verticals: proof_only(verticals),
    numbers: proof_only(numbers),
  }
}

pub fn Pool.of_all(verticals: [Chord]) -> Pool {
  proved require every chord in verticals { is_poolable(chord) }

  claim never panics
  claim terminates
  claim result.verticals == verticals and result.is_full()

  Pool.of(verticals, List.filled_by(verticals.size, index => index))
}

spec fn are_limits(limits: [Int], verticals: [Chord], numbers: [Int]) -> Bool {
  every number in numbers {
    0 <= number < verticals.size
      and limits.has(verticals[number].from.y)
      and limits.has(verticals[number].to.y + 1)
  }
}

fn limits_of(verticals: [Chord], numbers: [Int]) -> List<Int> {
  proved require can_be_pooled(verticals, numbers)

  claim never panics
  claim is_increasing(result) and are_limits(result, verticals, numbers)

  var limits = List<Int>()
  for done, number in numbers {
    invariant are_limits(limits, verticals, numbers[..done])

    limits.extend([verticals[number].from.y, verticals[number].to.y + 1])
  }

  limits.sort_by_int(y => y)
  limits.dedup()
  limits
}

spec fn reaches(chord: Chord, limits: [Int], leaf: Int) -> Bool {
  leaf_of(limits, chord.from.y) <= leaf <= leaf_of(limits, chord.to.y)
}

// The entry is over no leaf that its chord doesn't reach.
spec fn is_entry(entry: Entry, limits: [Int], verticals: [Chord], numbers: [Int]) -> Bool {
  bands = limits.size + 1
  number = numbers.get(entry.member) else return false
  chord = verticals.get(number) else return false
  0 < entry.node < 2 * bands and entry.x == chord.from.x and every leaf in bands..2 * bands {
    if is_over(entry.node, leaf) { reaches(chord, limits, leaf) }
  }
}

// The member has an entry over each leaf that its chord reaches.
spec fn is_entered(member: Int, chord: Chord, entries: [Entry], limits: [Int]) -> Bool {
  every leaf in leaf_of(limits, chord.from.y)..leaf_of(limits, chord.to.y) + 1 {
    any entry in entries { entry.member == member and is_over(entry.node, leaf) }
  }
}

spec fn is_in_order(entries: [Entry]) -> Bool {
  every j in 0..entries.size {
    every i in 0..j {
      entries[i].node < entries[j].node
        or (entries[i].node == entries[j].node and entries[i].x <= entries[j].x)
    }
  }
}

spec fn are_entries(entries: [Entry], limits: [Int], verticals: [Chord], numbers: [Int]) -> Bool {
  are_limits(limits, verticals, numbers)
    and is_in_order(entries)
    and (every entry in entries { is_entry(entry, limits, verticals, numbers) })
    and every member, number in numbers { is_entered(member, verticals[number], entries, limits) }
}

fn entries_of(verticals: [Chord], numbers: [Int], limits: [Int]) -> List<Entry> {
  proved require can_be_pooled(verticals, numbers)
    and is_increasing(limits)
    and are_limits(limits, verticals, numbers)
  proved require every j in 0..numbers.size {
    every i in 0..j { verticals[numbers[i]].from.x <= verticals[numbers[j]].from.x }
  }

  claim never panics
  claim terminates
  claim are_entries(result, limits, verticals, numbers)

  var entries = List<Entry>(), nodes = List<Int>()
  for member, number in numbers {
    invariant every j in 0..entries.size {
      every i in 0..j { entries[i].x <= entries[j].x }
    }

    chord = verticals[number]
    find_nodes_over(
      edit nodes,
      leaf_at(limits, chord.from.y),
      leaf_at(limits, chord.to.y),
      band_count(limits),
    )
    spec before = entries
    for node in nodes { entries.push(Entry { node, x: chord.from.x, member }) }
    prove entries == before + nodes.map(node => Entry { node, x: chord.from.x, member })
  }

  entries.sort_by_int(entry => entry.node)
  entries
}

spec fn are_starts(starts: [Int], entries: [Entry], bands: Int) -> Bool {
  starts.size == 2 * bands + 1 and every node, start in starts { is_start(start, node, entries) }
}

spec fn is_start(start: Int, node: Int, entries: [Entry]) -> Bool {
  0 <= start <= entries.size
    and every position, entry in entries { (position < start) == (entry.node < node) }
}

fn starts_of(entries: [Entry], bands: Int) -> List<Int> {
  proved require 0 < bands <= 1 << 50 and is_in_order(entries)
  proved require every entry in entries { 0 < entry.node < 2 * bands }

  claim never panics
  claim are_starts(result, entries, bands)

  var starts = List<Int>()
  for position, entry in entries {
    invariant starts.size == if position == 0 { 0 } else { entries[position - 1].node + 1 }

    starts.grow_to(entry.node + 1, position)
  }

  starts.grow_to(2 * bands + 1, entries.size)
  starts
}

spec fn is_taken(entry: Entry, members: [Int?]) -> Bool {
  0 <= entry.member < members.size and members[entry.member] is none
}

spec fn are_taken(entries: [Entry], from: Int, to: Int, members: [Int?]) -> Bool {
  0 <= from <= to <= entries.size
    and every position in from..to { is_taken(entries[position], members) }
}

spec fn are_skips(skips: [Int], entries: [Entry], members: [Int?]) -> Bool {
  skips.size == entries.size + 1
    and every position, skip in skips { are_taken(entries, position, skip, members) }
}

// Removes a chord that crosses or touches `horizontal`, and returns its number.
pub fn Pool.take_meeting(edit self, horizontal: Chord) -> Int? {
  proved require is_horizontal(horizontal)

  claim never panics
  claim terminates
  claim @verticals == old @verticals
  claim if result is some(number) {
    (old self).has(number) and meet(horizontal, @verticals[number])
  } else {
    @misses(horizontal)
  }

  claim every number: Int {
    @has(number) == ((old self).has(number) and result != number)
  }

  claim @size() == (old self).size() - Int(result is not none)

  spec leaf = leaf_of(@limits, horizontal.from.y)
  var node = leaf_at(@limits, horizontal.from.y)
  while node > 0 {
    invariant 0 <= node <= leaf and (node == 0 or is_over(node, leaf))
    invariant every entry in @entries {
      if is_over(entry.node, leaf) and horizontal.from.x <= entry.x <= horizontal.to.x {
        is_over(entry.node, node) or is_taken(entry, @members)
      }
    }

    if @find_in_node(node, horizontal) is some(position) {
      member = @entries[position].member
      proof entry_meets(self, horizontal, position)
      return @members[member].take()
    }

    proof parent_is_over(node, leaf)
    node /= 2
  }

  prove every member, number in @numbers {
    @members[member] is none or not meet(horizontal, @verticals[number])
  } by {
    leaves_keep_order(
      @limits,
      @verticals[number].from.y,
      @verticals[number].to.y,
      horizontal.from.y,
    )
  }

  none
}

proof fn entry_meets(pool: Pool, horizontal: Chord, position: Int) {
  require is_horizontal(horizontal), 0 <= position < pool.entries.size
  require is_over(pool.entries[position].node, leaf_of(pool.limits, horizontal.from.y))
  require horizontal.from.x <= pool.entries[position].x <= horizontal.to.x

  spec chord = pool.verticals[pool.numbers[pool.entries[position].member]]

  claim meet(horizontal, chord)
}

// Returns the position of the node's first entry that's within the chord's reach, and isn't taken.
fn Pool.find_in_node(edit self, node: Int, horizontal: Chord) -> Int? {
  proved require 0 < node < 2 * (@limits.size + 1)

  claim never panics
  claim terminates
  claim identical(self, Pool { ..old self, skips: @skips })
  claim if result is some(position) {
    0 <= position < @entries.size
      and is_wanted(@entries[position], node, horizontal)
      and not is_taken(@entries[position], @members)
  } else {
    every entry in @entries {
      if is_wanted(entry, node, horizontal) { is_taken(entry, @members) }
    }
  }

  (start, end) = (@starts[node], @starts[node + 1])
  var position = start + @entries[start..end].partition_point(entry => entry.x < horizontal.from.x)
  spec first = position
  loop {
    invariant identical(self, Pool { ..old self, skips: @skips })
      and are_taken(@entries, first, position, @members)
    decreases @entries.size - position

    position = @skip_taken(position)
    if position >= end or @entries[position].x > horizontal.to.x { return none }
    if @members[@entries[position].member] is not none { return position }

    // The chord has been taken, perhaps through another node.
    @skips[position] = position + 1
    position += 1
  }
}

spec fn is_wanted(entry: Entry, node: Int, horizontal: Chord) -> Bool {
  entry.node == node and horizontal.from.x <= entry.x <= horizontal.to.x
}

// Follows the skips from an entry, and shortens them on the way.
fn Pool.skip_taken(edit self, from: Int) -> Int {
  proved require 0 <= from <= @entries.size

  claim never panics
  claim terminates
  claim identical(self, Pool { ..old self, skips: @skips })
    and are_taken(@entries, from, result, @members)

  var position = from
  while @skips[position] != position {
    // A skip only passes entries that are taken, however much it's shortened.
    invariant are_skips(@skips, @entries, @members)
      and are_taken(@entries, from, position, @members)
    decreases @entries.size - position

    @skips[position] = @skips[@skips[position]]
    position = @skips[position]
  }

  position
}

// The entries `start..end`.
pub data Group { start: Size, end: Size }

// Returns the number of each entry's chord. None may have been taken.
pub fn Pool.entry_numbers(self) -> List<Int> {
  proved require @is_full()

  claim never panics
  claim @has_entry_numbers(result)

  prove every member, number in @numbers { @members[member] is not none } by { prove @has(number) }

  @entries.map(entry => @members[entry.member] else panic("the pool is full"))
}

pub spec fn Pool.has_entry_numbers(self, numbers: [Int]) -> Bool {
  numbers.size == @entries.size
    and every position, entry in @entries { @numbers.get(entry.member) == numbers[position] }
}

// The chord of each entry in the group meets this one.
pub spec fn Pool.all_meet(self, group: Group, horizontal: Chord) -> Bool {
  group.start <= group.end <= @entries.size and every position in group.start..group.end {
    @numbers.get(@entries[position].member) is some(number)
      and @verticals.get(number) is some(vertical)
      and meet(horizontal, vertical)
  }
}

// Replaces `groups` with O(log n) of them, which have an entry for each chord that meets
// `horizontal`, whether or not it has been taken.
pub fn Pool.find_groups(self, edit groups: List<Group>, horizontal: Chord) {
  proved require is_horizontal(horizontal)

  claim never panics
  claim terminates
  claim every group in groups { @all_meet(group, horizontal) }

  groups.clear()
  spec leaf = leaf_of(@limits, horizontal.from.y)
  var node = leaf_at(@limits, horizontal.from.y)
  while node > 0 {
    invariant 0 <= node <= leaf and (node == 0 or is_over(node, leaf))

    group = @group_in_node(node, horizontal)
    if group.start < group.end {
      prove every position in group.start..group.end {
        meet(horizontal, @verticals[@numbers[@entries[position].member]])
      } by {
        entry_meets(self, horizontal, position)
      }

      groups.push(group)
    }

    proof parent_is_over(node, leaf)
    node /= 2
  }
}

// Returns the node's entries that are within the chord's reach.
fn Pool.group_in_node(self, node: Int, horizontal: Chord) -> Group {
  proved require 0 < node < 2 * (@limits.size + 1)

  claim never panics
  claim result.end <= @entries.size and every position in result.start..result.end {
    is_wanted(@entries[position], node, horizontal)
  }

  first = @starts[node]
  entries = @entries[first..@starts[node + 1]]
  Group {
    start: first + entries.partition_point(entry => entry.x < horizontal.from.x),
    end: first + entries.partition_point(entry => entry.x <= horizontal.to.x),
  }
}
