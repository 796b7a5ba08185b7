// Lists the chords that each horizontal one meets, or each vertical one, so that they can be read
// many times with no search. The lists share their storage, so n chords take O(n log n) memory.

import ./pool { Group, Pool, is_poolable_transposed }
import ./shapes { Chord }
import ./terms { is_horizontal, meet }

// Longer lists than this share an allowance of as much again for each chord, and one that doesn't
// fit in it is left empty. So reading every list takes O(n) time, even where long chords all cross.
const short_list = 512

pub type Meetings {
  // Indexes in `others`, of which each group is a range.
  numbers: List<Int>,
  groups: List<Group>,
  // Where each chord's groups start, and lastly where they all end.
  starts: List<Int>,
  // Each of `chords` has a list of the `others` that it meets. Those run the other way.
  pub readonly chords: ProofOnly<List<Chord>>,
  pub readonly others: ProofOnly<List<Chord>>,
}
  claim are_grouped(@chords, @starts, @groups, @numbers, @others)

spec fn all_meet(chord: Chord, group: Group, numbers: [Int], others: [Chord]) -> Bool {
  group.start <= group.end <= numbers.size and every at in group.start..group.end {
    0 <= numbers[at] < others.size and meet(chord, others[numbers[at]])
  }
}

spec fn are_grouped(
  chords: [Chord],
  starts: [Int],
  groups: [Group],
  numbers: [Int],
  others: [Chord],
) -> Bool {
  starts.size == chords.size + 1 and every index, chord in chords {
    0 <= starts[index] <= starts[index + 1] <= groups.size
      and every at in starts[index]..starts[index + 1] {
        all_meet(chord, groups[at], numbers, others)
      }
  }
}

pub spec fn Meetings.meets(self, index: Int, other: Int) -> Bool {
  0 <= index < @chords.size and 0 <= other < @others.size and meet(@chords[index], @others[other])
}

pub fn Meetings.of_horizontals(horizontals: [Chord], take pool: Pool) -> Meetings {
  proved require pool.is_full() and every chord in horizontals { is_horizontal(chord) }

  claim never panics
  claim terminates
  claim result.chords == horizontals and result.others == pool.verticals

  numbers = pool.entry_numbers()
  var groups = List<Group>(), starts: List<Int> = [0], found = List<Group>()
  var allowance = i128(short_list * horizontals.size)
  for done, chord in horizontals {
    invariant are_grouped(horizontals[..done], starts, groups, numbers, pool.verticals)
      and starts[done] == groups.size

    pool.find_groups(edit found, chord)
    length = found.sum(group => i128(group.end - group.start))
    cost = if length <= short_list { 0 } else { length }
    if cost <= allowance {
      allowance -= cost
      groups.extend(found)
    }

    starts.push(groups.size)
  }

  Meetings { numbers, groups, starts, chords: proof_only(horizontals), others: pool.verticals }
}

// A pool only holds vertical chords, so this swaps x and y, which doesn't change which chords meet.
pub fn Meetings.of_verticals(verticals: [Chord], horizontals: [Chord]) -> Meetings {
  proved require every chord in verticals { not is_horizontal(chord) }
  proved require every chord in horizontals { is_poolable_transposed(chord) }

  claim never panics
  claim terminates
  claim result.chords == verticals and result.others == horizontals

  pool = Pool.of_all(horizontals.map(chord => chord.transposed()))
  swapped = Meetings.of_horizontals(verticals.map(chord => chord.transposed()), pool)
  Meetings { ..swapped, chords: proof_only(verticals), others: proof_only(horizontals) }
}

// The group is part of this chord's list.
pub spec fn Meetings.is_group_of(self, index: Int, group: Group) -> Bool {
  0 <= index < @chords.size and all_meet(@chords[index], group, @numbers, @others)
}

// Returns the parts of a chord's list, none of which is empty.
pub fn Meetings.groups_of(self, index: Int) -> [Group] {
  proved require 0 <= index < @chords.size

  claim never panics
  claim every group in result { @is_group_of(index, group) }

  @groups[@starts[index]..@starts[index + 1]]
}

pub fn Meetings.members(self, group: Group) -> [Int] { @numbers[group.start..group.end] }
