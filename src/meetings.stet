// Lists the vertical chords that each horizontal one meets, so that they can be read many times
// with no search. The lists share their storage, so n chords take O(n log n) memory.

import ./pool { Group, Pool }
import ./shapes { Chord }
import ./terms { is_horizontal, meet }

// Longer lists than this share an allowance of as much again for each chord, and one that doesn't
// fit in it is left empty. So reading every list takes O(n) time, even where long chords all cross.
const short_list = 512

pub type Meetings {
  // Indexes in `verticals`, of which each group is a range.
  numbers: List<Int>,
  groups: List<Group>,
  // Where each horizontal chord's groups start, and lastly where they all end.
  starts: List<Int>,
  pub readonly horizontals: ProofOnly<List<Chord>>,
  pub readonly verticals: ProofOnly<List<Chord>>,
}
  claim are_grouped(@horizontals, @starts, @groups, @numbers, @verticals)

spec fn all_meet(horizontal: Chord, group: Group, numbers: [Int], verticals: [Chord]) -> Bool {
  group.start <= group.end <= numbers.size and every at in group.start..group.end {
    0 <= numbers[at] < verticals.size and meet(horizontal, verticals[numbers[at]])
  }
}

spec fn are_grouped(
  horizontals: [Chord],
  starts: [Int],
  groups: [Group],
  numbers: [Int],
  verticals: [Chord],
) -> Bool {
  starts.size == horizontals.size + 1 and every index, chord in horizontals {
    0 <= starts[index] <= starts[index + 1] <= groups.size
      and every at in starts[index]..starts[index + 1] {
        all_meet(chord, groups[at], numbers, verticals)
      }
  }
}

pub spec fn Meetings.meets(self, horizontal: Int, vertical: Int) -> Bool {
  0 <= horizontal < @horizontals.size
    and 0 <= vertical < @verticals.size
    and meet(@horizontals[horizontal], @verticals[vertical])
}

pub fn Meetings.of(horizontals: [Chord], take pool: Pool) -> Meetings {
  proved require pool.is_full() and every chord in horizontals { is_horizontal(chord) }

  claim never panics
  claim terminates
  claim result.horizontals == horizontals and result.verticals == pool.verticals

  numbers = pool.entry_numbers()
  var groups = List<Group>(), starts: List<Int> = [0], found = List<Group>()
  var allowance = i128(short_list * horizontals.size)
  for done, chord in horizontals {
    invariant are_grouped(horizontals[..done], starts, groups, numbers, pool.verticals)
      and starts[done] == groups.size

    pool.find_groups(edit found, chord)
    length = found.sum(group => i128(group.end - group.start))
    cost = if length <= short_list { 0 } else { length }
    if cost <= allowance {
      allowance -= cost
      groups.extend(found)
    }

    starts.push(groups.size)
  }

  Meetings {
    numbers,
    groups,
    starts,
    horizontals: proof_only(horizontals),
    verticals: pool.verticals,
  }
}

// The group is part of this horizontal chord's list.
pub spec fn Meetings.is_group_of(self, horizontal: Int, group: Group) -> Bool {
  0 <= horizontal < @horizontals.size
    and all_meet(@horizontals[horizontal], group, @numbers, @verticals)
}

// Returns the parts of a horizontal chord's list, none of which is empty.
pub fn Meetings.groups_of(self, horizontal: Int) -> [Group] {
  proved require 0 <= horizontal < @horizontals.size

  claim never panics
  claim every group in result { @is_group_of(horizontal, group) }

  @groups[@starts[horizontal]..@starts[horizontal + 1]]
}

pub fn Meetings.members(self, group: Group) -> [Int] { @numbers[group.start..group.end] }
