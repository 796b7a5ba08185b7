// Checks a choice of chords, without trusting the matching that led to it.

import ./overlap { Patch, find_overlap }
import ./shapes { Chord, Point }
import ./terms { is_on, meet, never_meet }

pub fn are_apart(chords: [Chord]) -> Bool {
  claim never panics
  claim terminates
  claim result == never_meet(chords)

  (first, second) =
    find_overlap(chords.map(chord => Patch.between(chord.from, chord.to))) else return true
  prove meeting_point(chords[first], chords[second]) is some(point)
    and is_on(point, chords[first])
    and is_on(point, chords[second])

  false
}

// Whenever more than `limit` of the candidates are chosen, two of them meet.
pub spec fn allow_at_most(candidates: [Chord], limit: Int) -> Bool {
  every choice: List<Chord> {
    if never_meet(choice) and (every chord in choice { candidates.has(chord) }) {
      choice.size <= limit
    }
  }
}

pub spec fn none_meet(chords: [Chord]) -> Bool {
  every i, a in chords {
    every j, b in chords { i == j or not meet(a, b) }
  }
}

// Each vertical chord's partner is a horizontal one that meets it, and no two have the same.
pub spec fn is_matching(partners: [Int?], horizontals: [Chord], verticals: [Chord]) -> Bool {
  partners.size == verticals.size and every index, partner in partners {
    if partner is some(at) {
      0 <= at < horizontals.size
        and meet(horizontals[at], verticals[index])
        and every other in 0..index { partners[other] != partner }
    }
  }
}

// Returns a limit on how many chords can be chosen. It puts a pin through every chord, and one pin
// does for both chords of a matched pair. Chords that don't meet need a pin each.
pub fn upper_bound(horizontals: [Chord], verticals: [Chord], partners: [Int?]) -> Size {
  require partners.size == verticals.size
  require every partner in partners { partner is not some(index) or 0 <= index < horizontals.size }

  claim never panics
  claim terminates
  claim allow_at_most(horizontals + verticals, result)
  claim if is_matching(partners, horizontals, verticals) {
    result == horizontals.size + verticals.size - partners.count(partner => partner is not none)
  }

  var pins = List<Point>(), is_pinned = List.filled(horizontals.size, false)
  for index, vertical in verticals {
    invariant every done in 0..index { has_pin(verticals[done], pins) }

    invariant pins.size == index and is_pinned.size == horizontals.size
    invariant if is_matching(partners, horizontals, verticals) {
      is_pinned.count(is_marked => is_marked)
          == partners[..index].count(partner => partner is not none)
        and every later in index..partners.size {
          partners[later] is not some(at) or not is_pinned[at]
        }
    }

    // A horizontal chord is only marked once it has a pin.
    invariant every at, chord in horizontals {
      if is_pinned[at] { has_pin(chord, pins) }
    }

    if partners[index] is some(partner)
        and meeting_point(horizontals[partner], vertical) is some(pin) {
      pins.push(pin)
      is_pinned[partner] = true
    } else {
      pins.push(vertical.from)
    }
  }

  for index, horizontal in horizontals {
    invariant pins.size == verticals.size + index - is_pinned[..index].count(is_marked => is_marked)
    invariant every at, chord in horizontals {
      if at < index or is_pinned[at] { has_pin(chord, pins) }
    }

    if not is_pinned[index] { pins.push(horizontal.from) }
  }

  proof pins_limit_every_choice(horizontals + verticals, pins)
  pins.size
}

fn meeting_point(a: Chord, b: Chord) -> Point? {
  claim if result is some(found) { is_on(found, a) and is_on(found, b) }

  point = Point { x: max(a.from.x, b.from.x), y: max(a.from.y, b.from.y) }
  if point.x <= min(a.to.x, b.to.x) and point.y <= min(a.to.y, b.to.y) { point } else { none }
}

spec fn has_pin(chord: Chord, pins: [Point]) -> Bool {
  any pin in pins { is_on(pin, chord) }
}

spec fn first_pin(chord: Chord, pins: [Point]) -> Int {
  claim if has_pin(chord, pins) { 0 <= result < pins.size and is_on(pins[result], chord) }

  pins.find_where(pin => is_on(pin, chord)) else pins.size
}

proof fn pins_limit_every_choice(candidates: [Chord], pins: [Point]) {
  require every chord in candidates { has_pin(chord, pins) }

  claim allow_at_most(candidates, pins.size)

  prove every choice: List<Chord> {
    if never_meet(choice) and (every chord in choice { candidates.has(chord) }) {
      choice.size <= pins.size
    }
  } by {
    pigeonhole_in_range(choice, chord => first_pin(chord, pins), 0, pins.size)
  }
}

// Two chords that meet have a point in common.
pub proof fn apart_never_meet(chords: [Chord]) {
  require never_meet(chords)

  claim none_meet(chords)

  prove every i, a in chords {
    every j, b in chords { i == j or not meet(a, b) }
  } by {
    if meet(a, b) {
      prove meeting_point(a, b) is some(point) and is_on(point, a) and is_on(point, b)
    }
  }
}
