// Enlarges a matching by an auction, which is a form of the push-relabel method.
//
// Each unmatched vertical chord takes the cheapest horizontal one that it meets, whose price then
// rises, and whose last owner bids in its turn. A price estimates how far it is to an unmatched
// horizontal chord. So many bidders can follow one route in a single round, where Hopcroft and
// Karp's paths would need a round each.
//
// The result needn't be a largest matching, and the numbers here only affect the speed.

import ./layers { Matching }
import ./meetings { Meetings }
import ./pool { Pool, is_poolable_transposed }

// The prices drift from the true distances, so they're set afresh after this many bids for each
// chord that's in reach.
const bids_per_chord = 2

// The bidders are vertical chords, and the prices are those of the horizontal ones.
data Round { prices: List<Int>, bidders: Deque<Int>, max_bids: Int }

pub fn improve(edit matching: Matching, take all_verticals: Pool) {
  proved require matching.is_valid() and all_verticals.verticals == matching.verticals
  proved require all_verticals.is_full()
  proved require every chord in matching.horizontals { is_poolable_transposed(chord) }

  claim never panics
  claim terminates
  claim matching.is_valid() and matching.has_same_chords(old matching)

  of_horizontals = Meetings.of_horizontals(matching.horizontals, all_verticals)
  of_verticals = Meetings.of_verticals(matching.verticals, matching.horizontals)

  // With no more rounds than this, the worst case is no worse than Hopcroft and Karp's.
  for _ in 0..matching.verticals.size.isqrt() {
    unmatched_before = matching.unmatched.size
    owners = take_bids(open_round(matching, of_horizontals, of_verticals), matching, of_verticals)
    settle(edit matching, owners)
    if matching.unmatched.size == unmatched_before { break }
  }
}

// The meetings have a list for each of the matching's vertical chords.
spec fn are_of_verticals(meetings: Meetings, matching: Matching) -> Bool {
  meetings.chords == matching.verticals and meetings.others == matching.horizontals
}

// Prices each horizontal chord by the shortest alternating path to it from an unmatched one. The
// bidders are the unmatched vertical chords that such paths reach.
fn open_round(matching: Matching, of_horizontals: Meetings, of_verticals: Meetings) -> Round {
  proved require matching.is_valid() and are_of_verticals(of_verticals, matching)
  proved require of_horizontals.chords == matching.horizontals
    and of_horizontals.others == matching.verticals

  claim never panics
  claim terminates
  claim result.prices.size == matching.horizontals.size
  claim every bidder in result.bidders { 0 <= bidder < matching.verticals.size }

  var prices = List.filled(matching.horizontals.size, out_of_reach(matching))
  for horizontal in matching.unmatched { prices[horizontal] = 0 }

  // A chord whose meetings aren't listed couldn't bid, so no path may go through it.
  var is_closed =
    List.filled_by(matching.verticals.size, vertical => of_verticals.groups_of(vertical).is_empty())
  var reached = copy matching.unmatched, bidders = Deque<Int>()
  for done in 0..matching.horizontals.size {
    invariant every horizontal in reached { 0 <= horizontal < matching.horizontals.size }

    horizontal = reached.get(done) else break
    price = prices[horizontal] + 1
    for group in of_horizontals.groups_of(horizontal) {
      for vertical in of_horizontals.members(group) {
        if replace(edit is_closed[vertical], true) { continue }
        if matching.partners[vertical] is some(partner) {
          prices[partner] = price
          reached.push(partner)
        } else {
          bidders.push_back(vertical)
        }
      }
    }
  }

  Round { prices, bidders, max_bids: bids_per_chord * reached.size }
}

// No path is this long, so nobody bids at this price or more.
fn out_of_reach(matching: Matching) -> Int { matching.horizontals.size }

// Each horizontal chord's owner is a vertical one that meets it.
spec fn are_owners(owners: [Int?], matching: Matching) -> Bool {
  owners.size == matching.horizontals.size and every horizontal, owner in owners {
    owner is not some(vertical) or matching.meets(horizontal, vertical)
  }
}

// Returns each horizontal chord's owner at the end of the round.
fn take_bids(take round: Round, matching: Matching, of_verticals: Meetings) -> List<Int?> {
  proved require matching.pairs_meet() and are_of_verticals(of_verticals, matching)
  proved require round.prices.size == matching.horizontals.size
  proved require every bidder in round.bidders { 0 <= bidder < matching.verticals.size }

  claim never panics
  claim terminates
  claim are_owners(result, matching)

  var owners = List<Int?>.filled(matching.horizontals.size, none)
  for vertical, partner in matching.partners {
    if partner is some(horizontal) { owners[horizontal] = vertical }
  }

  for _ in 0..round.max_bids {
    invariant are_owners(owners, matching)
    invariant every bidder in round.bidders { 0 <= bidder < matching.verticals.size }

    bidder = round.bidders.pop_front() else break
    bid = best_bid(bidder, of_verticals, round.prices, out_of_reach(matching)) else continue
    round.prices[bid.horizontal] = bid.price
    if replace(edit owners[bid.horizontal], bidder) is some(outbid) {
      round.bidders.push_back(outbid)
    }
  }

  owners
}

data Bid { horizontal: Int, price: Int }

// A bidder takes its cheapest chord. If it were outbid it would go to the next cheapest, so that
// sets the new price.
fn best_bid(bidder: Int, of_verticals: Meetings, prices: [Int], limit: Size) -> Bid? {
  proved require 0 <= bidder < of_verticals.chords.size
  proved require prices.size == of_verticals.others.size

  claim never panics
  claim terminates
  claim if result is some(bid) { of_verticals.meets(bidder, bid.horizontal) }

  var cheapest: Int? = none, lowest: Int = limit, next_lowest: Int = limit
  for group in of_verticals.groups_of(bidder) {
    for horizontal in of_verticals.members(group) {
      price = prices[horizontal]
      next_lowest = min(next_lowest, max(lowest, price))
      if price < lowest { (cheapest, lowest) = (horizontal, price) }
    }
  }

  Bid { horizontal: try cheapest, price: next_lowest + 1 }
}

// Makes each owner its chord's partner. Nobody owns two, but testing for that keeps the matching
// valid however the bidding is done.
fn settle(edit matching: Matching, owners: [Int?]) {
  proved require matching.pairs_meet() and are_owners(owners, matching)

  claim never panics
  claim matching.is_valid() and matching.has_same_chords(old matching)

  matching.partners.fill(none)
  matching.unmatched.clear()
  for horizontal, owner in owners {
    if owner is some(vertical) and matching.partners[vertical] is none {
      matching.partners[vertical] = horizontal
    } else {
      matching.unmatched.push(horizontal)
    }
  }
}
