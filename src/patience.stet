// Decides when the matching's rounds have been slow for long enough to hold an auction. That
// happens at most once, and the numbers here only affect the speed.

// Setting up an auction costs about as much as this many rounds that reach every vertical chord. So
// it waits until slow rounds have cost that.
const rounds_per_auction = 2

// Even a round that reaches few chords has to copy the pool. Copying this many chords costs about
// as much as reaching one.
const copies_per_reach = 8

// A round's paths start at unmatched horizontal chords, and reach `verticals` chords. Of those, the
// unmatched ones are where a path can end.
pub data Reach { starts: Size, verticals: Size, ends: Size }

// `left` is how many more chords slow rounds may reach.
pub type Patience { vertical_count: Size, left: Int }

pub fn Patience.new(vertical_count: Size) -> Patience {
  Patience { vertical_count, left: rounds_per_auction * vertical_count }
}

pub fn Patience.has_run_out(self) -> Bool { @left <= 0 }

// Counts a round's cost if it was slow. Returns true just for the round that uses up what's left.
pub fn Patience.runs_out_after(edit self, reach: Reach, pairs_added: Size) -> Bool {
  claim never panics
  claim Int(@has_run_out()) == Int((old self).has_run_out()) + Int(result)

  if @has_run_out() or not is_slow(reach, pairs_added) { return false }
  @left -= reach.verticals + @vertical_count / copies_per_reach
  @has_run_out()
}

// A round is slow if it adds under two thirds of the pairs that its starts and ends allow.
fn is_slow(reach: Reach, pairs_added: Size) -> Bool {
  3 * pairs_added < 2 * min(reach.starts, reach.ends)
}
