test "rounds that add two thirds of their pairs never lead to an auction" {
  var patience = Patience.new(80)
  reach =
    each(Reach { starts: 9, verticals: 80, ends: 30 }, Reach { starts: 30, verticals: 80, ends: 9 })
  for _ in 0..100 { expect not patience.runs_out_after(reach, pairs_added: 6) }
}

test "slow rounds lead to one auction, once they've cost as much as two full rounds" {
  // Each round costs half of a full one: 30 for what it reaches, and 10 for copying the pool.
  var patience = Patience.new(80)
  reach = Reach { starts: 9, verticals: 30, ends: 9 }
  for round in 1..=100 {
    expect patience.runs_out_after(reach, pairs_added: 5) == (round == 4)
  }
}
