// The proofs only need a set to lose no mix. If it gained one, the sweep would be right but slow.
test "a set of mixes has just the walls that its members have" (a: Mix, b: Mix, extra: Mix) {
  mixes = Mixes.only(a).union(Mixes.only(b)).plus(extra)
  expect mixes == Mixes.only(a.plus(extra)).union(Mixes.only(b.plus(extra)))

  walls: List<Side?> = [none, :left, :right]
  for wall in walls {
    expect mixes.all_have(wall) == (a.plus(extra).wall() == wall and b.plus(extra).wall() == wall)
  }
}
