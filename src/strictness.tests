import ./wording

test "the clause that fewest landmarks meet goes first, leaving walks aside" {
  best = wording.parse(
    "a ruin with a lair within 9 on foot and no tower within 30 and a spring within 70"
      + " and no village within 255 on foot"
  )
  var given = copy best
  given.clauses.swap(0, each(0..4))
  given.clauses.swap(1, each(1..4))
  expect strictest_first([given]) == [best]
}
