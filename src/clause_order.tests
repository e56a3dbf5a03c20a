import ./search { Search }
import ./spacing { Spacing }
import ./wording

test "the clause that fewest landmarks meet goes first, leaving walks aside" {
  best = wording.parse(
    "a ruin with a lair within 9 on foot and no tower within 30 and a spring within 70"
      + " and no village within 255 on foot"
  )
  var given = copy best
  given.clauses.swap(0, each(0..4))
  given.clauses.swap(1, each(1..4))
  expect strictest_first([given]) == [best]
}

test "a search's checks get the strictest clause first, and it keeps the written order" {
  written = [wording.parse("a ruin with a spring within 70 and a lair within 9")]
  search = Search(written, 0, 1)
  expect search.walker.sifter.wishes[0].clauses == written[0].clauses.reversed()
  expect search.wishes == written
}

test "a spacing begins with the clause that has least room, and keeps the order of ties" {
  wished = wording.parse(
    "a ruin with a spring within 30 and a tower within 19 and 2 lairs within 39 and 3 ruins within 40"
  )
  expect Spacing(wished).needs.map(need => need.within) == [40, 19, 39, 30]
}
