import ./helpers { plan_for }
import ./wording

test "a sieve takes the four tightest wishes, tightest first" {
  wishes = [9, 2, 200, 5, 1, 7, 3].map(steps => wording.parse("a tower with a lair within {steps}"))
  expect tightest_wishes(wishes) == [5, 2, 7, 4]
  sieved = plan_for(wishes).trust_sieve(tightest_wishes(wishes)).sieved
  expect sieved.map(part => Int(part.needs[0].within)) == [1, 2, 3, 5]
}
