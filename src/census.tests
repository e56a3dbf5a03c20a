import ./filling
import ./grounds { any_footing }
import ./helpers { any_seed, just_missed, just_met_wish, plain_search }
import ./terrain { Seed }

// Compares the two on the 40 seeds that this one is among.
fn expect_plain_matches(wished: Wish, seed: Seed) {
  from = max(seed - 20, seed.round_down(filling.stretch_size))
  var found = Box.of(Candidates {})
  before = filling.with_run(edit found.value, from, from + 40, any_footing)
  if Census.of(wished) is some(census) {
    census.keep_matching(edit found.value)
  } else {
    found.value.size = 0
  }

  expect found.value.seed_lows[..found.value.size]
    == plain_search([wished], from, before).map(each => u16.wrap(each))
}

test "a census agrees with the generator on any wish" (wished: Wish) {
  expect_plain_matches(wished.straightened(), any_seed())
}

test "a census agrees with the generator on a wish that's just met, or just missed" (_run: u64) {
  seed = any_seed()
  wished = just_met_wish(seed)
  expect_plain_matches(wished, seed)
  if just_missed(wished) is some(missed) { expect_plain_matches(missed, seed) }
}
