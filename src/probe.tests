import ./helpers { any_seed, plain_search, tight_wish }
import ./sequence { max_depth }
import ./wish { Steps }
import ./wording

fn seeds_in(from: Int, before: Int) -> List<Seed> { List.filled_by(before - from, i => from + i) }

fn matching(wished: Wish, from: Int, before: Int) -> List<Seed> {
  var seeds = seeds_in(from, before)
  Probe(wished, max_depth).keep_matching(edit seeds)
  seeds
}

test "no prefix of a matching seed is rejected" (_run: u64) {
  seed = any_seed()
  wished = tight_wish(seed)
  expect plain_search([wished], seed, seed + 1) == [seed]
  for depth in [0, 20, 21, 22, 23, 24, 25, 26, 27, 28, 29, 30, 31, 32] {
    var prefixes: List<Seed> = [seed % (1 << depth)]
    Probe(wished, depth).keep_possible(edit prefixes)
    expect prefixes.size == 1
  }
}

test "the exact test agrees with the generator around a tight wish" (before: u8, after: u8) {
  seed = any_seed().clamp(256, terrain.seed_count - 256)
  wished = tight_wish(seed)
  (from, end) = (seed - before % 70, seed + 1 + after % 70)
  expect matching(wished, from, end) == plain_search([wished], from, end)
}

test "the exact test agrees with the generator on any wish" (wished: Wish, from: u32) {
  expect matching(wished, from, Int(from) + 20) == plain_search([wished], from, Int(from) + 20)
}

test "a wish that just misses is rejected" (_run: u64) {
  seed = any_seed()
  var wished = tight_wish(seed)
  edit clause = wished.clauses.last() else return
  clause.within = Steps.of(clause.within + if clause.amount is :no { 1 } else { -1 }) else return
  expect matching(wished, seed, seed + 1) == plain_search([wished], seed, seed + 1)
}

test "the more bits are known, the fewer seeds pass the layout test" {
  wished = wording.parse("a ruin with 2 other ruins within 8 and a spring within 12")
  passed = [20, 22, 24, 28, 32].map(depth => {
    var seeds = List.filled_by(4096, i => Seed(i * 1_000_003))
    Probe(wished, depth).keep_possible(edit seeds)
    seeds.size
  })

  expect passed[0] == 4096 and passed.reversed().is_sorted()
  expect passed[2] < 200 and passed[3] < 5
}

test "a wish that the ground or the regions rule out has no anchors" {
  text =
    each("a village on sea", "a ruin with 9 ruins within 64", "the start with the start within 9")
  expect Probe(wording.parse(text), 0).anchors.is_empty()
}
