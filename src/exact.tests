import ./filling
import ./helpers { any_seed, just_met_wish, just_missed, plain_search }
import ./terrain { Seed }
import ./wording

fn matching(wished: Wish, from: Int, before: Int) -> List<Seed> {
  probe = Probe.of(wished) else return []
  var waiting = Box.of(Candidates {})
  var met = Box.of(Candidates {})
  var seeds = List<Seed>()
  var next = from
  while next < before {
    top_bits = next & ~0xffff
    next = filling.with_run(edit waiting.value, next, before, grounds.any_footing)
    find_anchors(probe.spacing, edit waiting.value)
    probe.move_matching(edit waiting.value, edit met.value)
    for tag in met.value.tags[..met.value.size] { seeds.push(top_bits + tag) }
  }

  seeds.sorted()
}

test "the exact test agrees with the generator around a wish that's just met" (
  before: u8,
  after: u8,
) {
  seed = any_seed().clamp(256, terrain.seed_count - 256)
  wished = just_met_wish(seed)
  (from, end) = (seed - before % 70, seed + 1 + after % 70)
  expect matching(wished, from, end) == plain_search([wished], from, end)
}

test "the exact test agrees with the generator on any wish" (any_wish: Wish, from: u32) {
  wished = any_wish.straightened()
  expect matching(wished, from, Int(from) + 20) == plain_search([wished], from, Int(from) + 20)
}

test "a wish that just misses is rejected" (_run: u64) {
  seed = any_seed()
  wished = just_missed(just_met_wish(seed)) else return
  expect matching(wished, seed, seed + 1) == plain_search([wished], seed, seed + 1)
}

test "a wish that the ground or the regions rule out has no anchors" {
  text =
    each("a village on sea", "a ruin with 9 ruins within 64", "the start with the start within 9")
  expect Probe.of(wording.parse(text)) is none
}

test "a probe begins with the clause that reaches least far for each landmark" {
  wished =
    wording.parse("a ruin with a spring within 30 and no tower within 25 and 2 lairs within 40")
  expect Probe.of(wished)?.rules.map(rule => Int(rule.within)) == [40, 25, 30]
}
