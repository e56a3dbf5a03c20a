import ./helpers { any_seed, plain_anchors, plan_for }
import ./wording

test "a sieve takes the four tightest wishes, tightest first" {
  wishes = [9, 2, 200, 5, 1, 7, 3].map(steps => wording.parse("a tower with a lair within {steps}"))
  expect tightest_wishes(wishes) == [5, 2, 7, 4]
  sieved = plan_for(wishes).trust_sieve(tightest_wishes(wishes)).sieved
  expect sieved.map(part => Int(part.needs[0].within)) == [1, 2, 3, 5]
}

// Sweeps only the window's last group.
fn checked_in(wishes: [Wish], from: Int, size: Int) -> Int {
  var sweeping = Sweeper.of(plan_for(wishes), 1) else panic("low bits help")
  var current = Sweep(wishes, Window { from, before: from + size }, first_group: group_count - 1)
  sweeping.step(edit current)
}

test "the seeds that count as checked are those of the window that low bits allow" {
  wishes = [wording.parse("a ruin with a spring within 3")]
  (from, size) = (any_seed() / 2, each(1 << 20, (3 << 20) - 9, (1 << 26) + 1))
  spacing = Spacing(wishes[0])
  var allowed = 0
  for end in 1 << 20..size + 64 by 1 << 20 {
    for offset in end - 64..min(end, size) {
      allowed += Int(plain_anchors(spacing, u32.wrap(from + offset), 32) != 0)
    }
  }

  expect checked_in(wishes, from, size) == allowed

  // Every whole lap has the same families.
  expect checked_in(wishes, from, 2 * lap_size + size)
    == 2 * checked_in(wishes, from, lap_size) + allowed
}
