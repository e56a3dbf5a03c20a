import ./terrain { Key, Seed, seed_count }

test "each lane has its seed's key, before and after a step" (
  seed: Seed,
  offsets: [u32; lanes],
  step: u32,
) {
  first = min(seed, seed_count - (1 << 33))
  before = Keys(u64(first), offsets)
  for (keys, moved) in [(before, 0), (before.after(step), Int(step))] {
    for lane, offset in offsets {
      expect Key { low: keys.lows[lane], high: keys.highs[lane] } == Key(first + offset + moved)
    }
  }
}
