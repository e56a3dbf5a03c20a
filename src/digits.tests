import ./helpers { any_seed }
import ./terrain { seed_count }

fn plain_lines(seeds: [Seed]) -> List<u8> { seeds.map(seed => "{seed}\n").join("").into_bytes() }

test "seeds around each power of ten, and the last ones" {
  last = min(Int(10).pow(each(0..=15)) + 300, seed_count - 1)
  seeds = List.filled_by(min(600, last + 1), i => Seed(last - i)).reversed()
  expect lines(seeds) == plain_lines(seeds)
}

test "seeds of any size" (shift: u8) {
  seeds = List.filled_by(40, _ => Seed(any_seed() >> (shift % 48))).sorted()
  expect lines(seeds) == plain_lines(seeds)
}

test "seeds in any order" (seeds: List<Seed>) { expect lines(seeds) == plain_lines(seeds) }
