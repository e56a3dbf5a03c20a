import sim
import ./helpers { any_seed, plain_search, tight_wish }
import ./terrain { seed_count }
import ./wording

fn Sifter.sift_all(edit self, from: Position, before: Position) -> List<Seed> {
  var seeds = List<Seed>(), position = from
  while position < before {
    batch = @sift(position, before)
    seeds.append(batch.seeds)
    position = batch.end
  }

  seeds
}

test "it finds what the plain search does" (size: u8) {
  seed = any_seed()
  wishes = List.filled_by(1 + Sim.below(3), _ => tight_wish(seed))
  (from, before) = (max(seed - size, 0), min(seed + 1 + size, seed_count))
  var sifter = Sifter(wishes)
  expect sifter.sift_all(from, before) == plain_search(wishes, from, before)
}

// Low bits only begin to reject at 21, and a plain search of that many seeds is too slow. So this
// begins with a sieve that has one family of seeds in it, and searches that family both ways.
test "a deep sieve loses no match" (_run: u64) {
  seed = any_seed()
  wishes = List.filled_by(1 + Sim.below(2), _ => tight_wish(seed))
  depth = 18 + Sim.below(12)
  var sifter = Sifter(wishes)
  sifter.sieve = Sieve { depth, prefixes: [u32(seed % (1 << depth))] }
  family = List
    .filled_by(200, i => seed + (i - 100) * (1 << depth))
    .filter(member => 0 <= member < seed_count)
  expected = family.flat_map(member => plain_search(wishes, member, member + 1))
  expect sifter.sift_all(family[0], family[family.size - 1] + 1) == expected
  expect expected.has(seed)
}

test "a wish that no layout meets disposes of every seed at once" {
  var sifter = Sifter([wording.parse("a village on sea")])
  expect sifter.sift_all(0, seed_count).is_empty() and sifter.checked == 0
}

test "a wish that low bits can't help with gets no sieve" {
  var sifter = Sifter([wording.parse("the start with no lair within 90")])
  expect sifter.sift(0, seed_count).end == first_batch and sifter.sieve.depth == 0
}
