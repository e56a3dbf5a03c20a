import ./terrain { seed_count }

fn sieve_of(depth: Depth, numbers: [u32]) -> Sieve {
  Sieve { depth, prefixes: Set.of(numbers.map(n => u32(Int(n) % (1 << depth)))).keys().sorted() }
}

test "a range's candidates are its seeds that end in a survivor" (
  depth: Depth,
  offsets: List<u8>,
  start: Position,
  size: u8,
) {
  sieve = sieve_of(depth, offsets.map(offset => u32.wrap(start + offset)))
  before = min(start + size, seed_count)
  expected = List
    .filled_by(before - start, i => Seed(start + i))
    .filter(seed => sieve.prefixes.has(u32(seed % (1 << depth))))
  (first, end) = (sieve.rank(start), sieve.rank(before))
  expect sieve.candidates(first, end) == expected
  expect List.filled_by(end - first, i => sieve.candidate(first + i)) == expected
}

test "filtering on all cores keeps every piece, in order" {
  sieve = Sieve { depth: 3, prefixes: [1, 4, 6] }
  end = 5 + each(0, 1, piece_size, 2 * piece_size + 1)
  pieces = sieve.filtered(5, end, (edit seeds) => seeds.retain(seed => seed % 7 != 0))
  expect pieces.flat_map(piece => piece) == sieve.candidates(5, end).filter(seed => seed % 7 != 0)
}

test "only survivors are extended" {
  var sieve = Sieve {}
  sieve.extend((edit _) => {})
  sieve.extend((edit seeds) => seeds.retain(seed => seed != 2))
  sieve.extend((edit seeds) => seeds.retain(seed => seed != 7))
  expect sieve == Sieve { depth: 3, prefixes: [0, 1, 3, 4, 5] }

  sieve.extend((edit seeds) => seeds.clear())
  sieve.extend((edit _) => {})
  expect sieve.prefixes.is_empty() and sieve.rank(seed_count) == 0
}
