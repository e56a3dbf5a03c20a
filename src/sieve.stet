// The prefixes that have survived so far. A prefix is a seed's lowest bits, and rejecting one
// rejects every seed that ends in it.
//
// The seeds that end in a survivor are the candidates. They're numbered from 0 in rising order, so
// a range of seeds is a range of candidates, which can be cut into pieces for several cores.
import parallel
import ./sequence { Depth, max_depth }
import ./terrain { Position, Seed }

const piece_size = 8192

// The prefixes have `depth` bits, and are in rising order.
pub data Sieve { depth: Depth = 0, prefixes: List<u32> = [0] }

// Returns how many candidates are below the position.
pub fn Sieve.rank(self, position: Position) -> Int {
  low_bits = position % (1 << @depth)
  (position >> @depth) * @prefixes.size + @prefixes.partition_point(prefix => prefix < low_bits)
}

pub fn Sieve.candidate(self, number: Int) -> Seed {
  ((number / @prefixes.size) << @depth) + @prefixes[number % @prefixes.size]
}

// Returns the candidates that are numbered first..end.
pub fn Sieve.candidates(self, first: Int, end: Int) -> List<Seed> {
  var seeds = List<Seed>()
  seeds.reserve(end - first)
  while seeds.size < end - first {
    number = first + seeds.size
    (high_bits, at) = ((number / @prefixes.size) << @depth, number % @prefixes.size)
    for prefix in @prefixes[at..].first_items(end - number) { seeds.push(high_bits + prefix) }
  }

  seeds
}

// Passes the candidates that are numbered first..end through `filter`, on all cores, and returns
// what's left of each piece, in order.
pub fn Sieve.filtered(
  self,
  first: Int,
  end: Int,
  filter: pure fn(edit List<Seed>),
) -> List<List<Seed>> {
  parallel.filled_by((end - first).ceil_div(piece_size), piece => {
    from = first + piece * piece_size
    var seeds = @candidates(from, min(from + piece_size, end))
    filter(edit seeds)
    copy seeds[..]  // The copy has no spare room, which would add up.
  })
}

// Extends each survivor by a 0 and by a 1, and keeps the longer prefixes that `filter` keeps.
pub fn Sieve.extend(edit self, filter: pure fn(edit List<Seed>)) {
  require @depth < max_depth

  // The longer prefixes are just the candidates below 2^(depth + 1).
  pieces = @filtered(0, 2 * @prefixes.size, filter)
  @depth += 1
  @prefixes.clear()
  for piece in take pieces {
    for prefix in piece { @prefixes.push(u32(prefix)) }
  }
}
