// Filters a list of seeds on all cores, a piece at a time.
//
// A proof can't follow work to another core and back. So each piece says which filter and which
// seeds it's for, and that's checked as it's collected.
import ./crew { Crew }
import ./terrain { Seed }

// A rule for which seeds to keep. It only says which, and the caller's code finds them.
pub trait Filter {
  spec keeps(self, seed: Seed) -> Bool
}

// They're just those of the tried seeds that the filter keeps.
pub spec fn are_kept<F: Filter>(kept: [Seed], filter: F, tried: [Seed]) -> Bool {
  every seed: Seed { kept.has(seed) == (tried.has(seed) and filter.keeps(seed)) }
}

// What one core found.
pub type Piece<F: Filter> { filter: F, tried: List<Seed>, kept: List<Seed> }
  claim are_kept(@kept, @filter, @tried)

pub fn Piece.new<F: Filter>(take filter: F, tried: [Seed], take kept: List<Seed>) -> Piece<F> {
  proved require are_kept(kept, filter, tried)

  Piece { filter, tried, kept }
}

// Returns what `work` keeps of each piece of this size, in order.
pub fn keep_on_all_cores<F: Filter + Equal + Owned, Tools: Owned>(
  edit crew: Crew<Tools>,
  filter: F,
  seeds: [Seed],
  size: Int,
  make: pure fn() -> Tools,
  work: pure fn(edit Tools, [Seed]) -> Piece<F>,
) -> List<Seed> {
  claim are_kept(result, filter, seeds)

  pieces = crew.map(
    seeds.size.ceil_div(size),
    make,
    (edit tools, number) => work(edit tools, seeds[number * size..].first_items(size)),
  )

  var tried = List<Seed>(), kept = List<Seed>()
  for piece in pieces {
    invariant are_kept(kept, filter, tried)

    if piece.filter != filter { panic("the pieces are for this filter") }
    tried.extend(piece.tried)
    kept.extend(piece.kept)
  }

  if tried != seeds { panic("the pieces come back in order, and cover the seeds") }
  kept
}
