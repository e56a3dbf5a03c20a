// Which seeds a search has to give, walks and `--distinct` included. It's stated of the normally
// generated world, and shares nothing with the code that searches. Only proofs use this module.
import ./terrain { Position, Seed }
import ./wish { Wish }
import ./world

// The seed's normally generated world meets every wish.
pub spec fn is_match(wishes: [Wish], seed: Seed) -> Bool {
  opaque

  every wished in wishes { wish.is_met(wished, world.generate(seed)) }
}

pub spec fn have_same_matches(ours: [Wish], theirs: [Wish]) -> Bool {
  every seed: Seed { is_match(ours, seed) == is_match(theirs, seed) }
}

// The seeds are just the matches from `from` up to `before`.
pub spec fn are_the_matches(seeds: [Seed], wishes: [Wish], from: Int, before: Int) -> Bool {
  every seed: Seed {
    seeds.has(seed) == (from <= seed < before and is_match(wishes, seed))
  }
}

// Their low 32 bits are the same.
pub spec fn share_layout(a: Seed, b: Seed) -> Bool { a % (1 << 32) == b % (1 << 32) }

// No match from `since` up to the seed has its layout.
pub spec fn has_new_layout(wishes: [Wish], since: Int, seed: Seed) -> Bool {
  every earlier: Seed {
    if since <= earlier < seed and share_layout(earlier, seed) { not is_match(wishes, earlier) }
  }
}

// A search should give the seed. If it has a `since`, it gives only the first match of each layout.
pub spec fn is_wanted(wishes: [Wish], since: Position?, seed: Seed) -> Bool {
  is_match(wishes, seed) and if since is some(first) { has_new_layout(wishes, first, seed) }
}

// The seeds are just the wanted ones from `from` up to `before`.
pub spec fn are_the_wanted(
  seeds: [Seed],
  wishes: [Wish],
  since: Position?,
  from: Int,
  before: Int,
) -> Bool {
  every seed: Seed {
    seeds.has(seed) == (from <= seed < before and is_wanted(wishes, since, seed))
  }
}

// There's a verdict for each seed, which says whether it's a match.
pub spec fn are_verdicts(verdicts: [Bool], wishes: [Wish], seeds: [Seed]) -> Bool {
  verdicts.size == seeds.size
    and every i in 0..seeds.size { verdicts[i] == is_match(wishes, seeds[i]) }
}
