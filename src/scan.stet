// Searches a range by checking every seed in it, or checks a list of seeds.
import sorted/numbers
import ./answer { are_the_matches, are_verdicts, is_match }
import ./candidates { Candidates, Entry }
import ./crew { Crew }
import ./exact
import ./filling { stretch_size }
import ./grounds { any_footing }
import ./meaning
import ./plan { Bench, Plan }
import ./spacing { Spacing }
import ./terrain { Position, Seed }
import ./window { lap_size }
import ./wish { Wish }

// Once the checks have left no more than this share of the seeds, too few are left to fill their
// lanes. So those are set aside, and go through the rest of the checks together.
const share_to_set_aside = 0.01

// What one core needs to scan with.
pub data Scanner { bench: Bench = Bench {}, aside: Box<Candidates> = Box.of(Candidates {}) }

// Returns the matches in rising order.
pub fn Scanner.matches(edit self, checks: Plan, from: Position, before: Position) -> List<Seed> {
  require before - from <= lap_size, checks.sieved.is_empty()
  claim are_the_matches(result, checks.wishes, from, before)

  early_count = plan.count_to_leave(checks.checks, share_to_set_aside)
  @aside.value.size = 0
  var seeds = List<Seed>(), next = from
  while next < before {
    invariant from <= next <= max(from, before)
    invariant every seed in from..next {
      if is_match(checks.wishes, seed) { seeds.has(seed) or @aside.value.has(entry_of(seed)) }
    }

    next = run_early(edit @bench, checks, next, before, early_count)
    if @aside.value.size + @bench.found.value.size > candidates.capacity {
      swap(edit @aside, edit @bench.found)
      finish(edit @bench, checks, early_count, from, proof_only(before), edit seeds)
    } else {
      @aside.value.take_all(edit @bench.found.value)
    }
  }

  swap(edit @aside, edit @bench.found)
  finish(edit @bench, checks, early_count, from, proof_only(before), edit seeds)
  seeds
}

// Fills the bench with seeds from `from` on, runs the early checks, and returns where the seeds
// end.
inline fn run_early(
  edit bench: Bench,
  checks: Plan,
  from: Seed,
  before: Position,
  early_count: Size,
) -> Position {
  proved require from < before, checks.sieved.is_empty(), early_count <= checks.checks.size
  claim from < result <= before and are_from(bench.found.value, checks, early_count, from, result)
  claim every seed in from..result {
    if is_match(checks.wishes, seed) { bench.found.value.has(entry_of(seed)) }
  }

  (start, done) = checks.footing()
  end = filling.with_run(edit bench.found.value, from, before, start)
  prove every seed in from..end {
    if is_match(checks.wishes, seed) {
      bench.found.value.has(entry_of(seed))
        and checks.is_wanted(bench.families.value, entry_of(seed))
    }
  } by {
    meaning.matches_by_sites(checks.wishes, seed)
  }

  bench.run(checks, done, max(early_count, done))
  end
}

// Runs the last checks, and adds the seeds that pass, in order. They're all in the lap from `from`.
fn finish(
  edit bench: Bench,
  checks: Plan,
  early_count: Size,
  from: Position,
  before: ProofOnly<Position>,
  edit seeds: List<Seed>,
) {
  proved require before - from <= lap_size, checks.sieved.is_empty()
  proved require are_sound(seeds, checks, from, before),
    are_from(bench.found.value, checks, early_count, from, before)
  claim are_sound(seeds, checks, from, before)
  claim every seed: Seed {
    if (old seeds).has(seed)
        or from <= seed < before
          and is_match(checks.wishes, seed)
          and (old bench).found.value.has(entry_of(seed)) {
      seeds.has(seed)
    }
  }

  bench.run(checks, early_count, checks.checks.size)
  found = bench.found.value
  prove every seed in from..before {
    if is_match(checks.wishes, seed) and (old bench).found.value.has(entry_of(seed)) {
      found.has(entry_of(seed))
    }
  } by {
    meaning.matches_by_sites(checks.wishes, seed)
  }

  var offsets = List.filled_by(
    found.size,
    i => window.offset_from(from, found.seed_lows[i], found.seed_middles[i]),
  )
  proof offsets_are_matches(found, checks, from, before, offsets)
  numbers.sort_u32s(edit offsets)
  for done, offset in offsets {
    invariant every i in 0..done { seeds.has(from + offsets[i]) }

    seeds.push(from + offset)
  }
}

spec fn entry_of(seed: Seed) -> Entry {
  Entry { origin: meaning.origin_of(seed), tag: u16.wrap(seed) }
}

spec fn are_sound(seeds: [Seed], checks: Plan, from: Int, before: Int) -> Bool {
  every seed in seeds { from <= seed < before and is_match(checks.wishes, seed) }
}

// The candidates are seeds of the range that pass this many checks.
spec fn are_from(
  found: Candidates,
  checks: Plan,
  count: Int,
  from: Position,
  before: Position,
) -> Bool {
  every entry: Entry {
    if found.has(entry) {
      checks.have_passed(count, entry.origin)
        and any seed in from..before { entry.origin == meaning.origin_of(seed) }
    }
  }
}

proof fn offsets_are_matches(
  found: Candidates,
  checks: Plan,
  from: Position,
  before: Position,
  offsets: [u32],
) {
  require before - from <= lap_size,
    are_from(found, checks, checks.checks.size, from, before),
    offsets.size == found.size
  require every i in 0..found.size { (from + offsets[i]) % lap_size == found.entry(i).origin.bits }
  claim every offset in offsets {
    from + offset < before and is_match(checks.wishes, from + offset)
  }

  claim every seed in from..before {
    if found.has(entry_of(seed)) { offsets.has(seed - from) }
  }

  prove every i in 0..found.size {
    from + offsets[i] < before and is_match(checks.wishes, from + offsets[i])
  } by {
    meaning.matches_by_sites(checks.wishes, from + offsets[i])
  }
}

const smallest_piece = 1 << 12
const pieces_each = 64

// What a core found. A proof can't follow it back from that core, so it says what it's for.
type Piece { wishes: List<Wish>, from: Position, before: Position, seeds: List<Seed> }
  claim are_the_matches(@seeds, @wishes, @from, @before)

fn Scanner.piece(edit self, checks: Plan, from: Position, before: Position) -> Piece {
  Piece { wishes: checks.wishes, from, before, seeds: @matches(checks, from, before) }
}

pub fn matches_on_all_cores(
  edit scanners: Crew<Scanner>,
  checks: Plan,
  from: Position,
  before: Position,
) -> List<Seed> {
  claim are_the_matches(result, checks.wishes, from, before)

  size = (before - from).ceil_div(pieces_each * scanners.size).clamp(smallest_piece, lap_size)
  pieces = scanners.map(
    (before - from).ceil_div(size),
    () => Scanner {},
    (edit scanner, piece) => {
      first = from + piece * size
      scanner.piece(checks, first, min(first + size, before))
    },
  )

  var seeds = List<Seed>(), next = from
  seeds.reserve(pieces.sum(piece => piece.seeds.size))
  for piece in pieces {
    invariant from <= next and are_the_matches(seeds, checks.wishes, from, next)

    if piece.wishes != checks.wishes or piece.from != next or piece.before < next {
      panic("the pieces come back in order")
    }

    seeds.extend(piece.seeds)
    next = piece.before
  }

  if next != before { panic("the pieces cover the range") }
  seeds
}

// Says whether each of the seeds matches. They needn't be a range, or in order.
pub fn verdicts(checks: Plan, seeds: [Seed], edit bench: Bench) -> List<Bool> {
  require seeds.size <= candidates.capacity, checks.sieved.is_empty()
  claim are_verdicts(result, checks.wishes, seeds)

  bench.found.value.fill_with(seeds)
  spec filled = bench.found.value
  bench.run(checks, 0, checks.checks.size)
  found = bench.found.value

  // The tags that are left are the places of the matches.
  prove every k in 0..seeds.size {
    is_match(checks.wishes, seeds[k]) == any i in 0..found.size { found.tags[i] == k }
  } by {
    meaning.matches_by_sites(checks.wishes, seeds[k])
    prove every i in 0..found.size { filled.has(found.entry(i)) }
  }

  var passed = List.filled(seeds.size, false)
  for i in 0..found.size { passed[found.tags[i]] = true }
  passed
}

// Times the checks on some seeds near this one, and puts them in the best order.
pub fn measure(edit checks: Plan, near: Seed, sample_size: candidates.Count) {
  claim checks.wishes == (old checks).wishes

  first = near.round_down(stretch_size)
  var bench = Bench {}
  checks.measure(edit bench, (edit found, _) => {
    _ = filling.with_run(edit found, first, first + sample_size, any_footing)
  })
}

// Returns the share of a sample of seeds in which the spacing has an anchor.
pub fn share_allowed(wished: Spacing, edit bench: Bench) -> F64 {
  sample_size = 2048
  _ = filling.with_run(edit bench.found.value, 0, sample_size, any_footing)
  exact.find_anchors(wished, edit bench.found.value)
  F64(bench.found.value.size) / F64(sample_size)
}
