// Drops each of a walker's matches that repeats the layout of an earlier one.
//
// Seeds that share a layout are twins, and are whole laps apart. Billions of layouts may match,
// and a resumed search knows only where its range began. So a match's twins are checked again, a
// lap back at a time. That ends at the first twin that matches, so a search checks each seed as a
// twin once at most. While few layouts have matched, remembering them saves most of that work.
import cores
import ./candidates
import ./crew { Crew }
import ./forecast { Demand }
import ./meaning { are_the_wanted, is_match, is_wanted, share_layout }
import ./plan { Bench }
import ./sifter { Batch, longest_batch }
import ./terrain { Position, Seed, seed_count }
import ./walker { Walker }
import ./window { lap_size }
import ./wish { Wish }

// This bounds the memory. Once this many layouts have matched, a search only looks back.
const most_remembered = 1 << 18

pub type Weeder {
  pub readonly wishes: List<Wish>,
  pub readonly since: Position,  // The seeds before this use up no layout.
  pub readonly from: Position,   // The batch that's being weeded begins here,
  end: Position,                 // and ends here.
  left: List<Seed> = [],         // Its matches that aren't yet known to be repeats.
  laps_done: Size = 0,           // Their twins have been checked for this many laps back.
  laps_at_once: Size = 1,
  matches: Size = 0,              // How many the walker has found in all.
  known: Map<u32, Seed> = Map(),  // A match for each of the first layouts that it found.
  crew: Crew<Bench>,
}
  claim are_matches_since(@known, @wishes, @since)
  claim @since <= @from <= @end
  claim every seed in @left {
    @from <= seed < @end
      and is_match(@wishes, seed)
      and has_no_twin(@wishes, @since, seed, 1, @laps_done)
  }
  claim every seed in @from..@end {
    if is_wanted(@wishes, @since, seed) { @left.has(seed) }
  }

spec fn are_matches_since(known: Map<u32, Seed>, wishes: [Wish], since: Position) -> Bool {
  every layout, seed in known {
    u32.wrap(seed) == layout and seed >= since and is_match(wishes, seed)
  }
}

// No twin matches that's first..=last laps back from the seed, and not before `since`.
spec fn has_no_twin(wishes: [Wish], since: Int, seed: Seed, first: Int, last: Int) -> Bool {
  every twin: Seed {
    if twin >= since
        and share_layout(twin, seed)
        and seed - last * lap_size <= twin <= seed - first * lap_size {
      not is_match(wishes, twin)
    }
  }
}

pub fn Weeder.new(wishes: [Wish], since: Position, from: Position) -> Weeder {
  require since <= from
  claim result.wishes == wishes and result.since == since and result.from == from

  Weeder { wishes, since, from, end: from, crew: Crew(cores.count()) }
}

// Searches on from `@from`, as `Walker.sift` does, for the first match of each layout. The batch is
// empty if the time went on twins, and there are more to check.
pub fn Weeder.sift(edit self, edit walker: Walker, before: Position, demand: Demand) -> Batch {
  require @from < before, @end <= before
  proved require walker.wishes == @wishes
  claim @wishes == old @wishes and @since == old @since and walker.wishes == @wishes
  claim old @from <= result.end <= before and @from == result.end
  claim are_the_wanted(result.seeds, @wishes, @since, old @from, result.end)

  if @from == @end {
    // Nearly all may be dropped, so a search that's one short of its count needs large batches too.
    wanted = Demand { ..demand, matches: max(demand.matches, @matches) }
    Batch { seeds, end } = walker.sift(@from, before, wanted)
    @matches += seeds.size
    left = if @known.size < most_remembered { remember(edit @known, seeds) } else { seeds }
    (@left, @end, @laps_done, @laps_at_once) = (left, end, 0, 1)
  } else {
    @look_back(edit walker)
  }

  has_twins_left = not @left.is_empty() and @end - (@laps_done + 1) * lap_size > @since
  if has_twins_left { return Batch { seeds: [], end: @from } }

  @from = @end
  Batch { seeds: @left.take(), end: @end }
}

// Adds the matches whose layouts are new, and returns those that no earlier one is known for.
fn remember(edit known: Map<u32, Seed>, matches: [Seed]) -> List<Seed> {
  claim every layout, seed in known {
    (old known).get(layout) == seed or matches.has(seed) and u32.wrap(seed) == layout
  }

  claim every seed in result { matches.has(seed) }
  claim every seed in matches {
    result.has(seed) or known.get(u32.wrap(seed)) is some(twin) and twin < seed
  }

  var left = List<Seed>()
  for seed in matches {
    if known.get_or_insert(u32.wrap(seed), seed) >= seed { left.push(seed) }
  }

  left
}

// Checks the twins in some more laps. Their walks can be slow, so a batch begins with one lap.
fn Weeder.look_back(edit self, edit walker: Walker) {
  proved require walker.wishes == @wishes
  claim walker.wishes == @wishes

  // A search that was resumed at a match may walk little but its twins.
  if walker.is_due_for_ordering() {
    walker.order_for(@sample_of_twins())
    @laps_at_once = 1
  }

  laps = Laps { since: @since, first: @laps_done + 1, last: @laps_done + @laps_at_once }
  began = Clock.monotonic()
  @left = weed_on_all_cores(edit @crew, walker, @wishes, laps, @left)
  @laps_done = laps.last

  time = Clock.monotonic() - began
  walker.add_time(time)
  if time > longest_batch {
    @laps_at_once = max(@laps_at_once / 2, 1)
  } else if 2 * time <= longest_batch {
    @laps_at_once *= 2
  }
}

// Returns the next twins to check. After the first lap, it goes on from the last.
fn Weeder.sample_of_twins(self) -> List<Seed> {
  List.filled_by(candidates.capacity, i => {
    lap = @laps_done + 1 + i / @left.size
    Seed((@left[i % @left.size] - lap * lap_size).floor_mod(seed_count))
  })
}

// Which twins to check: those that are first..=last laps back, and not before `since`.
data Laps { since: Position, first: Size, last: Size }

// What a core found. A proof can't follow it back from that core, so it says what it's for.
type Piece { wishes: List<Wish>, laps: Laps, tried: List<Seed>, kept: List<Seed> }
  claim are_kept(@kept, @wishes, @laps, @tried)

// They're just those of the tried seeds that have no matching twin in these laps.
spec fn are_kept(kept: [Seed], wishes: [Wish], laps: Laps, tried: [Seed]) -> Bool {
  every seed: Seed {
    kept.has(seed)
      == (tried.has(seed) and has_no_twin(wishes, laps.since, seed, laps.first, laps.last))
  }
}

fn Piece.new(
  walker: Walker,
  wishes: [Wish],
  laps: Laps,
  tried: [Seed],
  edit bench: Bench,
) -> Piece {
  proved require walker.wishes == wishes

  var kept = List<Seed>(), left = copy tried
  for lap in laps.first..laps.last + 1 {
    invariant every seed: Seed {
      (kept.has(seed) or left.has(seed))
        == (tried.has(seed) and has_no_twin(wishes, laps.since, seed, laps.first, lap - 1))
    }

    invariant every seed in kept { seed - lap * lap_size < laps.since }

    back = lap * lap_size
    kept.extend(left.filter(seed => seed - back < laps.since))
    left.retain(seed => seed - back >= laps.since)
    if left.is_empty() { break }

    has_matched = walker.verdicts(left.map(seed => Seed(seed - back)), edit bench)
    var unmatched = List<Seed>()
    for i, seed in left {
      invariant every other: Seed {
        unmatched.has(other) == (left[..i].has(other) and not is_match(wishes, other - back))
      }

      if not has_matched[i] { unmatched.push(seed) }
    }

    left = unmatched
  }

  Piece { wishes, laps, tried, kept: kept + left }
}

// Returns the seeds that have no matching twin in these laps. Rising seeds stay in order.
fn weed_on_all_cores(
  edit crew: Crew<Bench>,
  walker: Walker,
  wishes: [Wish],
  laps: Laps,
  seeds: [Seed],
) -> List<Seed> {
  proved require walker.wishes == wishes
  claim are_kept(result, wishes, laps, seeds)

  size = seeds.size.ceil_div(crew.size).clamp(1, candidates.capacity)
  pieces = crew.map(
    seeds.size.ceil_div(size),
    () => Bench {},
    (edit bench, piece) => {
      Piece(walker, wishes, laps, seeds[piece * size..].first_items(size), edit bench)
    },
  )

  var tried = List<Seed>(), kept = List<Seed>()
  for piece in pieces {
    invariant are_kept(kept, wishes, laps, tried)

    if piece.wishes != wishes or piece.laps != laps { panic("the pieces are for these twins") }
    tried.extend(piece.tried)
    kept.extend(piece.kept)
  }

  if tried != seeds { panic("the pieces come back in order, and cover the seeds") }
  kept
}
