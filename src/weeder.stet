// Drops each of a walker's matches that repeats the layout of an earlier one.
//
// Seeds that share a layout are twins, and are whole laps apart. A search remembers every layout
// that it has met, which is all that an unbroken one needs. But a resumed one knows only where its
// range began. So when it meets a layout for the first time, the twins from before the stop are
// checked again, a lap back at a time, until one matches.
import cores
import cpu/simd512
import ./batch { Batch, BatchSize }
import ./candidates
import ./crew { Crew }
import ./forecast { Demand }
import ./layout_set { LayoutSet }
import ./meaning { are_the_wanted, is_match, is_wanted, share_layout }
import ./pieces { Filter, Piece, are_kept, keep_on_all_cores }
import ./plan { Bench }
import ./terrain { Position, Seed, seed_count }
import ./walker { Walker }
import ./window { lap_size }
import ./wish { Wish }

pub type Weeder {
  pub readonly wishes: List<Wish>,
  pub readonly since: Position,  // The seeds before this use up no layout.
  began: Position,               // It was resumed here, if this is above `since`.
  pub readonly from: Position,   // The batch that's being weeded begins here,
  end: Position,                 // and ends here.
  left: List<Seed> = [],         // Its matches that aren't yet known to be repeats.
  laps_done: Size = 0,           // Their twins have been checked for this many laps back.
  laps_at_once: BatchSize = BatchSize(1),
  matches: Size = 0,  // How many the walker has found in all.
  known: LayoutSet = LayoutSet(),
  crew: Crew<Bench>,
}
  claim are_the_layouts(@known, @wishes, @began, @end)
  claim @since <= @began <= @from <= @end and if @since == @began { @from == @end }
  claim every seed in @left {
    @from <= seed < @end
      and is_match(@wishes, seed)
      and has_no_twin(@wishes, @since, seed, 1, @laps_done)
  }
  claim every seed in @from..@end {
    if is_wanted(@wishes, @since, seed) { @left.has(seed) }
  }

// They're just those of the matches from `from` up to `before`.
spec fn are_the_layouts(known: LayoutSet, wishes: [Wish], from: Int, before: Int) -> Bool {
  every layout: u32 {
    known.has(layout) == any seed: Seed {
      from <= seed < before and u32.wrap(seed) == layout and is_match(wishes, seed)
    }
  }
}

// No twin matches that's first..=last laps back from the seed, and not before `since`.
spec fn has_no_twin(wishes: [Wish], since: Int, seed: Seed, first: Int, last: Int) -> Bool {
  every twin: Seed {
    if twin >= since
        and share_layout(twin, seed)
        and seed - last * lap_size <= twin <= seed - first * lap_size {
      not is_match(wishes, twin)
    }
  }
}

pub fn Weeder.new(wishes: [Wish], since: Position, from: Position) -> Weeder {
  require since <= from
  claim result.wishes == wishes and result.since == since and result.from == from

  Weeder { wishes, since, began: from, from, end: from, crew: Crew(cores.count()) }
}

// Searches on from `@from`, as `Walker.sift` does, for the first match of each layout. The batch is
// empty if the time went on twins, and there are more to check.
pub fn Weeder.sift(edit self, edit walker: Walker, before: Position, demand: Demand) -> Batch {
  require @from < before, @end <= before
  proved require walker.wishes == @wishes
  claim @wishes == old @wishes and @since == old @since and walker.wishes == @wishes
  claim old @from <= result.end <= before and @from == result.end
  claim are_the_wanted(result.seeds, @wishes, @since, old @from, result.end)

  // An unbroken search never has to check twins.
  claim if old @since == old @began { Weeder.look_back never called }

  if @from == @end {
    // Nearly all may be dropped, so a search that's one short of its count needs large batches too.
    wanted = Demand { ..demand, matches: max(demand.matches, @matches) }
    Batch { seeds, end } = walker.sift(@from, before, wanted)
    @matches += seeds.size

    // allow(slow-guard): checking a batch's order costs far less than remembering it.
    left = remember(edit @known, seeds)

    // A new layout has no matching twin in the laps that this search has been through.
    laps_done = (@from - @began) / lap_size
    (@left, @end, @laps_done) = (left, end, laps_done)
    @laps_at_once.restart()
  } else {
    @look_back(edit walker)
  }

  has_twins_left =
    @since < @began and not @left.is_empty() and @end - (@laps_done + 1) * lap_size > @since
  if has_twins_left { return Batch { seeds: [], end: @from } }

  @from = @end
  Batch { seeds: @left.take(), end: @end }
}

// Adds the matches' layouts, and returns the first match for each that's new.
simd fn remember(edit known: LayoutSet, matches: [Seed]) -> List<Seed> {
  require every i in 1..matches.size { matches[i - 1] < matches[i] }
  claim every layout: u32 {
    known.has(layout)
      == ((old known).has(layout) or any seed in matches { u32.wrap(seed) == layout })
  }

  claim every seed: Seed {
    result.has(seed)
      == (matches.has(seed)
        and not (old known).has(u32.wrap(seed))
        and every other in matches { other >= seed or not share_layout(other, seed) })
  }

  simd512.enable()
  var firsts = List<Seed>()
  firsts.reserve(matches.size)
  for seed in matches {
    if known.add(u32.wrap(seed)) { firsts.push(seed) }
  }

  firsts
}

// Checks the twins in some more laps. Their walks can be slow, so a batch begins with one lap.
fn Weeder.look_back(edit self, edit walker: Walker) {
  proved require walker.wishes == @wishes
  claim walker.wishes == @wishes

  first = @laps_done + 1
  (@left, @laps_done) = walker.run_batch(
    edit @laps_at_once,
    () => sample_of_twins(@left, first),
    (judge, laps) => {
      filter = NoTwin { wishes: @wishes, since: @since, first, last: @laps_done + laps }
      (filter.apply(@left, judge, edit @crew), filter.last)
    },
  )
}

// Returns the next twins to check. Any twin will do as a sample, so below seed 0 they wrap around.
fn sample_of_twins(seeds: [Seed], first_lap: Int) -> List<Seed> {
  List.filled_by(candidates.capacity, i => {
    lap = first_lap + i / seeds.size
    Seed((seeds[i % seeds.size] - lap * lap_size).floor_mod(seed_count))
  })
}

// Keeps the seeds that have no matching twin first..=last laps back, and not before `since`.
data NoTwin { wishes: List<Wish>, since: Position, first: Size, last: Size }

NoTwin is Filter {
  spec fn keeps(self, seed: Seed) -> Bool { has_no_twin(@wishes, @since, seed, @first, @last) }
}

// Returns the seeds that it keeps. Rising seeds stay in order.
fn NoTwin.apply(self, seeds: [Seed], walker: Walker, edit crew: Crew<Bench>) -> List<Seed> {
  proved require walker.wishes == @wishes
  claim are_kept(result, self, seeds)

  // A lap of a piece's twins is checked at once, so pieces are as large as a bench holds.
  size = seeds.size.ceil_div(crew.size).clamp(1, candidates.capacity)
  keep_on_all_cores(
    edit crew,
    self,
    seeds,
    size,
    () => Bench {},
    (edit bench, tried) => {
      Piece(self, tried, @apply_on_one_core(tried, walker, edit bench))
    },
  )
}

fn NoTwin.apply_on_one_core(self, seeds: [Seed], walker: Walker, edit bench: Bench) -> List<Seed> {
  proved require walker.wishes == @wishes
  claim are_kept(result, self, seeds)

  var kept = List<Seed>(), left = copy seeds
  for lap in @first..@last + 1 {
    invariant every seed: Seed {
      (kept.has(seed) or left.has(seed))
        == (seeds.has(seed) and has_no_twin(@wishes, @since, seed, @first, lap - 1))
    }

    invariant every seed in kept { seed - lap * lap_size < @since }

    back = lap * lap_size
    kept.extend(left.filter(seed => seed - back < @since))
    left.retain(seed => seed - back >= @since)
    if left.is_empty() { break }

    has_matched = walker.verdicts(left.map(seed => Seed(seed - back)), edit bench)
    var unmatched = List<Seed>()
    for i, seed in left {
      invariant every other: Seed {
        unmatched.has(other) == (left[..i].has(other) and not is_match(@wishes, other - back))
      }

      if not has_matched[i] { unmatched.push(seed) }
    }

    left = unmatched
  }

  kept + left
}
