// Drops the matches whose layouts a resumed `--distinct` search used up before it was stopped.
//
// The seeds that share a layout are a family, as the sieve calls them, and any two of them are
// twins, a whole number of laps apart. A weeder drops a match if this run has met a twin of it. But
// of the earlier runs, all that's known is where their range began. So the twins of each match that
// the weeder keeps are checked again, a lap back at a time, until one matches or none is left.
import cores
import ./answer { are_the_wanted, is_match, is_wanted, share_layout }
import ./batch { Batch, BatchSize }
import ./candidates
import ./crew { Crew }
import ./forecast { Demand }
import ./pieces { Filter, Piece, are_kept, keep_on_all_cores }
import ./plan { Bench }
import ./terrain { Position, Seed, seed_count }
import ./walker { Walker }
import ./weeder { Weeder }
import ./window { lap_size }
import ./wish { Wish }

pub type TwinChecker {
  pub readonly wishes: List<Wish>,
  pub readonly since: Position,  // The range began here. Earlier seeds use up no layout.
  weeder: Weeder,
  held: HeldBatch? = none,
  crew: Crew<Bench>,
}
  claim @weeder.wishes == @wishes and @since <= @weeder.from
  claim if @held is some(held) {
    held.is_for(@wishes, @since) and held.end == @weeder.sifted_to
  }

// The weeder's last batch, which is held back until its twins have been checked.
type HeldBatch {
  from: Position,
  end: Position,
  left: List<Seed>,  // Its matches that aren't yet known to be repeats.
  laps_done: Size,  // None of them has a matching twin within this many laps back.
  laps_at_once: BatchSize = BatchSize(1),  // A twin's walks can be slow, so it begins with one.
}

spec fn HeldBatch.is_for(self, wishes: [Wish], since: Position) -> Bool {
  @from <= @end
    and (every seed in @left {
      @from <= seed < @end
        and is_match(wishes, seed)
        and has_no_twin(wishes, since, seed, 1, @laps_done)
    })
    and every seed in @from..@end {
      if is_wanted(wishes, since, seed) { @left.has(seed) }
    }
}

// No twin matches that's first..=last laps back from the seed, and not before `since`.
spec fn has_no_twin(wishes: [Wish], since: Int, seed: Seed, first: Int, last: Int) -> Bool {
  every twin: Seed {
    if twin >= since
        and share_layout(twin, seed)
        and seed - last * lap_size <= twin <= seed - first * lap_size {
      not is_match(wishes, twin)
    }
  }
}

pub fn TwinChecker.new(wishes: [Wish], since: Position, from: Position) -> TwinChecker {
  require since <= from
  claim result.wishes == wishes and result.since == since and result.sifted_to() == from

  TwinChecker { wishes, since, weeder: Weeder(wishes, from), crew: Crew(cores.count()) }
}

// Returns where the last batch that it gave ended.
pub fn TwinChecker.sifted_to(self) -> Position { @held?.from else @weeder.sifted_to }

// Searches on, as `Weeder.sift` does, for the first match of each layout in the whole range. The
// batch is empty if the time went on twins, and there are more to check.
pub fn TwinChecker.sift(edit self, edit walker: Walker, before: Position, demand: Demand) -> Batch {
  require @sifted_to() < before, @weeder.sifted_to <= before
  proved require walker.wishes == @wishes
  claim @wishes == old @wishes and @since == old @since and walker.wishes == @wishes
  claim (old self).sifted_to() <= result.end <= before and @sifted_to() == result.end
  claim are_the_wanted(result.seeds, @wishes, @since, (old self).sifted_to(), result.end)

  held = match take @held.take() {
    some(waiting) => @look_back(waiting, edit walker)
    none => @next_batch(edit walker, before, demand)
  }

  has_twins_left = not held.left.is_empty() and held.end - (held.laps_done + 1) * lap_size > @since
  if not has_twins_left { return Batch { seeds: take held.left, end: held.end } }

  @held = held
  Batch { seeds: [], end: @sifted_to() }
}

fn TwinChecker.next_batch(
  edit self,
  edit walker: Walker,
  before: Position,
  demand: Demand,
) -> HeldBatch {
  proved require @held is none, @weeder.sifted_to < before, walker.wishes == @wishes
  claim walker.wishes == @wishes and result.is_for(@wishes, @since)
  claim result.from == old @weeder.sifted_to and result.end == @weeder.sifted_to <= before

  from = @weeder.sifted_to
  Batch { seeds, end } = @weeder.sift(edit walker, before, demand)

  // The weeder has seen to the laps that this run has been through.
  HeldBatch { from, end, left: seeds, laps_done: (from - @weeder.from) / lap_size }
}

// Checks the twins in some more laps.
fn TwinChecker.look_back(edit self, take held: HeldBatch, edit walker: Walker) -> HeldBatch {
  proved require held.is_for(@wishes, @since), walker.wishes == @wishes
  claim walker.wishes == @wishes and result.is_for(@wishes, @since)
  claim result.from == (old held).from and result.end == (old held).end

  first = held.laps_done + 1
  (held.left, held.laps_done) = walker.run_batch(
    edit held.laps_at_once,
    () => sample_of_twins(held.left, first),
    (judge, laps) => {
      filter = NoTwin { wishes: @wishes, since: @since, first, last: held.laps_done + laps }
      (filter.apply(held.left, judge, edit @crew), filter.last)
    },
  )

  held
}

// Returns the next twins to check. Any twin will do as a sample, so below seed 0 they wrap around.
fn sample_of_twins(seeds: [Seed], first_lap: Int) -> List<Seed> {
  List.filled_by(candidates.capacity, i => {
    lap = first_lap + i / seeds.size
    Seed((seeds[i % seeds.size] - lap * lap_size).floor_mod(seed_count))
  })
}

// Keeps the seeds that have no matching twin first..=last laps back, and not before `since`.
data NoTwin { wishes: List<Wish>, since: Position, first: Size, last: Size }

NoTwin is Filter {
  spec fn keeps(self, seed: Seed) -> Bool { has_no_twin(@wishes, @since, seed, @first, @last) }
}

// Returns the seeds that it keeps. Rising seeds stay in order.
fn NoTwin.apply(self, seeds: [Seed], walker: Walker, edit crew: Crew<Bench>) -> List<Seed> {
  proved require walker.wishes == @wishes
  claim are_kept(result, self, seeds)

  // A lap of a piece's twins is checked at once, so pieces are as large as a bench holds.
  size = seeds.size.ceil_div(crew.size).clamp(1, candidates.capacity)
  keep_on_all_cores(
    edit crew,
    self,
    seeds,
    size,
    () => Bench {},
    (edit bench, tried) => {
      Piece(self, tried, @apply_on_one_core(tried, walker, edit bench))
    },
  )
}

fn NoTwin.apply_on_one_core(self, seeds: [Seed], walker: Walker, edit bench: Bench) -> List<Seed> {
  proved require walker.wishes == @wishes
  claim are_kept(result, self, seeds)

  var kept = List<Seed>(), left = copy seeds
  for lap in @first..@last + 1 {
    invariant every seed: Seed {
      (kept.has(seed) or left.has(seed))
        == (seeds.has(seed) and has_no_twin(@wishes, @since, seed, @first, lap - 1))
    }

    invariant every seed in kept { seed - lap * lap_size < @since }

    back = lap * lap_size
    kept.extend(left.filter(seed => seed - back < @since))
    left.retain(seed => seed - back >= @since)
    if left.is_empty() { break }

    has_matched = walker.verdicts(left.map(seed => Seed(seed - back)), edit bench)
    var unmatched = List<Seed>()
    for i, seed in left {
      invariant every other: Seed {
        unmatched.has(other) == (left[..i].has(other) and not is_match(@wishes, other - back))
      }

      if not has_matched[i] { unmatched.push(seed) }
    }

    left = unmatched
  }

  kept + left
}
