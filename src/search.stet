// A search through a range of seeds, in small steps. It can be stopped after any of them.
import ./answer { are_the_wanted, have_same_matches, is_match, is_wanted }
import ./batch { Batch }
import ./choices { Choices }
import ./clause_order
import ./forecast { Demand }
import ./progress { Progress }
import ./terrain { Position, Seed }
import ./twins { TwinChecker }
import ./walker { Walker }
import ./weeder { Weeder }
import ./window { lap_size }
import ./wish { Wish, is_met }
import ./world

pub type Search {
  pub readonly wishes: List<Wish>,  // As they were written. Its checks have the clauses reordered.
  pub readonly from: Position,
  pub readonly before: Position,
  // If there's one, only the first match of each layout from there on is wanted.
  pub readonly since: Position?,
  progress: Progress,
  pub readonly walker: Walker,
  weeding: Weeding,
  pub readonly returned: ProofOnly<List<Seed>> = proof_only([]),  // By all of its steps so far.
}
  // It has returned every wanted match before its position, once each and in order, and nothing
  // else.
  claim are_the_wanted(@returned, @wishes, @since, @from, @progress.position())
    and are_rising(@returned)
  claim @from <= @progress.position() and @progress.sifted_to <= @before
  claim are_the_wanted(
    @progress.waiting(),
    @wishes,
    @since,
    @progress.position(),
    @progress.sifted_to,
  )
  claim have_same_matches(@walker.wishes, @wishes)
  claim match @weeding {
    :unneeded => if @since is some(first) { first <= @from and @before - first <= lap_size }
    :unbroken(weeder) => weeder.wishes == @walker.wishes
      and @since == weeder.from
      and weeder.sifted_to == @progress.sifted_to
    :resumed(checker) => checker.wishes == @walker.wishes
      and @since == checker.since
      and checker.since < @from
      and checker.sifted_to() == @progress.sifted_to
  }

// What drops the matches that repeat a layout.
type Weeding = unneeded | unbroken(Weeder) | resumed(TwinChecker)

fn Weeding.new(wishes: [Wish], since: Position?, from: Position, before: Position) -> Weeding {
  first = since else return :unneeded
  if before - first <= lap_size { return :unneeded }  // No two seeds of the range are twins.
  if first == from {
    :unbroken(Weeder(wishes, from))
  } else {
    :resumed(TwinChecker(wishes, first, from))
  }
}

pub spec fn are_rising(seeds: [Seed]) -> Bool {
  every i in 0..seeds.size {
    every j in 0..i { seeds[j] < seeds[i] }
  }
}

pub fn Search.new(
  wishes: [Wish],
  from: Position,
  before: Position,
  chosen: Choices = Choices {},
  since: Position? = none,
) -> Search {
  require (since else from) <= from <= before
  claim result.wishes == wishes and result.from == from and result.before == before
  claim result.since == since and result.position() == from and result.returned.is_empty()

  ordered = clause_order.strictest_first(wishes)
  Search {
    wishes,
    from,
    before,
    since,
    progress: Progress(from),
    walker: Walker(ordered, from, chosen),
    weeding: Weeding(ordered, since, from, before),
  }
}

// Every wanted match before this seed has been returned, and no other has.
pub fn Search.position(self) -> Position { @progress.position() }

pub fn Search.is_finished(self) -> Bool { @position() == @before }

// Returns at most this many of the next matches, or none of them if this step was spent on sifting.
pub fn Search.step(edit self, most: Size, demand: Demand = Demand {}) -> List<Seed> {
  require not @is_finished()
  claim @wishes == old @wishes
    and @from == old @from
    and @before == old @before
    and @since == old @since
  claim @returned == old @returned + result and result.size <= most

  // Every seed that's returned meets all of the wishes when its world is generated normally.
  claim every seed in result {
    every wished in @wishes { is_met(wished, world.generate(seed)) }
  }

  // A match that's returned is behind the position.
  claim every seed in result { (old self).position() <= seed < @position() }

  // The position never passes a wanted match that isn't returned.
  claim every seed in (old self).position()..@position() {
    if is_wanted(@wishes, @since, seed) { result.has(seed) }
  }

  // An unbroken search never has to check twins.
  claim if old @since == old @from { TwinChecker.sift never called }

  if not @progress.waiting().is_empty() {
    seeds = @progress.next_matches(most)

    // The new position parts the matches that are returned from those that still wait.
    proof matches_are_split(old @progress, @progress, seeds, @wishes, @since)
    @returned = proof_only(@returned + seeds)
    return seeds
  }

  Batch { seeds, end } = match edit @weeding {
    :unneeded => @walker.sift(@progress.sifted_to, @before, demand)
    :unbroken(weeder) => weeder.sift(edit @walker, @before, demand)
    :resumed(checker) => checker.sift(edit @walker, @before, demand)
  }

  // allow(slow-guard): checking a batch's order costs far less than reporting its matches.
  @progress.add_batch(seeds, end)
  []
}

proof fn matches_are_split(
  before: Progress,
  after: Progress,
  seeds: [Seed],
  wishes: [Wish],
  since: Position?,
) {
  require are_the_wanted(before.waiting(), wishes, since, before.position(), before.sifted_to)
  require before.waiting() == seeds + after.waiting(), after.sifted_to == before.sifted_to
  require every seed in seeds { before.position() <= seed < after.position() }
  claim before.position() <= after.position() and are_rising(seeds)
  claim are_the_wanted(seeds, wishes, since, before.position(), after.position())
  claim are_the_wanted(after.waiting(), wishes, since, after.position(), after.sifted_to)
}

// Without a `since`, a search skips no match.
pub proof fn plain_search_skips_nothing(search: Search) {
  require search.since is none
  claim answer.are_the_matches(search.returned, search.wishes, search.from, search.position())
}

// Players never get two worlds with one layout,
pub proof fn no_layout_comes_twice(search: Search, a: Seed, b: Seed) {
  require search.since is some(since) and since <= search.from
  require search.returned.has(a), search.returned.has(b), a != b
  claim u32.wrap(a) != u32.wrap(b)
}

// and no layout is lost: each match is stood for by itself or a lower seed, with the same sites.
pub proof fn no_layout_is_lost(search: Search, found: Seed) {
  require search.since == search.from
  require search.from <= found < search.position(), is_match(search.wishes, found)
  decreases found
  claim any seed in search.returned { seed <= found and u32.wrap(seed) == u32.wrap(found) }

  prove every earlier: Seed {
    if search.from <= earlier < found and is_match(search.wishes, earlier) {
      any seed in search.returned { seed <= earlier and u32.wrap(seed) == u32.wrap(earlier) }
    }
  } by {
    no_layout_is_lost(search, earlier)
  }
}

// A search that was stopped anywhere, and one from its position, return the seeds of one that ran
// as far without a stop. Each may have been timed differently, on any machine.
pub proof fn resuming_gives_one_run(stopped: Search, resumed: Search, unbroken: Search) {
  require stopped.wishes == unbroken.wishes, resumed.wishes == unbroken.wishes
  require stopped.since == unbroken.since, resumed.since == unbroken.since
  require stopped.from == unbroken.from, resumed.from == stopped.position()
  require resumed.position() == unbroken.position()
  claim stopped.returned + resumed.returned == unbroken.returned

  // The two lists have the same seeds, and both are in rising order.
  spec both = stopped.returned + resumed.returned
  same_members_sorted(both, unbroken.returned, (a, b) => a < b)
}

// The same holds if they return as many seeds as the unbroken one, wherever their positions end up.
pub proof fn resuming_gives_one_count(stopped: Search, resumed: Search, unbroken: Search) {
  require stopped.wishes == unbroken.wishes, resumed.wishes == unbroken.wishes
  require stopped.since == unbroken.since, resumed.since == unbroken.since
  require stopped.from == unbroken.from, resumed.from == stopped.position()
  require stopped.returned.size + resumed.returned.size == unbroken.returned.size
  claim stopped.returned + resumed.returned == unbroken.returned

  spec both = stopped.returned + resumed.returned
  first_matches_agree(both, resumed.position(), unbroken, both.size)
}

proof fn first_matches_agree(seeds: [Seed], before: Int, search: Search, count: Int) {
  require are_rising(seeds), are_the_wanted(seeds, search.wishes, search.since, search.from, before)
  require 0 <= count <= min(seeds.size, search.returned.size)
  decreases count
  claim every i in 0..count { seeds[i] == search.returned[i] }

  // If the next two differed, the lower would be a match that the other list had skipped.
  if count > 0 { first_matches_agree(seeds, before, search, count - 1) }
}
