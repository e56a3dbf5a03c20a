// Checks the walks of the seeds that a sifter finds for the straightened wishes.
//
// A seed's walks can take a million times as long as its other checks, and too few seeds may get
// that far for a sample to show it. So they're no part of a scan or a sweep. The sifter's seeds
// wait here, and are walked in order, in batches that are sized by how long the last one took.
// Now and then the walks are timed on some of those seeds, and put in the quickest order.
import cores
import ./audition { Audition, try_for }
import ./batch { Batch, BatchSize, longest_batch }
import ./choices { Choices }
import ./crew { Crew }
import ./forecast { Demand }
import ./meaning { are_the_matches, are_verdicts, is_match }
import ./plan { Bench }
import ./progress { Progress }
import ./sifter { Sifter }
import ./strictness
import ./terrain { Position, Seed }
import ./walk_check { WalkCheck, meets }
import ./wish { Wish }

// The walks are put in order each time that the time spent on them has doubled, and that's given
// this part of it, up to the time of a batch.
const order_part = 32

// But it takes at least one seed through every walk. So it first waits this long for each of them.
const first_wait = 1ms

pub type Walker {
  pub readonly wishes: ProofOnly<List<Wish>>,
  pub readonly sifter: Sifter,
  hopefuls: Progress,  // The sifter's matches, and how many of them have been walked.
  pub readonly checks: List<WalkCheck>,
  crew: Crew<()>,
  batch_size: BatchSize = BatchSize(1),
  time: Duration = 0s,  // What its walks have taken in all.
  order_at: Duration,
}
  // The sifter rejects no match, and the checks reject all of its other seeds.
  claim every seed: Seed {
    is_match(@wishes, seed) == (is_match(@sifter.wishes, seed) and all_pass(@checks, seed))
  }
  claim are_the_matches(
    @hopefuls.waiting(),
    @sifter.wishes,
    @hopefuls.position(),
    @hopefuls.sifted_to,
  )

spec fn all_pass(checks: [WalkCheck], seed: Seed) -> Bool {
  every check in checks { meets(check.wished, seed) }
}

pub fn Walker.new(wishes: [Wish], from: Position, chosen: Choices = Choices {}) -> Walker {
  claim result.wishes == wishes

  ordered = strictness.strictest_first(wishes)
  var checks = List<WalkCheck>()
  for index, wished in ordered {
    invariant every check in checks { ordered.has(check.wished) }
    invariant every done in ordered[..index] {
      done.is_straight() or any check in checks { check.wished == done }
    }

    if not wished.is_straight() { checks.push(WalkCheck(wished, index + 1)) }
  }

  // Until they've been timed, short walks go first, among wishes as within each.
  checks.sort_by(check => check.walks.sum(clause => clause.within))

  straight = ordered.map(wished => wished.straightened())
  prove every seed: Seed {
    is_match(wishes, seed) == (is_match(straight, seed) and all_pass(checks, seed))
  } by {
    prove is_match(wishes, seed) == every wished in ordered { meets(wished, seed) }
  }

  Walker {
    wishes: proof_only(wishes),
    sifter: Sifter(straight, chosen),
    hopefuls: Progress(from),
    order_at: first_wait * checks.sum(check => check.walks.size),
    checks,
    crew: Crew(cores.count()),
  }
}

// Searches the first part of from..before, as `Sifter.sift` does.
pub fn Walker.sift(
  edit self,
  from: Position,
  before: Position,
  demand: Demand = Demand {},
) -> Batch {
  require from < before
  require @checks.is_empty() or from == @hopefuls.position() and @hopefuls.sifted_to <= before
  claim @wishes == old @wishes and from <= result.end <= before
  claim are_the_matches(result.seeds, @wishes, from, result.end)

  if @checks.is_empty() { return @sifter.sift(from, before, demand) }

  if @hopefuls.waiting().is_empty() {
    // Most of them may fail, so even one more match can take a whole batch.
    wanted = Demand { ..demand, matches: max(demand.matches, @batch_size.next) }
    Batch { seeds, end } = @sifter.sift(from, before, wanted)

    // allow(slow-guard): checking a batch's order costs far less than walking it.
    @hopefuls.add_batch(seeds, end)
  }

  next = @hopefuls.next_matches(@batch_size.next)
  seeds = @walk(next)
  if @is_due_for_ordering() { @order(next) }
  Batch { seeds, end: @hopefuls.position() }
}

// Says whether each of a few seeds matches, walks and all, as `Sifter.verdicts` does.
pub fn Walker.verdicts(self, seeds: [Seed], edit bench: Bench) -> List<Bool> {
  claim are_verdicts(result, @wishes, seeds)

  var passed = @sifter.verdicts(seeds, edit bench)
  for i, seed in seeds {
    invariant passed.size == seeds.size and every k in 0..seeds.size {
      passed[k] == is_match(if k < i { @wishes } else { @sifter.wishes }, seeds[k])
    }

    if passed[i] { passed[i] = @checks.all(check => check.passes(seed)) }
  }

  passed
}

// Counts time that went on `verdicts`.
pub fn Walker.add_time(edit self, time: Duration) { @time += time }

pub fn Walker.is_due_for_ordering(self) -> Bool {
  @time >= @order_at and (@checks.size > 1 or @checks.any(check => check.walks.size > 1))
}

// Puts the walks in the best order for seeds like these, which needn't be the sifter's matches.
pub fn Walker.order_for(edit self, seeds: [Seed]) {
  claim @wishes == old @wishes

  var bench = Bench {}, sample = List<Seed>()
  for i, is_hopeful in @sifter.verdicts(seeds, edit bench) {
    if is_hopeful { sample.push(seeds[i]) }
  }

  @order(sample)
}

// Orders each wish's walks and then the wishes, by timing them on the first of the sample's seeds.
fn Walker.order(edit self, sample: [Seed]) {
  claim @wishes == old @wishes and @hopefuls == old @hopefuls

  time_each = min(@time / order_part, longest_batch) / 2
  var checks = @checks.map(check => check.with_best_order(sample, time_each / @checks.size))
  var audition = Audition(checks.size)
  if checks.size > 1 {
    try_for(time_each, sample, seed => audition.add_case(checks, check => check.passes(seed)))
  }

  best = audition.best_order(checks)
  prove every seed: Seed { all_pass(best, seed) == all_pass(checks, seed) }
  @checks = best

  // A few seeds can make a slow walk look quick, so batches start small again in the new order.
  @batch_size.restart()
  @order_at = 2 * @time
}

// Returns the seeds that pass every check.
fn Walker.walk(edit self, take seeds: List<Seed>) -> List<Seed> {
  claim every seed: Seed {
    result.has(seed) == ((old seeds).has(seed) and all_pass(@checks, seed))
  }

  (size, began) = (seeds.size, Clock.monotonic())
  for i in 0..@checks.size {
    invariant every seed: Seed {
      seeds.has(seed)
        == ((old seeds).has(seed) and every k in 0..i { meets((old @checks)[k].wished, seed) })
    }

    if not seeds.is_empty() { seeds = @checks[i].apply(seeds, edit @crew) }
  }

  time = Clock.monotonic() - began
  @time += time
  @batch_size.adjust(size, time)
  seeds
}
