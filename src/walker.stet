// Checks the walks of the seeds that a sifter finds for the straightened wishes.
//
// A seed's walks can take a million times as long as its other checks, and too few seeds may get
// that far for a sample to show it. So they're no part of a scan or a sweep. The sifter's seeds
// wait here, and are walked in order, in batches that are sized by how long the last one took.
import ./answer { are_the_matches, are_verdicts, is_match }
import ./batch { Batch, BatchSize }
import ./choices { Choices }
import ./forecast { Demand }
import ./plan { Bench }
import ./progress { Progress }
import ./sifter { Sifter }
import ./terrain { Position, Seed }
import ./walk_plan { WalkPlan, meets_on_foot }
import ./wish { Wish }

pub type Walker {
  pub readonly wishes: ProofOnly<List<Wish>>,
  pub readonly sifter: Sifter,
  hopefuls: Progress,  // The sifter's matches, and how many of them have been walked.
  pub readonly walks: WalkPlan,
  batch_size: BatchSize = BatchSize(1),
}
  // The sifter rejects no match, and the walks reject all of its other seeds.
  claim every seed: Seed {
    is_match(@wishes, seed)
      == (is_match(@sifter.wishes, seed) and meets_on_foot(@walks.wishes, seed))
  }
  claim are_the_matches(
    @hopefuls.waiting(),
    @sifter.wishes,
    @hopefuls.position(),
    @hopefuls.sifted_to,
  )

pub fn Walker.new(wishes: [Wish], from: Position, chosen: Choices = Choices {}) -> Walker {
  claim result.wishes == wishes

  straight = wishes.map(wished => wished.straightened())
  prove every seed: Seed {
    is_match(wishes, seed) == (is_match(straight, seed) and meets_on_foot(wishes, seed))
  }

  Walker {
    wishes: proof_only(wishes),
    sifter: Sifter(straight, chosen),
    hopefuls: Progress(from),
    walks: WalkPlan(wishes),
  }
}

// Searches the first part of from..before, as `Sifter.sift` does.
pub fn Walker.sift(
  edit self,
  from: Position,
  before: Position,
  demand: Demand = Demand {},
) -> Batch {
  require from < before
  require @walks.checks.is_empty() or from == @hopefuls.position() and @hopefuls.sifted_to <= before
  claim @wishes == old @wishes and from <= result.end <= before
  claim are_the_matches(result.seeds, @wishes, from, result.end)

  if @walks.checks.is_empty() { return @sifter.sift(from, before, demand) }

  if @hopefuls.waiting().is_empty() {
    // Most of them may fail, so even one more match can take a whole batch.
    wanted = Demand { ..demand, matches: max(demand.matches, @batch_size.next) }
    Batch { seeds, end } = @sifter.sift(from, before, wanted)

    // allow(slow-guard): checking a batch's order costs far less than walking it.
    @hopefuls.add_batch(seeds, end)
  }

  (next, began) = (@hopefuls.next_matches(@batch_size.next), Clock.monotonic())
  seeds = @walks.apply(next)
  time = Clock.monotonic() - began
  @walks.add_time(time)
  @batch_size.adjust(next.size, time)
  if @walks.is_due_for_ordering() { @order_walks(next) }
  Batch { seeds, end: @hopefuls.position() }
}

fn Walker.order_walks(edit self, hopefuls: [Seed]) {
  claim @wishes == old @wishes and @hopefuls == old @hopefuls

  @walks.order(hopefuls)

  // A few seeds can make a slow walk look quick, so batches start small again in the new order.
  @batch_size.restart()
}

// Says whether each of a few seeds matches, walks and all, as `Sifter.verdicts` does.
pub fn Walker.verdicts(self, seeds: [Seed], edit bench: Bench) -> List<Bool> {
  claim are_verdicts(result, @wishes, seeds)

  var passed = @sifter.verdicts(seeds, edit bench)
  for i, seed in seeds {
    if passed[i] { passed[i] = @walks.passes(seed) }
  }

  passed
}

// Runs a batch of someone else's work, which asks for `verdicts` on seeds like the sample's. A
// search may walk little else, so it's timed and sized, and has its walks ordered, as in `sift`.
pub inline fn Walker.run_batch<T: Owned>(
  edit self,
  edit size: BatchSize,
  sample: fn() -> List<Seed>,
  work: fn(Walker, Size) -> T,
) -> T {
  if @walks.is_due_for_ordering() {
    @order_walks(@hopefuls_among(sample()))
    size.restart()
  }

  began = Clock.monotonic()
  done = work(self, size.next)
  time = Clock.monotonic() - began
  @walks.add_time(time)
  size.adjust(size.next, time)
  done
}

// Returns the seeds that only walks could rule out.
fn Walker.hopefuls_among(self, seeds: [Seed]) -> List<Seed> {
  var bench = Bench {}, hopefuls = List<Seed>()
  for i, is_hopeful in @sifter.verdicts(seeds, edit bench) {
    if is_hopeful { hopefuls.push(seeds[i]) }
  }

  hopefuls
}
