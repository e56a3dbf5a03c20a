// Checks the walks of the seeds that a sifter finds for the straightened wishes.
//
// A seed's walks can take a million times as long as its other checks, and too few seeds may get
// that far for a sample to show it. So they're no part of a scan or a sweep. The sifter's seeds
// wait here, and are walked in order, in batches that are sized by how long the last one took.
import cores
import ./choices { Choices }
import ./crew { Crew }
import ./forecast { Demand }
import ./meaning { are_the_matches, are_verdicts, is_match }
import ./plan { Bench, Trial }
import ./progress { Progress }
import ./sifter { Batch, Sifter, longest_batch }
import ./survey
import ./terrain { Position, Seed }
import ./wish { Wish, is_met }
import ./world

// The time that a core spends on one piece of a batch, in seconds.
const piece_time = 0.0005

// The checks are put in order again each time that the seeds walked have grown by this factor.
const order_growth = 8

pub type Walker {
  pub readonly wishes: ProofOnly<List<Wish>>,
  pub readonly sifter: Sifter,
  hopefuls: Progress,  // The sifter's matches, and how many of them have been walked.
  pub readonly checks: List<Check>,
  crew: Crew<()>,
  batch_size: Size = 1,
  walked: Int = 0,
  order_at: Int = order_growth,
}
  // The sifter rejects no match, and the checks reject all of its other seeds.
  claim every seed: Seed {
    is_match(@wishes, seed) == (is_match(@sifter.wishes, seed) and all_pass(@checks, seed))
  }
  claim are_the_matches(
    @hopefuls.waiting(),
    @sifter.wishes,
    @hopefuls.position(),
    @hopefuls.sifted_to,
  )

spec fn all_pass(checks: [Check], seed: Seed) -> Bool {
  every check in checks { meets(check.wished, seed) }
}

spec fn meets(wished: Wish, seed: Seed) -> Bool {
  opaque

  is_met(wished, world.generate(seed))
}

// The test of a wish that has a clause on foot. Its trial is of every seed that has got to it.
pub data Check { wished: Wish, wish_number: Int, trial: Trial = Trial {} }

pub fn Walker.new(wishes: [Wish], from: Position, chosen: Choices = Choices {}) -> Walker {
  claim result.wishes == wishes

  var checks = List<Check>()
  for index, wished in wishes {
    invariant every check in checks { wishes.has(check.wished) }
    invariant every done in wishes[..index] {
      done.is_straight() or any check in checks { check.wished == done }
    }

    if not wished.is_straight() { checks.push(Check { wished, wish_number: index + 1 }) }
  }

  straight = wishes.map(wished => wished.straightened())
  prove every seed: Seed {
    is_match(wishes, seed) == (is_match(straight, seed) and all_pass(checks, seed))
  } by {
    prove is_match(wishes, seed) == every wished in wishes { meets(wished, seed) }
  }

  Walker {
    wishes: proof_only(wishes),
    sifter: Sifter(straight, chosen),
    hopefuls: Progress(from),
    checks,
    crew: Crew(cores.count()),
  }
}

// Searches the first part of from..before, as `Sifter.sift` does.
pub fn Walker.sift(
  edit self,
  from: Position,
  before: Position,
  demand: Demand = Demand {},
) -> Batch {
  require from < before
  require @checks.is_empty() or from == @hopefuls.position() and @hopefuls.sifted_to <= before
  claim @wishes == old @wishes and from <= result.end <= before
  claim are_the_matches(result.seeds, @wishes, from, result.end)

  if @checks.is_empty() { return @sifter.sift(from, before, demand) }

  if @hopefuls.waiting().is_empty() {
    // Most of them may fail, so even one more match can take a whole batch.
    wanted = Demand { ..demand, matches: max(demand.matches, @batch_size) }
    Batch { seeds, end } = @sifter.sift(from, before, wanted)

    // allow(slow-guard): checking a batch's order costs far less than walking it.
    @hopefuls.add_batch(seeds, end)
  }

  if @checks.size > 1 and @walked >= @order_at { @order() }
  next = @hopefuls.next_matches(@batch_size)
  seeds = @walk(next)
  Batch { seeds, end: @hopefuls.position() }
}

// Says whether each of a few seeds matches, walks and all, as `Sifter.verdicts` does.
pub fn Walker.verdicts(self, seeds: [Seed], edit bench: Bench) -> List<Bool> {
  claim are_verdicts(result, @wishes, seeds)

  var passed = @sifter.verdicts(seeds, edit bench)
  for i, seed in seeds {
    invariant passed.size == seeds.size and every k in 0..seeds.size {
      passed[k] == is_match(if k < i { @wishes } else { @sifter.wishes }, seeds[k])
    }

    if passed[i] {
      passed[i] = @checks.all(check => is_met_by(check.wished, seed))
    }
  }

  passed
}

// A few seeds can make a slow check look quick, so batches start small again in the new order.
fn Walker.order(edit self) {
  @checks.sort_by(check => check.trial.rank())
  (@batch_size, @order_at) = (1, order_growth * @walked)
}

// Returns the seeds that pass every check.
fn Walker.walk(edit self, take seeds: List<Seed>) -> List<Seed> {
  claim every seed: Seed {
    result.has(seed) == ((old seeds).has(seed) and all_pass(@checks, seed))
  }

  (size, began) = (seeds.size, Clock.monotonic())
  for i in 0..@checks.size {
    invariant every seed: Seed {
      seeds.has(seed)
        == ((old seeds).has(seed) and every k in 0..i { meets((old @checks)[k].wished, seed) })
    }

    if not seeds.is_empty() { seeds = @checks[i].apply(seeds, edit @crew) }
  }

  @walked += size
  time = Clock.monotonic() - began
  if time > longest_batch {
    @batch_size = max(size / 2, 1)
  } else if 2 * time <= longest_batch {
    @batch_size = max(@batch_size, 2 * size)
  }

  seeds
}

// Returns the seeds that pass, and adds them all to the trial.
fn Check.apply(edit self, seeds: [Seed], edit crew: Crew<()>) -> List<Seed> {
  claim @wished == old @wished and are_kept(result, @wished, seeds)

  seconds = (@trial.time + 1us).float_seconds()  // The clock may not have ticked.
  piece_size = (piece_time * F64(@trial.tried) / seconds).to_int_clamped(1, seeds.size)
  busy_cores = min(seeds.size.ceil_div(piece_size), crew.size)

  began = Clock.monotonic()
  kept = meeting_on_all_cores(edit crew, @wished, seeds, piece_size)
  @trial.time += (Clock.monotonic() - began) * busy_cores
  @trial.tried += seeds.size
  @trial.rejected += seeds.size - kept.size
  kept
}

// What a core found. A proof can't follow it back from that core, so it says what it's for.
type Piece { wished: Wish, tried: List<Seed>, kept: List<Seed> }
  claim are_kept(@kept, @wished, @tried)

// They're just those of the tried seeds whose worlds meet the wish.
spec fn are_kept(kept: [Seed], wished: Wish, tried: [Seed]) -> Bool {
  every seed: Seed { kept.has(seed) == (tried.has(seed) and meets(wished, seed)) }
}

fn is_met_by(wished: Wish, seed: Seed) -> Bool {
  claim result == meets(wished, seed)

  wished.first_anchor(survey.generate(seed)) is not none
}

fn Piece.new(wished: Wish, tried: [Seed]) -> Piece {
  kept = tried.filter(seed => is_met_by(wished, seed))
  Piece { wished, tried, kept }
}

// Returns the seeds whose worlds meet the wish, in order. A core takes `size` of them at a time.
fn meeting_on_all_cores(edit crew: Crew<()>, wished: Wish, seeds: [Seed], size: Int) -> List<Seed> {
  claim are_kept(result, wished, seeds)

  pieces = crew.map(
    seeds.size.ceil_div(size),
    () => (),
    (edit _, piece) => Piece(wished, seeds[piece * size..].first_items(size)),
  )

  var tried = List<Seed>(), kept = List<Seed>()
  for piece in pieces {
    invariant are_kept(kept, wished, tried)

    if piece.wished != wished { panic("the pieces are for this wish") }
    tried.extend(piece.tried)
    kept.extend(piece.kept)
  }

  if tried != seeds { panic("the pieces come back in order, and cover the seeds") }
  kept
}
