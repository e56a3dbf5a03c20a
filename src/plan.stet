// The checks that candidates go through, and the order to run them in.
//
// A seed matches if it passes all of them. So timing, which varies from run to run, can change the
// speed but never the seeds.
import ./candidates { Candidates }
import ./census { Census }
import ./exact { Probe }
import ./filling
import ./fine { Families }
import ./grounds { Footing, Grounds, any_footing }
import ./layout
import ./sites { for_each_region }
import ./wish { Clause, Steps, Thing, Wish }
import ./wording
import ./world { SiteId }

// What a check did to a sample of candidates.
pub data Trial { tried: Size = 0, rejected: Size = 0, time: Duration = 0s }

pub type Check {
  pub readonly wish_number: Int,
  pub readonly name: Text,
  pub readonly trial: Trial = Trial {},
  test: Test,
  // One that gives the same answers, and was slower or hasn't been timed.
  other_test: Test? = none,
  sieved_as: Size? = none,  // Which of a family's sets of anchors is for this wish.
}

type Test = starts_on(Footing) | clear_of(SiteId, Steps, Grounds) | probe(Probe) | census(Census)

// Returns none if the ground or the regions rule a wish out in every world.
pub fn for_wishes(wishes: [Wish]) -> List<Check>? {
  var checks = List<Check>()
  for index, wished in wishes {
    probe = try Probe.of(wished)
    parts = if wished.subject.kind is :start {
      parts_of(wished)
    } else {
      [("exact", :probe(probe))]
    }

    is_whole = parts.size == 1
    for (name, test) in take parts {
      checks.push(Check {
        wish_number: index + 1,
        name: if is_whole { "exact" } else { name },
        test,
        other_test: census_for(wished),
      })
    }
  }

  checks
}

// A census can only beat a probe if several anchors would look at the same site.
fn census_for(wished: Wish) -> Test? {
  is_wide = wished.clauses.any(clause => 2 * clause.within > world.region_side)
  if wished.subject.kind is :start or not is_wide { return none }
  :census(try Census.of(wished))
}

// There's only one start, so each part of a wish about it can be checked by itself.
fn parts_of(wished: Wish) -> List<(Text, Test)> {
  var parts = List<(Text, Test)>()
  if wished.subject.ground is some(ground) {
    parts.push(("on {ground.name}", :starts_on(Footing(ground))))
  }

  for clause in wished.clauses {
    name = wording.write_clause(clause, :start)
    if clause.amount is :no {
      grounds = Grounds.of(clause.thing) else continue
      for_each_region(layout.neighbors_of(:start, world.start_region, clause), region => {
        site = sites.id(clause.thing.kind, region)
        parts.push(("{name}, in region {region}", :clear_of(site, clause.within, grounds)))
      })
    } else {
      probe = Probe.of(Wish { subject: Thing { kind: :start }, clauses: [clause] })
        else panic("the whole wish is possible")
      parts.push((name, :probe(probe)))
    }
  }

  parts
}

// Has the checks of these wishes take their anchors from the sieve, which has them in this order.
pub fn trust_sieve(edit checks: List<Check>, wish_numbers: [Int]) {
  for edit check in checks { check.sieved_as = wish_numbers.find(check.wish_number) }
}

// The candidates that one core is checking, and the families that they're from, if they are.
pub data Bench {
  found: Box<Candidates> = Box.of(Candidates {}),
  spare: Box<Candidates> = Box.of(Candidates {}),
  families: Box<Families> = Box.of(Families {}),
}

// Keeps the candidates that pass all of the checks, in any order. `fill` adds them, and is given
// the start's footing to test as it does so, if that check comes first.
pub fn Bench.run(edit self, checks: [Check], fill: fn(edit Candidates, Families, Footing)) {
  if checks.first()?.test is some(:starts_on(start)) {
    fill(edit @found.value, @families.value, start)
    @apply_all(checks[1..])
  } else {
    fill(edit @found.value, @families.value, any_footing)
    @apply_all(checks)
  }
}

pub fn Bench.apply_all(edit self, checks: [Check]) {
  for check in checks {
    if @found.value.size == 0 { return }
    @apply(check)
  }
}

fn Bench.apply(edit self, check: Check) {
  match check.test {
    :starts_on(start) => @found.value.keep_starting_on(start)
    :clear_of(site, within, grounds) => @found.value.keep_clear_of(site, within, grounds)
    :census(census) => census.keep_matching(edit @found.value)
    :probe(probe) => {
      if check.sieved_as is some(number) {
        filling.copy_anchors(edit @found.value, @families.value.anchors[number])
      } else {
        exact.find_anchors(probe.layout, edit @found.value)
      }

      probe.move_matching(edit @found.value, edit @spare.value)
      swap(edit @found, edit @spare)
    }
  }
}

// Times each check on the sample that `fill` adds, and puts them in the best order.
pub fn Bench.measure(edit self, edit checks: List<Check>, fill: fn(edit Candidates, Families)) {
  for edit check in checks {
    check.trial = @try_out(check, fill)
    if check.other_test is none { continue }

    check.change_test()
    trial = @try_out(check, fill)
    if trial.time < check.trial.time { check.trial = trial } else { check.change_test() }
  }

  order(edit checks)
}

fn Check.change_test(edit self) {
  if edit @other_test is some(other) { swap(edit @test, edit other) }
}

fn Bench.try_out(edit self, check: Check, fill: fn(edit Candidates, Families)) -> Trial {
  // The first try warms the caches, and either may be interrupted, so the quicker one counts.
  var best = Trial {}
  for attempt in 0..2 {
    fill(edit @found.value, @families.value)
    (tried, began) = (@found.value.size, Clock.monotonic())
    @apply(check)
    time = Clock.monotonic() - began
    if attempt == 0 or time < best.time {
      best = Trial { tried, rejected: tried - @found.value.size, time }
    }
  }

  best
}

// For independent checks, the least work comes of sorting by the time spent on each rejection.
// Those that rejected nothing go last, with the cheapest first.
fn order(edit checks: List<Check>) {
  checks.sort_by(check => {
    Trial { rejected, time, .. } = check.trial
    micros = F64(time.micros()) + 1.0  // The clock may not have ticked.
    (rejected == 0, micros / F64(max(rejected, 1)))
  })
}

// What it takes to add a seed to the candidates, roughly.
const fill_seconds = 0.4e-9

// Returns the time that the checks are expected to take for each seed, going by their trials.
pub fn seconds_each(checks: [Check]) -> F64 {
  var seconds = fill_seconds, share_left = 1.0
  for Check { trial, .. } in checks {
    seconds += share_left * trial.time.float_seconds() / F64(max(trial.tried, 1))
    share_left *= trial.share_passed()
  }

  seconds
}

// Returns how many of the checks are expected to leave no more than this share of the seeds.
pub fn count_to_leave(checks: [Check], share: F64) -> Size {
  var share_left = 1.0
  for count, check in checks {
    if share_left <= share { return count }
    share_left *= check.trial.share_passed()
  }

  checks.size
}

fn Trial.share_passed(self) -> F64 { 1.0 - F64(@rejected) / F64(max(@tried, 1)) }
