// The checks that candidates go through, and the order to run them in.
//
// A seed matches if it passes all of them. So timing, which varies from run to run, can change the
// speed but never the seeds.
part proofs/plan

import ./bit_sets { members }
import ./candidates { Candidates, Entry }
import ./census { Census }
import ./choices { ExactTest }
import ./coarse { most_wishes }
import ./exact { Probe }
import ./filling { most_rows }
import ./fine { Families }
import ./grounds { Footing, Grounds, any_footing }
import ./meaning { Origin, meets, meets_all, meets_at }
import ./sites
import ./spacing { Spacing }
import ./terrain
import ./wish { Clause, Steps, Thing, Wish }
import ./wording
import ./world { SiteId, region_count, start_region }

pub type Plan {
  pub readonly wishes: List<Wish>,
  pub readonly checks: List<Check>,
  // What a sieve tests first. It lists each one's anchors.
  pub readonly sieved: List<Spacing> = [],
}
  claim every wished in @wishes { wished.is_straight() }

  // A seed that passes every check meets every wish.
  claim every origin: Origin {
    if all_pass(@checks, origin) { meets_all(@wishes, origin) }
  }
  claim every check in @checks {
    1 <= check.wish_number <= @wishes.size and check.wished == @wishes[check.wish_number - 1]
  }

  // The sieve tests nothing that wasn't wished for, and a check gets its own wish's anchors.
  claim @sieved.size <= most_wishes
  claim every part in @sieved {
    fine.can_test(part) and any wished in @wishes { part.is_for(wished) }
  }
  claim every check in @checks {
    if check.sieved_as is some(number) {
      number < @sieved.size and @sieved[number].is_for(check.wished)
    }
  }

// What a check did to a sample of candidates.
pub data Trial { tried: Size = 0, rejected: Size = 0, time: Duration = 0s }

// A test of a wish, or of a part of one.
pub type Check {
  wished: ProofOnly<Wish>,
  pub readonly wish_number: Int,
  pub readonly name: Text,
  pub readonly trial: Trial = Trial {},
  test: Test,
  // One that gives the same answers, and was slower or hasn't been timed.
  other_test: Test? = none,
  sieved_as: Size? = none,  // Which of a family's sets of anchors is for this wish.
}
  claim @test.follows_from(@wished)
  claim if @other_test is some(other) {
    other.follows_from(@wished)
      and every origin: Origin { other.passes(origin) == @test.passes(origin) }
  }

type Test = starts_on(Footing) | clear_of(SiteId, Steps, Grounds) | probe(Probe) | census(Census)

pub spec fn all_pass(checks: [Check], origin: Origin) -> Bool {
  every check in checks { check.test.passes(origin) }
}

// Returns none if the ground or the regions rule a wish out in every world.
pub fn Plan.of(wishes: [Wish], exact_test: ExactTest = :timed) -> Plan? {
  require every wished in wishes { wished.is_straight() }
  claim if result is some(made) { made.wishes == wishes and made.sieved.is_empty() }
  claim result is not none or every origin: Origin { not meets_all(wishes, origin) }

  var checks = List<Check>()
  for index, wished in wishes { checks.append(try checks_for(wished, index + 1, exact_test)) }

  Plan { wishes, checks }
}

fn checks_for(wished: Wish, wish_number: Int, exact_test: ExactTest) -> List<Check>? {
  claim result is not none or every origin: Origin { not meets(wished, origin) }
  claim if result is some(checks) {
    (every check in checks {
      check.wished == wished and check.wish_number == wish_number and check.sieved_as is none
    })
      and every origin: Origin {
        if all_pass(checks, origin) { meets(wished, origin) }
      }
  }

  probe = try Probe.of(wished)
  if wished.subject.kind is not :start {
    // A census can only beat a probe if several anchors would look at the same site.
    is_wide = wished.clauses.any(clause => 2 * clause.within > world.region_side)
    test: Test = if exact_test is :census { census_for(wished) } else { :probe(probe) }
    other_test: Test? = if exact_test is :timed and is_wide { census_for(wished) } else { none }
    return [Check { wished: proof_only(wished), wish_number, name: "exact", test, other_test }]
  }

  parts = parts_of(wished)
  var checks = List<Check>()
  for Part { name, test } in parts {
    checks.push(Check {
      wished: proof_only(wished),
      wish_number,
      name: if parts.size == 1 { "exact" } else { name },
      test,
    })
  }

  checks
}

fn census_for(wished: Wish) -> Test {
  claim result is :census(census) and census.wished == wished

  :census(Census.of(wished) else panic("a wish that has a probe is possible"))
}

data Part { name: Text, test: Test }

// There's only one start, so each part of a wish about it can be checked by itself.
fn parts_of(wished: Wish) -> List<Part> {
  proved require wished.subject.kind is :start
  claim every part in result { part.test.follows_from(wished) }
  claim every origin: Origin {
    if parts_pass(result, origin) { meets(wished, origin) }
  }

  var parts = List<Part>()
  if wished.subject.ground is some(ground) {
    proof footing_is_subject(wished, ground)
    parts.push(Part { name: "on {ground.name}", test: :starts_on(Footing(ground)) })
  }

  for clause in wished.clauses {
    more = if clause.amount is :no { parts_against(clause) } else { [part_for(clause)] }
    prove every part in more { part.test.follows_from(wished) } by {
      follows_from_whole(part.test, clause, wished)
    }

    parts.append(more)
  }

  parts
}

fn start_with(clause: Clause) -> Wish {
  Wish { subject: Thing { kind: :start }, clauses: [clause] }
}

fn part_for(clause: Clause) -> Part {
  claim result.test.follows_from(start_with(clause))
  claim every origin: Origin {
    if result.test.passes(origin) { meaning.holds(clause, :start, start_region, origin) }
  }

  probe = Probe.of(start_with(clause)) else panic("the whole wish is possible")
  Part { name: wording.write_clause(clause, :start), test: :probe(probe) }
}

// A clause that says "no" has a part for each site that could break it.
fn parts_against(clause: Clause) -> List<Part> {
  proved require clause.amount is :no
  claim every part in result { part.test.follows_from(start_with(clause)) }
  claim every origin: Origin {
    if parts_pass(result, origin) { meaning.holds(clause, :start, start_region, origin) }
  }

  var parts = List<Part>()
  (name, neighbors) =
    (wording.write_clause(clause, :start), spacing.neighbors_of(:start, start_region, clause))
  for region in members(neighbors) {
    invariant every k in 0..64 {
      if has_bit(_rest.left, k) { k < region_count and has_bit(neighbors, k) }
    }

    invariant every origin: Origin {
      every other in 0..region_count {
        if parts_pass(parts, origin)
            and meaning.is_counted(clause, :start, start_region, other, origin) {
          has_bit(_rest.left, other)
        }
      }
    }

    grounds = Grounds.of(clause.thing) else panic("a thing that has neighbors can stand")
    test: Test = :clear_of(sites.id(clause.thing.kind, region), clause.within, grounds)
    proof clear_is_not_counted(test, clause, region, grounds)
    parts.push(Part { name: "{name}, in region {region}", test })
  }

  prove every origin: Origin {
    if parts_pass(parts, origin) { meaning.holds(clause, :start, start_region, origin) }
  } by {
    unfold meaning.company(clause, :start, start_region, origin)
  }

  parts
}

// Has a sieve test these wishes first, and their checks take their anchors from it.
pub fn Plan.trust_sieve(self, wish_numbers: [Int]) -> Plan {
  require wish_numbers.size <= most_wishes
  claim result.wishes == @wishes

  var sieved = List<Spacing>()
  for done, number in wish_numbers {
    invariant sieved.size == done and every i in 0..done {
      1 <= wish_numbers[i] <= @wishes.size
        and fine.can_test(sieved[i])
        and sieved[i].is_for(@wishes[wish_numbers[i] - 1])
    }

    sieved.push(fine.testable_part(Spacing(@wishes[number - 1])))
  }

  var checks = copy @checks
  for i in 0..checks.size {
    invariant checks.size == @checks.size and every k in 0..checks.size {
      checks[k].wished == @checks[k].wished
        and checks[k].test == @checks[k].test
        and checks[k].wish_number == @checks[k].wish_number
    }

    checks[i].sieved_as = wish_numbers.find(checks[i].wish_number)
  }

  Plan { wishes: @wishes, checks, sieved }
}

// Returns the start's footing to test as candidates are made, if that check comes first, and how
// many of the checks that takes care of.
pub fn Plan.footing(self) -> (Footing, Size) {
  claim result.1 <= @checks.size
  claim every origin: Origin {
    if result.0.allows(origin.key) { @have_passed(result.1, origin) }
  }

  claim every origin: Origin {
    if meets_all(@wishes, origin) { result.0.allows(origin.key) }
  }

  if @checks.first()?.test is some(:starts_on(start)) { (start, 1) } else { (any_footing, 0) }
}

// The seed passes this many of the first checks.
pub spec fn Plan.have_passed(self, count: Int, origin: Origin) -> Bool {
  every i in 0..min(count, @checks.size) { @checks[i].test.passes(origin) }
}

pub proof fn passing_all_meets_all(plan: Plan, origin: Origin) {
  claim if plan.have_passed(plan.checks.size, origin) { meets_all(plan.wishes, origin) }
}

// The candidate meets every wish, and its family has all of the anchors that it should.
pub spec fn Plan.is_wanted(self, families: Families, entry: Entry) -> Bool {
  meets_all(@wishes, entry.origin) and every number, part in @sieved {
    part.is_covered(families.anchors[number][entry.tag / most_rows], entry.origin.bits)
  }
}

// The candidates that one core is checking.
pub data Bench {
  found: Box<Candidates> = Box.of(Candidates {}),
  spare: Box<Candidates> = Box.of(Candidates {}),
  families: Box<Families> = Box.of(Families {}),  // The families that they're from, if they are.
}

// Keeps the candidates that pass the checks from `first` up to `end`, in any order.
pub fn Bench.run(edit self, plan: Plan, first: Size, end: Size) {
  require first <= end <= plan.checks.size
  claim @families == old @families
  claim every entry: Entry {
    if @found.value.has(entry) {
      (old @found).value.has(entry)
        and if plan.have_passed(first, entry.origin) { plan.have_passed(end, entry.origin) }
    }
  }

  claim every entry: Entry {
    if (old @found).value.has(entry) and plan.is_wanted(@families.value, entry) {
      @found.value.has(entry)
    }
  }

  for i in first..end {
    if @found.value.size == 0 { return }
    @apply(plan.checks[i])
  }
}

fn Bench.apply(edit self, check: Check) {
  claim @families == old @families
  claim every entry: Entry {
    if @found.value.has(entry) {
      (old @found).value.has(entry) and check.test.passes(entry.origin)
    }
  }

  claim every entry: Entry {
    if (old @found).value.has(entry) and check.has_to_keep(@families.value, entry) {
      @found.value.has(entry)
    }
  }

  match check.test {
    :starts_on(start) => @found.value.keep_starting_on(start)
    :clear_of(site, within, grounds) => @found.value.keep_clear_of(site, within, grounds)
    :census(census) => census.keep_matching(edit @found.value)
    :probe(probe) => {
      if check.sieved_as is some(number) {
        filling.copy_anchors(edit @found.value, @families.value.anchors[number])
      } else {
        exact.find_anchors(probe.spacing, edit @found.value)
      }

      prove every i in 0..@found.value.size {
        if check.has_to_keep(@families.value, @found.value.entry(i)) {
          exact.is_hopeful(probe.wished, @found.value.item(i))
        }
      }

      probe.move_matching(edit @found.value, edit @spare.value)
      swap(edit @found, edit @spare)
    }
  }
}

// Times each check on the sample that `fill` adds, and puts them in the best order.
pub fn Plan.measure(edit self, edit bench: Bench, fill: fn(edit Candidates, Families)) {
  claim @wishes == old @wishes and @sieved == old @sieved

  var checks = copy @checks
  for i in 0..checks.size {
    edit check = checks[i]
    check.trial = bench.try_out(check, fill)
    if check.other_test is none { continue }

    check.change_test()
    trial = bench.try_out(check, fill)
    if trial.time < check.trial.time { check.trial = trial } else { check.change_test() }
  }

  prove every origin: Origin {
    if all_pass(checks, origin) { all_pass(@checks, origin) }
  }

  order(edit checks)
  @checks = checks
}

fn Check.change_test(edit self) {
  claim @is_like(old self)

  if edit @other_test is some(other) { swap(edit @test, edit other) }
}

fn Bench.try_out(edit self, check: Check, fill: fn(edit Candidates, Families)) -> Trial {
  // The first try warms the caches, and either may be interrupted, so the quicker one counts.
  var best = Trial {}
  for attempt in 0..2 {
    fill(edit @found.value, @families.value)
    (tried, began) = (@found.value.size, Clock.monotonic())
    @apply(check)
    time = Clock.monotonic() - began
    if attempt == 0 or time < best.time {
      best = Trial { tried, rejected: tried - @found.value.size, time }
    }
  }

  best
}

fn order(edit checks: List<Check>) {
  claim is_permutation(checks, old checks)

  checks.sort_by(check => check.trial.rank())
}

// For independent checks, the least work comes of sorting by the time spent on each rejection.
// Those that rejected nothing go last, with the cheapest first.
pub fn Trial.rank(self) -> (Bool, F64) {
  micros = F64(@time.micros()) + 1.0  // The clock may not have ticked.
  (@rejected == 0, micros / F64(max(@rejected, 1)))
}

// What it takes to add a seed to the candidates, roughly.
const fill_seconds = 0.4e-9

// Returns the time that the checks are expected to take for each seed, going by their trials.
pub fn seconds_each(checks: [Check]) -> F64 {
  var seconds = fill_seconds, share_left = 1.0
  for Check { trial, .. } in checks {
    seconds += share_left * trial.time.float_seconds() / F64(max(trial.tried, 1))
    share_left *= trial.share_passed()
  }

  seconds
}

// Returns how many of the checks are expected to leave no more than this share of the seeds.
pub fn count_to_leave(checks: [Check], share: F64) -> Size {
  claim result <= checks.size

  var share_left = 1.0
  for count, check in checks {
    if share_left <= share { return count }
    share_left *= check.trial.share_passed()
  }

  checks.size
}

fn Trial.share_passed(self) -> F64 { 1.0 - F64(@rejected) / F64(max(@tried, 1)) }
