// The checks that candidates go through, and the order to run them in.
//
// A seed has to pass every wish's exact check, and a layout check only rejects what its exact check
// would. So timing, which varies from run to run, can change the speed but never the seeds.
import ./probe { Probe }
import ./sequence { Depth, max_depth }
import ./terrain { Seed }
import ./wish { Wish }

pub type Stage = layout | exact

// What a check did to a sample of candidates.
pub data Trial { tried: Size = 0, rejected: Size = 0, time: Duration = 0s }

pub type Check {
  pub readonly wish_number: Int,
  pub readonly stage: Stage,
  pub readonly trial: Trial = Trial {},
  probe: Probe,
}

// Returns the checks for prefixes that have this many bits.
pub fn for_prefixes(wishes: [Wish], depth: Depth) -> List<Check> {
  for_stage(wishes, :layout, depth).filter(check => check.probe.has_layout_test())
}

pub fn for_seeds(wishes: [Wish]) -> List<Check> {
  for_prefixes(wishes, max_depth) + for_stage(wishes, :exact, max_depth)
}

fn for_stage(wishes: [Wish], stage: Stage, depth: Depth) -> List<Check> {
  List.filled_by(wishes.size, i => Check {
    wish_number: i + 1,
    stage,
    probe: Probe(wishes[i], depth),
  })
}

// Keeps the seeds that pass all of the checks.
pub fn run(checks: [Check], edit seeds: List<Seed>) {
  for check in checks {
    if seeds.is_empty() { return }
    check.run(edit seeds)
  }
}

fn Check.run(self, edit seeds: List<Seed>) {
  match @stage {
    :layout => @probe.keep_possible(edit seeds)
    :exact => @probe.keep_matching(edit seeds)
  }
}

// Times each check on the sample, and puts them in the best order.
pub fn measure(edit checks: List<Check>, sample: [Seed]) {
  for edit check in checks {
    var seeds = copy sample
    began = Clock.monotonic()
    check.run(edit seeds)
    time = Clock.monotonic() - began
    check.trial = Trial { tried: sample.size, rejected: sample.size - seeds.size, time }
  }

  order(edit checks)
}

// For independent checks, the least work comes of sorting by the time spent on each rejection.
// Those that rejected nothing go last, with the cheapest first.
fn order(edit checks: List<Check>) {
  checks.sort_by(check => {
    Trial { rejected, time, .. } = check.trial
    micros = F64(time.micros()) + 1.0  // The clock may not have ticked.
    (rejected == 0, micros / F64(max(rejected, 1)))
  })
}

// Leaves out each layout check that comes after its wish's exact one, and so has nothing to reject.
pub fn worth_running(checks: [Check]) -> List<Check> {
  var kept = List<Check>(), settled = Set<Int>()
  for check in checks {
    if check.stage is :exact { settled.add(check.wish_number) }
    if check.stage is :exact or not settled.has(check.wish_number) { kept.push(check) }
  }

  kept
}
