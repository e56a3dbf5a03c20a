// Finds a quick order for some tests that a case has to pass all of, by timing them on a sample.
//
// Every test is tried on every case, since one that only saw what the others let through might
// never be timed at all.
import ./plan { Trial }
import ./terrain { Seed }

pub type Audition {
  outcomes: List<List<Outcome>>,  // For each test, and then each case.
  cases: Size = 0,
}

data Outcome { has_passed: Bool, time: Duration }

pub fn Audition.new(test_count: Size) -> Audition {
  Audition { outcomes: List.filled(test_count, List<Outcome>()) }
}

// Times each test on one more case, and returns whether that passed them all.
pub fn Audition.add_case<T>(edit self, tests: [T], passes: fn(T) -> Bool) -> ignorable Bool {
  require tests.size == @outcomes.size

  var passes_all = true
  for number, test in tests {
    began = Clock.monotonic()
    has_passed = passes(test)
    @outcomes[number].push(Outcome { has_passed, time: Clock.monotonic() - began })
    passes_all = passes_all and has_passed
  }

  @cases += 1
  passes_all
}

// Each place goes to the test that spends least on rejecting what the earlier ones let through, so
// two that reject the same cases don't both come early. That may leave few cases or none, so the
// others still count, though all together for no more than one.
pub fn Audition.best_order<T: Copy + Equal>(self, tests: [T]) -> List<T> {
  require tests.size == @outcomes.size
  claim every test: T { result.has(test) == tests.has(test) }

  var best = List<T>(), left = List.filled_by(tests.size, number => number)
  var weights = List.filled(@cases, @cases), is_sorted = false
  while not left.is_empty() {
    invariant every number in 0..tests.size { left.has(number) or best.has(tests[number]) }

    if not is_sorted { left.sort_by(number => @trial(number, weights).rank()) }
    next = left.remove(0)
    best.push(tests[next])

    is_sorted = true
    for case, outcome in @outcomes[next] {
      if not outcome.has_passed and weights[case] > 1 { (weights[case], is_sorted) = (1, false) }
    }
  }

  best
}

// Returns what a test did, with each case counted as often as its weight.
fn Audition.trial(self, number: Size, weights: [Size]) -> Trial {
  var trial = Trial {}
  for case, outcome in @outcomes[number] {
    trial.tried += weights[case]
    trial.time += outcome.time * weights[case]
    if not outcome.has_passed { trial.rejected += weights[case] }
  }

  trial
}

// Tries the first seed, and then more of them until the time is up.
pub fn try_for(time: Duration, seeds: [Seed], attempt: fn(Seed)) {
  began = Clock.monotonic()
  for seed in seeds {
    attempt(seed)
    if Clock.monotonic() - began >= time { return }
  }
}
