import tasks

// A test that takes this long, and rejects the cases from `first` up to `end`.
data Sample { ms: Int, first: Int, end: Int }

fn ordered(tests: [Sample], case_count: Int) -> List<Sample> {
  var audition = Audition(tests.size)
  for case in 0..case_count {
    passes_all = audition.add_case(tests, sample => {
      _ = tasks.sleep(sample.ms * 1ms)
      not (sample.first <= case < sample.end)
    })

    expect passes_all == not tests.any(sample => sample.first <= case < sample.end)
  }

  audition.best_order(tests)
}

// Checks that three tests come out in this order, whichever they're given in.
fn expect_best(best: [Sample; 3]) {
  var given = best
  given.swap(0, each(0..3))
  given.swap(1, each(1..3))
  expect ordered(given, 100) == best
}

test "the test that spends least on each rejection goes first" {
  expect_best([
    Sample { ms: 2, first: 0, end: 30 },
    Sample { ms: 1, first: 90, end: 100 },
    Sample { ms: 50, first: 0, end: 95 },
  ])
}

test "a test that rejects just what an earlier one does goes later" {
  expect_best([
    Sample { ms: 1, first: 0, end: 50 },
    Sample { ms: 9, first: 50, end: 90 },
    Sample { ms: 2, first: 0, end: 50 },
  ])
}

test "the tests that no case gets to are ordered by all of the cases" {
  expect_best([
    Sample { ms: 1, first: 0, end: 100 },
    Sample { ms: 3, first: 0, end: 90 },
    Sample { ms: 2, first: 0, end: 10 },
  ])
}

test "a quick test doesn't go last for passing the one case that's left" {
  expect_best([
    Sample { ms: 1, first: 0, end: 99 },
    Sample { ms: 2, first: 0, end: 90 },
    Sample { ms: 200, first: 0, end: 100 },
  ])
}

test "with no cases, the order stays" (tests: List<Sample>) { expect ordered(tests, 0) == tests }
