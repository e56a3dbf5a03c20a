import sim
import ./helpers { any_seed, plain_search, tight_wish }
import ./wording

fn names(checks: [Check]) -> Text {
  checks.map(check => "{check.stage.name} {check.wish_number}").join(", ")
}

fn two_wishes() -> List<Check> {
  for_seeds([wording.parse("a ruin with a lair within 60"), wording.parse("the start on peaks")])
}

test "the check that spends least on each rejection goes first" {
  var checks = two_wishes()
  expect names(checks) == "layout 1, exact 1, exact 2"

  checks[0].trial = Trial { tried: 100, rejected: 10, time: 50us }
  checks[1].trial = Trial { tried: 100, rejected: 90, time: 900us }
  checks[2].trial = Trial { tried: 100, rejected: 50, time: 100us }
  order(edit checks)
  expect names(worth_running(checks)) == "exact 2, layout 1, exact 1"

  checks[1].trial = Trial { tried: 100, rejected: 0, time: 1us }
  order(edit checks)
  expect names(checks) == "exact 2, exact 1, layout 1"
  expect names(worth_running(checks)) == "exact 2, exact 1"
}

test "measuring counts what each check rejects" {
  var checks = two_wishes()
  measure(edit checks, List.filled_by(200, i => Seed(i)))
  expect checks[0].wish_number == 2 and checks[0].trial.tried == 200
  expect checks[0].trial.rejected
    == 200 - plain_search([wording.parse("the start on peaks")], 0, 200).size
}

test "however the checks were timed, the same seeds pass" (_run: u64) {
  seed = max(any_seed(), 40)
  wishes = List.filled_by(1 + Sim.below(3), _ => tight_wish(seed))
  var checks = for_seeds(wishes)
  for edit check in checks {
    check.trial = Trial { tried: 3, rejected: Sim.below(4), time: Sim.below(1000) * 1us }
  }

  order(edit checks)
  var seeds = List.filled_by(41, i => Seed(seed - 40 + i))
  run(worth_running(checks), edit seeds)
  expect seeds == plain_search(wishes, seed - 40, seed + 1)
}
