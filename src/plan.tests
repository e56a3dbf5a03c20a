import sim
import ./helpers { any_seed, just_met_wish, plain_search, plan_for }
import ./scan

fn names(checks: [Check]) -> Text {
  checks.map(check => "{check.wish_number} {check.name}").join("; ")
}

fn worded(texts: [Str]) -> Plan { plan_for(texts.map(text => wording.parse(text))) }

test "a wish about the start is checked in parts" {
  expect names(
    worded([
      "a ruin",
      "the start",
      "the start on hills with 2 ruins within 9 and no lair within 0",
    ]).checks
  ) == "1 exact; 3 on hills; 3 2 ruins within 9; 3 no lair within 0, in region 10"
}

test "the check that spends least on each rejection goes first" {
  var checks = worded(["a lair", "a ruin with a lair within 60", "the start on peaks"]).checks
  checks[0].trial = Trial { tried: 100, rejected: 10, time: 50us }
  checks[1].trial = Trial { tried: 100, rejected: 90, time: 900us }
  checks[2].trial = Trial { tried: 100, rejected: 50, time: 100us }
  order(edit checks)
  expect names(checks) == "3 exact; 1 exact; 2 exact"

  checks[1].trial = Trial { tried: 100, rejected: 0, time: 1us }
  order(edit checks)
  expect names(checks) == "3 exact; 2 exact; 1 exact"
}

test "measuring counts what each check rejects" {
  var measured = worded(["a ruin with a lair within 60", "the start on peaks"])
  scan.measure(edit measured, 0, 200)
  checks = measured.checks
  expect checks[0].wish_number == 2 and checks[0].trial.tried == 200
  expect checks[0].trial.rejected
    == 200 - plain_search([wording.parse("the start on peaks")], 0, 200).size
}

test "however the checks were timed, the same seeds pass" (_run: u64) {
  seed = max(any_seed(), 40)
  wishes = List.filled_by(1 + Sim.below(3), _ => just_met_wish(seed))
  var checks = plan_for(wishes).checks
  for edit check in checks {
    check.trial = Trial { tried: 3, rejected: Sim.below(4), time: Sim.below(1000) * 1us }
    if Sim.below(2) == 0 { check.change_test() }
  }

  order(edit checks)
  var scanner = scan.Scanner {}
  expect scanner.matches(Plan { wishes, checks }, seed - 40, seed + 1)
    == plain_search(wishes, seed - 40, seed + 1)
}

test "either exact test can be forced, and timings then leave it alone" {
  wishes = [wording.parse("a ruin with a lair within {each(9, 60)}")]
  exact_test = each(ExactTest.probe, :census)
  var forced = Plan.of(wishes, exact_test) else panic("it's possible")
  scan.measure(edit forced, 0, 64)
  expect (forced.checks[0].test is :census(_)) == (exact_test is :census)
  var scanner = scan.Scanner {}
  expect scanner.matches(forced, 0, 100) == plain_search(wishes, 0, 100)
}
