import ./wording

test "short walks go first until they've been timed" {
  texts = [
    "a ruin with 2 lairs within 200 on foot and no tower within 9 on foot",
    "a ruin with a lair within 30 on foot",
  ]
  walks = WalkPlan(texts.map(text => wording.parse(text)))
  expect walks.checks.map(check => check.walks.map(clause => clause.within)) == [[30], [9, 200]]
}
