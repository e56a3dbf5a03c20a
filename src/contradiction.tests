fn complaint(texts: [Str]) -> Text? {
  (try find(texts.map(text => wording.parse(text) catch _ {
    panic("it's well worded")
  }))).describe()
}

test "a wish can't want what it forbids, in either order" {
  expect complaint(["a ruin with a lair within 5 and no lair within 10"])
    == `wish 1 contradicts itself: "a lair within 5" and "no lair within 10"`
  expect complaint(["a spring", "a ruin with NO ruins within 0, 2 ruins on hill within 0"])
    == `wish 2 contradicts itself: "no other ruin within 0" and "2 other ruins on hills within 0"`
}

test "a no clause only forbids what's within its distance, of its kind and on its ground" {
  clauses = each(
    "a lair within 11 and no lair within 10",
    "a lair within 5 and no tower within 10",
    "a lair within 5 and no lair on peaks within 10",
    "a lair on hills within 5 and no lair on peaks within 10",
    "a lair within 5 and 2 lairs within 10",
    "no lair within 5 and no lair within 10",
  )

  expect complaint(["a ruin with {clauses}"]) is none
}

test "a narrower no clause doesn't hide a wider one" {
  bans = each("no lair within 1, no lair within 9", "no lair within 9, no lair within 1")
  expect complaint(["a ruin with a lair within 5, {bans}, no lair on hills within 20"])
    == `wish 1 contradicts itself: "a lair within 5" and "no lair within 9"`
}

test "two wishes may be met by different landmarks" {
  expect complaint(["a ruin with a lair within 5", "a ruin with no lair within 10"]) is none
  expect complaint(["a ruin on hills", "a ruin on meadow"]) is none
}
