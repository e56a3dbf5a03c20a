test "the spec's wish" {
  text = "a ruin with 2 other ruins within 8 and a spring on hills within 12"
  ruins = Clause { amount: :at_least(2), thing: Thing { kind: :ruin }, within: 8 }
  spring = Clause {
    amount: :at_least(1),
    thing: Thing { kind: :spring, ground: :hills },
    within: 12,
  }

  expect parse(text) == Wish { subject: Thing { kind: :ruin }, clauses: [ruins, spring] }
  expect write(parse(text)) == text
}

test "case, commas, plurals and spaces are free" {
  expect write(parse(" Start  with NO lairs within 40,1 towers within 0, and a ruin within 255"))
    == "the start with no lair within 40 and a tower within 0 and a ruin within 255"
}

test "a ground may be singular or plural" {
  expect write(parse("a tower on peak with 2 villages on meadows within 9"))
    == "a tower on peaks with 2 villages on meadow within 9"
}

test "every name in a wish means the same in either number and case" (wished: Wish) {
  names = Kind.all.map(kind => kind.name) + Terrain.all.map(ground => ground.name)
  var text = ""
  for word in write(wished).words() {
    other_number = if word.ends_with("s") { word.trim_suffix("s") } else { "{word}s" }
    is_name = names.has(word) or names.has(other_number)
    text.add("{if is_name { other_number } else { word }} ")
  }

  expect parse(text.upper_ascii()) == wished
}

test "what's written is read back, and needs no escapes in a shell" (wished: Wish) {
  text = write(wished)
  expect parse(text) == wished
  expect text.bytes.all(byte => byte is 'a'..='z' | '0'..='9' | ' ')
}

test "avoided grounds are written once each, in the legend's order and without sea" {
  expect write(
    parse("Start with 2 Ruins within 40 On Foot Avoiding hill or sea or forests or hills")
  ) == "the start with 2 ruins within 40 on foot avoiding forest or hills"
  expect write(parse("a ruin with no lair on hill within 9 on foot avoiding seas, a lair within 9"))
    == "a ruin with no lair on hills within 9 on foot and a lair within 9"
}

fn complaint(text: Str) -> Text {
  _ = parse(text) catch mistake { return mistake.describe() }
  "none"
}

test "a mistake is named" {
  kinds = "a landmark (start, ruin, spring, village, tower, lair)"
  expect complaint("") == "expected {kinds}, but the wish ends"
  expect complaint("a castle") == "expected {kinds}, but found \"castle\""
  expect complaint("a ruin on ice").ends_with("forest, hills, peaks), but found \"ice\"")
  expect complaint("a ruin near a lair") == "expected \"with\", but found \"near\""
  expect complaint("a ruin with a lair") == "expected \"within\", but the wish ends"
  expect complaint("a ruin with a lair within 3 or") == "expected \"and\", but found \"or\""
  expect complaint("a ruin with a lair within 3,").ends_with("but the wish ends")
}

test "avoiding needs on foot before it, and a ground after it" {
  clause = "a ruin with a lair within 3"
  expect complaint("{clause} avoiding hills") == "expected \"and\", but found \"avoiding\""
  expect complaint("{clause} on hills") == "expected \"and\", but found \"on\""
  for rest in ["", "hills or", "ice", "and a ruin within 3"] {
    expect complaint("{clause} on foot avoiding {rest}").starts_with("expected a kind of ground (")
  }

  expect parse("{clause} on foot avoiding hills, peaks") fails Mistake { .. }
}

test "a number outside the world's limits is refused" {
  for count in ["0", "17", "-1", "99999999999999999999"] {
    expect parse("a ruin with {count} lairs within 3") fails Mistake { .. }
  }

  for steps in ["256", "-1", "1.5"] {
    expect parse("a ruin with a lair within {steps}") fails Mistake { .. }
  }
}

test "no text makes the parser panic" (text: Text) { _ = complaint(text) }
