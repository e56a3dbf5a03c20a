import sim
import ./terrain { Terrain }

fn complaint(texts: [Str]) -> Text? {
  (try find(texts.map(text => wording.parse(text) catch _ {
    panic("it's well worded")
  }))).describe()
}

test "a wish can't want what it forbids, in either order" {
  expect complaint(["a ruin with a lair within 5 and no lair within 10"])
    == `wish 1 contradicts itself: "a lair within 5" and "no lair within 10"`
  expect complaint(["a spring", "a ruin with NO ruins within 0, 2 ruins on hill within 0"])
    == `wish 2 contradicts itself: "no other ruin within 0" and "2 other ruins on hills within 0"`
}

test "a no clause only forbids what's within its distance, of its kind and on its ground" {
  clauses = each(
    "a lair within 11 and no lair within 10",
    "a lair within 5 and no tower within 10",
    "a lair within 5 and no lair on peaks within 10",
    "a lair on hills within 5 and no lair on peaks within 10",
    "a lair within 5 and 2 lairs within 10",
    "no lair within 5 and no lair within 10",
  )

  expect complaint(["a ruin with {clauses}"]) is none
}

test "a narrower no clause doesn't hide a wider one" {
  bans = each("no lair within 1, no lair within 9", "no lair within 9, no lair within 1")
  expect complaint(["a ruin with a lair within 5, {bans}, no lair on hills within 20"])
    == `wish 1 contradicts itself: "a lair within 5" and "no lair within 9"`
}

test "a no clause only contradicts one that bars all of the grounds that it does" {
  (wanted, banned, is_refused) = each(
    ("on foot", "", true),
    ("", "on foot", false),
    ("on foot", "on foot avoiding sea", true),
    ("on foot avoiding hills or peaks", "on foot avoiding peaks", true),
    ("on foot avoiding peaks", "on foot avoiding hills or peaks", false),
    ("on foot avoiding peaks", "on foot avoiding hills", false),
  )

  (lair, no_lair) = ("a lair within 5 {wanted}", "no lair within 10 {banned}")
  expect (complaint(["a ruin with {lair} and {no_lair}"]) is not none) == is_refused
  expect (complaint(["start with {no_lair}", "start with {lair}"]) is not none) == is_refused
}

test "a wider no clause on foot doesn't hide a narrower one that bars less" {
  expect complaint(["a ruin with no lair within 99 on foot, no lair within 9, a lair within 5"])
    == `wish 1 contradicts itself: "no lair within 9" and "a lair within 5"`
}

test "two wishes may be met by different landmarks" {
  expect complaint(["a ruin with a lair within 5", "a ruin with no lair within 10"]) is none
  expect complaint(["a ruin on hills", "a ruin on meadow"]) is none
}

test "there's only one start" {
  expect complaint(["start with no lair within 9", "a ruin", "start with 2 lairs within 9"])
    == `wishes 1 and 3 contradict each other: "no lair within 9" and "2 lairs within 9"`
  expect complaint(["the start", "start with a lair within 5 and no lair within 9"])
    == `wish 2 contradicts itself: "a lair within 5" and "no lair within 9"`
  expect complaint(["start", "start on sea", "a ruin on hills", "start on sea", "start on peaks"])
    == `wishes 2 and 5 contradict each other: "the start on sea" and "the start on peaks"`
}

test "other wishes that no world meets aren't refused" {
  expect complaint(["a ruin with the start within 5", "the start with no ruin within 10"]) is none
  expect complaint(["the start on sea", "a ruin with the start on meadow within 9"]) is none
  expect complaint(["a village on sea"]) is none
  expect complaint(["the start on sea with a ruin within 9 on foot"]) is none
  expect complaint(["a ruin with a lair on peaks within 9 on foot avoiding peaks"]) is none
}

// Makes up wishes from so few words that their parts often clash, or nearly do.
fn crowded_wishes() -> List<Wish> {
  List.filled_by(1 + Sim.below(4), _ => Wish {
    subject: crowded_thing(),
    clauses: List.filled_by(Sim.below(4), _ => Clause {
      amount: if Sim.below(2) == 0 { :no } else { :at_least(1 + Sim.below(2)) },
      thing: crowded_thing(),
      within: Sim.below(3),
      on_foot: if Sim.below(2) == 0 { none } else { Barriers([Terrain.all[Sim.below(3)]]) },
    }),
  })
}

fn crowded_thing() -> Thing {
  ground: Terrain? = if Sim.below(2) == 0 { none } else { Terrain.all[Sim.below(2)] }
  Thing { kind: Kind.all[Sim.below(2)], ground }
}

fn barred_by(clause: Clause) -> List<Terrain> {
  Terrain.all.filter(ground => clause.on_foot is some(barriers) and barriers.has(ground))
}

// Compares every pair of parts, and lists all of those that README.md calls a contradiction.
fn plain_contradictions(wishes: [Wish]) -> List<Contradiction> {
  var pairs = List<Contradiction>()
  for i, one in wishes {
    for j in i..wishes.size {
      other = wishes[j]
      if i != j and (one.subject.kind, other.subject.kind) != (:start, :start) { continue }

      var clashes = List<(Text, Text)>()
      if (one.subject.ground, other.subject.ground) is (some(a), some(b)) and a != b {
        clashes.push(("the start on {a.name}", "the start on {b.name}"))
      }

      for at, a in one.clauses {
        for b in other.clauses[if i == j { at } else { 0 }..] {
          (ban, wanted) = if a.amount is :no { (a, b) } else { (b, a) }
          is_covered = [wanted.thing, Thing { kind: wanted.thing.kind }].has(ban.thing)
            and barred_by(ban).all(ground => barred_by(wanted).has(ground))
          if (a.amount is :no) != (b.amount is :no) and is_covered and wanted.within <= ban.within {
            kind = one.subject.kind
            clashes.push((wording.write_clause(a, kind), wording.write_clause(b, kind)))
          }
        }
      }

      for (first, second) in clashes {
        pairs.push(Contradiction {
          first: Quote { wish_number: i + 1, words: first },
          second: Quote { wish_number: j + 1, words: second },
        })
      }
    }
  }

  pairs
}

test "it names a pair of parts that clash, if there is one" (_run: u64) {
  wishes = crowded_wishes()
  pairs = plain_contradictions(wishes)
  expect if find(wishes) is some(found) { pairs.has(found) } else { pairs.is_empty() }
}
