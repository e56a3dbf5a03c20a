// Finds plain contradictions in wishes, which a search might otherwise spend days on.
part proofs/contradiction

import ./terrain { Seed, Terrain }
import ./walk { Barriers }
import ./wish { Clause, Thing, Wish, is_met }
import ./wording
import ./world { Kind }

// Two parts that can't both hold, in the order that they were given.
pub data Contradiction { first: Quote, second: Quote }
pub data Quote { wish_number: Int, words: Text }

pub fn Contradiction.describe(self) -> Text {
  subject = if @first.wish_number == @second.wish_number {
    "wish {@first.wish_number} contradicts itself"
  } else {
    "wishes {@first.wish_number} and {@second.wish_number} contradict each other"
  }

  "{subject}: \"{@first.words}\" and \"{@second.words}\""
}

pub fn find(wishes: [Wish]) -> Contradiction? {
  claim (result is not none) == are_contradictory(wishes)

  // There's only one start, so the clauses of all of its wishes have to hold together.
  var about_start = List<Part>()
  for index, wished in wishes {
    invariant every earlier in wishes[..index] {
      if earlier.subject.kind is :start {
        every clause in earlier.clauses {
          any part in about_start { part.clause == clause }
        }
      } else {
        not forbids_some(earlier, earlier)
      }
    }

    invariant every part in about_start {
      1 <= part.wish_number <= index
        and wishes[part.wish_number - 1].subject.kind is :start
        and wishes[part.wish_number - 1].clauses.has(part.clause)
    }

    parts = wished.clauses.map(clause => Part { wish_number: index + 1, clause })
    if wished.subject.kind is :start {
      about_start.append(parts)
    } else if clashing_clauses(parts, wished.subject.kind) is some(found) {
      return found
    }
  }

  clashing_clauses(about_start, :start) else clashing_grounds(wishes)
}

fn clashing_grounds(wishes: [Wish]) -> Contradiction? {
  claim (result is not none) == any one in wishes {
    any other in wishes {
      are_starts(one, other) and are_on_different_grounds(one, other)
    }
  }

  first = try wishes.find_where(wished => places_start(wished.subject))
  second = try wishes.find_where(wished => {
    places_start(wished.subject) and wished.subject.ground != wishes[first].subject.ground
  })

  Contradiction {
    first: Quote { wish_number: first + 1, words: wording.write_one(wishes[first].subject) },
    second: Quote { wish_number: second + 1, words: wording.write_one(wishes[second].subject) },
  }
}

fn places_start(subject: Thing) -> Bool { subject.kind is :start and subject.ground is not none }

type Part { wish_number: Int, clause: Clause }

fn Part.quote(self, subject: Kind) -> Quote {
  Quote { wish_number: @wish_number, words: wording.write_clause(@clause, subject) }
}

// The parts are all about one landmark, which is of this kind.
fn clashing_clauses(parts: [Part], subject: Kind) -> Contradiction? {
  claim (result is not none) == any ban in parts {
    any wanted in parts { rules_out(ban.clause, wanted.clause) }
  }

  bans = widest_bans(parts)
  for at, part in parts {
    for _, ban in bans {
      if forbids(parts[ban].clause, part.clause) {
        return Contradiction {
          first: parts[min(at, ban)].quote(subject),
          second: parts[max(at, ban)].quote(subject),
        }
      }
    }
  }

  none
}

// What a clause counts, and how it measures the way there.
data Topic { thing: Thing, on_foot: Barriers? }

fn topic_of(clause: Clause) -> Topic { Topic { thing: clause.thing, on_foot: clause.on_foot } }

// Returns where each topic's widest `no` clause is. It forbids all that the others do, and a
// command may have too many clauses to compare every pair.
fn widest_bans(parts: [Part]) -> Map<Topic, Size> {
  claim are_widest(result, parts)

  var bans = Map<Topic, Size>()
  for at, part in parts {
    invariant are_widest(bans, parts[..at])

    if part.clause.amount is not :no { continue }
    edit widest = bans.get_or_insert(topic_of(part.clause), at)
    if part.clause.within > parts[widest].clause.within { widest = at }
  }

  bans
}

fn forbids(ban: Clause, wanted: Clause) -> Bool {
  ban.amount is :no
    and wanted.amount is :at_least(_)
    and ban.thing.kind == wanted.thing.kind
    and (ban.thing.ground is none or ban.thing.ground == wanted.thing.ground)
    and ban.within >= wanted.within
    and (ban.on_foot is not some(theirs) or wanted.on_foot is some(ours) and ours.has_all(theirs))
}

// The three contradictions, in README.md's words. This shares no helper with the code above.
pub spec fn are_contradictory(wishes: [Wish]) -> Bool {
  (any one in wishes { forbids_some(one, one) }) or any one in wishes {
    any other in wishes {
      are_starts(one, other) and (forbids_some(one, other) or are_on_different_grounds(one, other))
    }
  }
}

spec fn are_starts(one: Wish, other: Wish) -> Bool {
  one.subject.kind is :start and other.subject.kind is :start
}

spec fn are_on_different_grounds(one: Wish, other: Wish) -> Bool {
  one.subject.ground is some(a) and other.subject.ground is some(b) and a != b
}

spec fn forbids_some(one: Wish, other: Wish) -> Bool {
  any ban in one.clauses {
    any wanted in other.clauses { rules_out(ban, wanted) }
  }
}

spec fn rules_out(ban: Clause, wanted: Clause) -> Bool {
  ban.amount == :no
    and wanted.amount != :no
    and wanted.within <= ban.within
    and (ban.thing == wanted.thing or ban.thing == Thing { kind: wanted.thing.kind })
    and every ground: Terrain {
      if bars(ban, ground) { bars(wanted, ground) }
    }
}

spec fn bars(clause: Clause, ground: Terrain) -> Bool {
  clause.on_foot is some(barriers) and barriers.has(ground)
}

pub proof fn no_world_meets_a_contradiction(wishes: [Wish], seed: Seed) {
  require are_contradictory(wishes)
  claim any wished in wishes { not is_met(wished, world.generate(seed)) }

  only_one_start(seed, world.site_count)
  bans_count_what_is_wanted(seed)
}
