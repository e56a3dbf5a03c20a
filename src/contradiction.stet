// Finds plain contradictions in wishes, which a search might otherwise spend days on.
import ./wish { Clause, Thing, Wish }
import ./wording
import ./world { Kind }

// Two parts that can't both hold, in the order that they were given.
pub data Contradiction { first: Quote, second: Quote }
pub data Quote { wish_number: Int, words: Text }

pub fn Contradiction.describe(self) -> Text {
  subject = if @first.wish_number == @second.wish_number {
    "wish {@first.wish_number} contradicts itself"
  } else {
    "wishes {@first.wish_number} and {@second.wish_number} contradict each other"
  }

  "{subject}: \"{@first.words}\" and \"{@second.words}\""
}

pub fn find(wishes: [Wish]) -> Contradiction? {
  // There's only one start, so the clauses of all of its wishes have to hold together.
  var about_start = List<Part>()
  for index, wished in wishes {
    parts = wished.clauses.map(clause => Part { wish_number: index + 1, clause })
    if wished.subject.kind is :start {
      about_start.append(parts)
    } else if clashing_clauses(parts, wished.subject.kind) is some(found) {
      return found
    }
  }

  clashing_clauses(about_start, :start) else clashing_grounds(wishes)
}

fn clashing_grounds(wishes: [Wish]) -> Contradiction? {
  first = try wishes.find_where(wished => places_start(wished.subject))
  second = try wishes.find_where(wished => {
    places_start(wished.subject) and wished.subject.ground != wishes[first].subject.ground
  })

  Contradiction {
    first: Quote { wish_number: first + 1, words: wording.write_one(wishes[first].subject) },
    second: Quote { wish_number: second + 1, words: wording.write_one(wishes[second].subject) },
  }
}

fn places_start(subject: Thing) -> Bool { subject.kind is :start and subject.ground is not none }

type Part { wish_number: Int, clause: Clause }

fn Part.quote(self, subject: Kind) -> Quote {
  Quote { wish_number: @wish_number, words: wording.write_clause(@clause, subject) }
}

// The parts are all about one landmark, which is of this kind.
fn clashing_clauses(parts: [Part], subject: Kind) -> Contradiction? {
  bans = widest_bans(parts)
  for at, part in parts {
    for _, ban in bans {
      if forbids(parts[ban].clause, part.clause) {
        return Contradiction {
          first: parts[min(at, ban)].quote(subject),
          second: parts[max(at, ban)].quote(subject),
        }
      }
    }
  }

  none
}

// Returns where each thing's widest `no` clause is. It forbids all that the others do, and a
// command may have too many clauses to compare every pair.
fn widest_bans(parts: [Part]) -> Map<Thing, Size> {
  var bans = Map<Thing, Size>()
  for at, part in parts {
    if part.clause.amount is not :no { continue }
    edit widest = bans.get_or_insert(part.clause.thing, at)
    if part.clause.within > parts[widest].clause.within { widest = at }
  }

  bans
}

fn forbids(ban: Clause, wanted: Clause) -> Bool {
  ban.amount is :no
    and wanted.amount is :at_least(_)
    and ban.thing.kind == wanted.thing.kind
    and (ban.thing.ground is none or ban.thing.ground == wanted.thing.ground)
    and ban.within >= wanted.within
}
