// The order in which each check tries a wish's clauses. It changes the speed, and never the seeds.
//
// A search first puts every wish's clauses in `strictest_first` order. Some checks keep that. The
// others sort again by a measure of their own, which wins, so strictness only breaks its ties.
//
//   Check                          Order            Why
//   a census                       strictest first  Its clauses all cost about the same.
//   finding anchors to walk from   strictest first  So do these.
//   a spacing, for sieve or probe  `room_for_each`  It sees sites, and no terrain or `no` clause.
//   a probe's tests of terrain     `reach_for_each` Its spacing has already found enough sites.
//   walks, at first                `walk_cost`      A long walk costs far more than a short one.
//   walks, later on                by timing        Only an audition can tell what each rejects.
//
// A wish about the start is instead split into parts, with a check or more for each clause. Those
// are ordered by timing along with all of the other straight checks (`Plan.measure`). Listings,
// refusals and resume commands use none of this, and keep the order that the user wrote.
import ./answer { have_same_matches }
import ./survey
import ./wish { Clause, Count, Steps, Thing, Wish, is_met }
import ./world { World }

const sample_size = 16

// Returns wishes that mean the same. Each begins with the clauses that fewest landmarks meet in a
// sample of worlds, leaving walks aside.
pub fn strictest_first(wishes: [Wish]) -> List<Wish> {
  claim result.size == wishes.size
  claim every i in 0..wishes.size {
    every generated: World { is_met(result[i], generated) == is_met(wishes[i], generated) }
  }

  claim have_same_matches(result, wishes)

  sample = List.filled_by(sample_size, seed => survey.generate(seed))
  wishes.map(wished => reordered(wished, sample))
}

fn reordered(wished: Wish, sample: [World]) -> Wish {
  claim every generated: World { is_met(result, generated) == is_met(wished, generated) }

  if wished.clauses.size < 2 { return wished }

  var counted = wished.clauses.map(clause => (anchor_count(wished.subject, clause, sample), clause))
  counted.sort_by(pair => pair.0)
  Wish { subject: wished.subject, clauses: counted.map(pair => pair.1) }
}

// Returns how many of the sample's landmarks the clause leaves as anchors.
fn anchor_count(subject: Thing, clause: Clause, sample: [World]) -> Int {
  alone = Wish { subject, clauses: [clause] }
  sample.sum(generated => generated.landmarks.count(anchor => alone.is_hopeful(generated, anchor)))
}

// The clause with the least area for each landmark that it wants is the likeliest to lack sites. A
// sieve tests only the first few.
pub fn room_for_each(within: Steps, wanted: Count) -> Int {
  (within + 1) * (within + 1) * 256 / (wanted * wanted)
}

// Terrain is likelier to fail a clause that takes more landmarks to settle, and a close clause has
// fewer to look at.
pub fn reach_for_each(within: Steps, enough: Count) -> Int { within / enough }

// Until they've been timed, short walks go first, among wishes as within each.
pub fn walk_cost(clause: Clause) -> Int { clause.within }
