// Orders a wish's clauses for the checks that go straight. There one clause costs about as much as
// another, so the quickest order begins with those that fewest landmarks meet.
import ./survey
import ./wish { Clause, Thing, Wish, is_met }
import ./world { World }

const sample_size = 16

// Returns wishes that mean the same, each with its strictest clause first.
pub fn strictest_first(wishes: [Wish]) -> List<Wish> {
  claim result.size == wishes.size
  claim every i in 0..wishes.size {
    every generated: World { is_met(result[i], generated) == is_met(wishes[i], generated) }
  }

  sample = List.filled_by(sample_size, seed => survey.generate(seed))
  wishes.map(wished => reordered(wished, sample))
}

fn reordered(wished: Wish, sample: [World]) -> Wish {
  claim every generated: World { is_met(result, generated) == is_met(wished, generated) }

  if wished.clauses.size < 2 { return wished }

  var counted = wished.clauses.map(clause => (anchor_count(wished.subject, clause, sample), clause))
  counted.sort_by(pair => pair.0)
  Wish { subject: wished.subject, clauses: counted.map(pair => pair.1) }
}

// Returns how many of the sample's landmarks the clause leaves as anchors.
fn anchor_count(subject: Thing, clause: Clause, sample: [World]) -> Int {
  alone = Wish { subject, clauses: [clause] }
  sample.sum(generated => generated.landmarks.count(anchor => alone.is_hopeful(generated, anchor)))
}
