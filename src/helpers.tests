// The slow and obvious search that the real one is compared with, and wishes to compare them on.
import sim
import ./terrain { Seed }
import ./wish { Clause, Thing, Wish, steps_between }
import ./world { Landmark }

pub fn plain_search(wishes: [Wish], from: Int, before: Int) -> List<Seed> {
  var seeds = List<Seed>()
  for seed in from..before {
    generated = world.generate(seed)
    if wishes.all(wished => wished.sighting(generated) is not none) { seeds.push(seed) }
  }

  seeds
}

// Makes up a wish that the seed only just meets: each clause's distance is the last that works.
// A random wish would seldom match anything, or be near the edge if it did.
pub fn tight_wish(seed: Seed) -> Wish {
  landmarks = world.generate(seed).landmarks
  anchor = if Sim.below(4) == 0 { landmarks[0] } else { sim.one_of(landmarks) }
  others = landmarks
    .filter(other => other != anchor)
    .sorted_by(other => steps_between(anchor.tile, other.tile))
  var wished = Wish { subject: thing_like(anchor) }
  for _ in 0..Sim.below(4) {
    other = others[Sim.below(1 + Sim.below(others.size))]  // This favors the nearest.
    (thing, within) = (thing_like(other), steps_between(anchor.tile, other.tile))
    distances = others
      .filter(each => each.kind == thing.kind and (thing.ground else each.ground) == each.ground)
      .map(each => steps_between(anchor.tile, each.tile))
    wished.clauses.push(
      if Sim.below(4) == 0 and distances[0] > 0 {
        Clause { amount: :no, thing, within: distances[0] - 1 }
      } else {
        Clause { amount: :at_least(distances.count(steps => steps <= within)), thing, within }
      }
    )
  }

  wished
}

fn thing_like(landmark: Landmark) -> Thing {
  Thing { kind: landmark.kind, ground: if Sim.below(3) == 0 { landmark.ground } else { none } }
}

// Generated numbers lean toward small ones, so this draws from all of the seeds.
pub fn any_seed() -> Seed { (Sim.below(1 << 24) << 24) | Sim.below(1 << 24) }
