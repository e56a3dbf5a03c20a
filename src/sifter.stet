// Finds the matching seeds in a range, a batch at a time. For now it generates every world.
import ./terrain { Position, Seed }
import ./wish { Wish }
import ./world

const batch_size = 256

// All of the matches before `end`, from where the batch began, in rising order.
pub data Batch { seeds: List<Seed>, end: Position }

pub type Sifter { wishes: List<Wish> }

pub fn Sifter.new(wishes: [Wish]) -> Sifter { Sifter { wishes } }

// Searches the first part of from..before.
pub fn Sifter.sift(edit self, from: Position, before: Position) -> Batch {
  var batch = Batch { seeds: [], end: min(from + batch_size, before) }
  for seed in from..batch.end {
    if wish.meets_all(world.generate(seed), @wishes) { batch.seeds.push(seed) }
  }

  batch
}
