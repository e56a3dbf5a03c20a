// A search through a range of seeds, in small steps. It can be stopped after any of them.
import ./progress { Progress }
import ./sifter { Sifter }
import ./terrain { Position }
import ./wish { Wish }
import ./world { World }

pub type Search {
  pub readonly wishes: List<Wish>,
  before: Position,
  progress: Progress,
  pub readonly sifter: Sifter,
}

pub fn Search.new(wishes: [Wish], from: Position, before: Position) -> Search {
  require from <= before

  Search { wishes, before, progress: Progress(from), sifter: Sifter(wishes) }
}

// Every match before this seed has been returned, and no other has.
pub fn Search.position(self) -> Position { @progress.position() }

pub fn Search.is_finished(self) -> Bool { @position() == @before }

// Returns the next match's world, or none if this step was spent on sifting.
pub fn Search.step(edit self) -> World? {
  require not @is_finished()

  // A match is a normally generated world that meets every wish, and it's now behind the position.
  claim if result is some(found) {
    found == world.generate(found.seed) and (old self).position() == found.seed < @position()
  }

  claim if result is some(found) {
    every wished in @wishes { wish.is_met(wished, found) }
  }

  seed = @progress.next_match() else {
    batch = @sifter.sift(@progress.sifted_to, @before)

    // allow(slow-guard): checking a batch's order costs far less than reporting its matches.
    @progress.add_batch(batch.seeds, batch.end)
    return none
  }

  // The sifter's word is never taken for a match.
  found = world.generate(seed)
  if not wish.meets_all(found, @wishes) { panic("the sifter passed a seed that doesn't match") }
  found
}
