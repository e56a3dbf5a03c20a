// A search through a range of seeds, in small steps. It can be stopped after any of them.
import ./forecast { Demand }
import ./progress { Progress }
import ./sifter { Batch, Sifter }
import ./terrain { Position, Seed }
import ./wish { Wish }

pub type Search {
  pub readonly wishes: List<Wish>,
  before: Position,
  progress: Progress,
  pub readonly sifter: Sifter,
}

pub fn Search.new(wishes: [Wish], from: Position, before: Position) -> Search {
  require from <= before

  Search { wishes, before, progress: Progress(from), sifter: Sifter(wishes) }
}

// Every match before this seed has been returned, and no other has.
pub fn Search.position(self) -> Position { @progress.position() }

pub fn Search.is_finished(self) -> Bool { @position() == @before }

// Returns at most this many of the next matches, or none of them if this step was spent on sifting.
pub fn Search.step(edit self, most: Size, demand: Demand = Demand {}) -> List<Seed> {
  require not @is_finished()

  // A match that's returned is behind the position.
  claim every seed in result { (old self).position() <= seed < @position() }

  if not @progress.waiting().is_empty() { return @progress.next_matches(most) }

  Batch { seeds, end } = @sifter.sift(@progress.sifted_to, @before, demand)

  // allow(slow-guard): checking a batch's order costs far less than reporting its matches.
  @progress.add_batch(seeds, end)
  []
}
