// How far a search has come. Seeds are sifted in batches and reported in runs of any size, so a
// search may stop in the middle of a batch. Its position is then all that's needed to resume it.
import ./terrain { Position, Seed }

pub type Progress {
  pub readonly sifted_to: Position,
  pub readonly matches: List<Seed>,  // The last batch's.
  pub readonly reported: Size,       // How many of those have been handed out.
}
  claim @reported <= @matches.size
  claim every seed in @matches { seed < @sifted_to }
  claim every i in 0..@matches.size {
    every j in 0..i { @matches[j] < @matches[i] }
  }

pub fn Progress.new(from: Position) -> Progress {
  claim result.position() == from

  Progress { sifted_to: from, matches: [], reported: 0 }
}

pub fn Progress.waiting(self) -> [Seed] { @matches[@reported..] }

// Returns the first seed that a resumed search has to look at.
pub fn Progress.position(self) -> Position {
  // Stopping never loses a match that was found but not reported, or a seed that wasn't sifted.
  claim every seed in @waiting() { result <= seed }
  claim result <= @sifted_to

  @waiting().first() else @sifted_to
}

// Records the matches from `sifted_to` up to `end`.
pub fn Progress.add_batch(edit self, take seeds: List<Seed>, end: Position) {
  require @waiting().is_empty(), @sifted_to <= end
  require every seed in seeds { @sifted_to <= seed < end }
  require every i in 1..seeds.size { seeds[i - 1] < seeds[i] }
  claim @waiting() == old seeds and @sifted_to == end
  claim @position() >= (old self).position()

  self = Progress { sifted_to: end, matches: seeds, reported: 0 }
}

// Returns the next matches to report, or none of them if another batch is needed.
pub fn Progress.next_matches(edit self, most: Size) -> List<Seed> {
  claim @sifted_to == old @sifted_to
  claim result.size == min(most, (old self).waiting().size)
  claim (old self).waiting() == result + @waiting()

  // A match that's handed out is behind the position, so resuming never repeats it.
  claim every seed in result { (old self).position() <= seed < @position() }

  seeds = copy @waiting().first_items(most)
  @reported += seeds.size
  seeds
}
