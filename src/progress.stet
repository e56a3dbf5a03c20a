// How far a search has come. Seeds are sifted in batches but reported one at a time, and a search
// may stop in the middle of a batch. Its position is then all that's needed to resume it.
import ./terrain { Position, Seed }

pub type Progress {
  pub readonly sifted_to: Position,
  pub readonly waiting: List<Seed>,  // The matches to report. The next one is last.
}
  claim every seed in @waiting { seed < @sifted_to }
  claim every i in 0..@waiting.size {
    every j in 0..i { @waiting[j] > @waiting[i] }
  }

pub fn Progress.new(from: Position) -> Progress {
  claim result.position() == from

  Progress { sifted_to: from, waiting: [] }
}

// Returns the first seed that a resumed search has to look at.
pub fn Progress.position(self) -> Position {
  // Stopping never loses a match that was found but not reported, or a seed that wasn't sifted.
  claim every seed in @waiting { result <= seed }
  claim result <= @sifted_to

  @waiting.last() else @sifted_to
}

// Records the matches from `sifted_to` up to `end`.
pub fn Progress.add_batch(edit self, seeds: [Seed], end: Position) {
  require @waiting.is_empty(), @sifted_to <= end
  require every seed in seeds { @sifted_to <= seed < end }
  require every i in 1..seeds.size { seeds[i - 1] < seeds[i] }
  claim @waiting == seeds.reversed() and @sifted_to == end
  claim @position() >= (old self).position()

  @waiting = seeds.reversed()
  @sifted_to = end
}

// Returns the next match to report, or none if another batch is needed.
pub fn Progress.next_match(edit self) -> Seed? {
  claim @sifted_to == old @sifted_to

  // A match that's handed out is behind the position, so resuming never repeats it.
  claim if result is some(seed) {
    (old self).position() == seed and seed < @position() and old @waiting == @waiting + [seed]
  } else {
    (old @waiting).is_empty() and @waiting.is_empty()
  }

  @waiting.pop()
}
