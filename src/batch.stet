// A search works in batches, and can only stop between two of them. They start small, so that an
// easy wish is answered at once. They stay small enough that a request to stop is soon noticed, and
// that their matches take little memory.
import ./terrain { Position, Seed }

pub const longest_batch = 50ms
const most_matches = 1 << 16

// All of the matches before `end`, from where the batch began, in rising order.
pub data Batch { seeds: List<Seed>, end: Position }

// How much to do in the next batch: seeds to scan or to walk, or laps of twins to check.
pub type BatchSize { pub readonly next: Size, least: Size }

pub fn BatchSize.new(least: Size) -> BatchSize { BatchSize { next: least, least } }

// Halves a batch that was too large, and doubles one that had room for that. `done` may be less
// than was planned, if no more work was waiting, and being quick is then no reason to shrink. Only
// a scan gives its `matches`, since the other batches keep a part of what's already in memory.
pub fn BatchSize.adjust(edit self, done: Size, time: Duration, matches: Size = 0) {
  if time > longest_batch or matches > most_matches {
    @next = max(done / 2, @least)
  } else if 2 * time <= longest_batch and 2 * matches <= most_matches {
    @next = max(@next, 2 * done)
  }
}

// Starts small again, for when the earlier batches no longer say what the next will take.
pub fn BatchSize.restart(edit self) { @next = @least }
