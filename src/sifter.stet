// Finds the matching seeds in a range, a batch at a time. Between batches it deepens its sieve, as
// far as that pays. How deep the sieve is changes only the speed, and never the seeds.
import ./checks { Check }
import ./sequence { max_depth }
import ./sieve { Sieve }
import ./terrain { Position, Seed }
import ./wish { Wish }

// Batches start small, so that an easy wish is answered at once, and stay small enough that a
// request to stop is soon noticed.
const first_batch = 256
const largest_batch = 1 << 21

// Extending can double the survivors, so this keeps the sieve within 64 MB.
const most_to_extend = 1 << 23

// The checks are timed on this many candidates, and again each time that the work done has doubled.
const sample_size = 4096

// All of the matches before `end`, from where the batch began, in rising order.
pub data Batch { seeds: List<Seed>, end: Position }

pub type Sifter {
  wishes: List<Wish>,
  checks: List<Check>,
  pub readonly plan: List<Check> = [],  // The checks that are run, in order.
  measure_at: Int = 0,
  pub readonly sieve: Sieve = Sieve {},
  pub readonly checked: Int = 0,  // How many candidates the sieve has let through.
}

pub fn Sifter.new(wishes: [Wish]) -> Sifter { Sifter { wishes, checks: checks.for_seeds(wishes) } }

// Searches the first part of from..before. That part is empty if the time went on the sieve.
pub fn Sifter.sift(edit self, from: Position, before: Position) -> Batch {
  if @should_extend(before - from) {
    @extend()
    return Batch { seeds: [], end: from }
  }

  (first, last) = (@sieve.rank(from), @sieve.rank(before))
  end = min(first + @checked.clamp(first_batch, largest_batch), last)
  if @checked >= @measure_at and first < end {
    checks.measure(edit @checks, @sample(first, end))
    @plan = checks.worth_running(@checks)
    @measure_at = 2 * @checked
  }

  pieces = @sieve.filtered(first, end, (edit seeds) => checks.run(@plan, edit seeds))
  @checked += end - first
  Batch {
    seeds: pieces.flat_map(piece => piece),
    end: if end == last { before } else { @sieve.candidate(end) },
  }
}

// Extending costs about as much as checking each longer prefix once. So it's only done if each
// will come up again, and once the search has done that much work without being stopped.
fn Sifter.should_extend(self, seeds_left: Int) -> Bool {
  @sieve.depth < max_depth
    and 4 << @sieve.depth <= seeds_left
    and 0 < @sieve.prefixes.size <= @checked.clamp(first_batch, most_to_extend)
    and @checks.any(check => check.stage is :layout)
}

fn Sifter.extend(edit self) {
  var tests = checks.for_prefixes(@wishes, @sieve.depth + 1)
  checks.measure(edit tests, @sample(0, 2 * @sieve.prefixes.size))
  @sieve.extend((edit prefixes) => checks.run(tests, edit prefixes))
  @measure_at = @checked  // Different candidates get through now.
}

fn Sifter.sample(self, first: Int, end: Int) -> List<Seed> {
  @sieve.candidates(first, min(first + sample_size, end))
}
