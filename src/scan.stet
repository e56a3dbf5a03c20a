// Searches a range by checking every seed in it.
import sorted/numbers
import ./candidates { Candidates }
import ./crew { Crew }
import ./exact
import ./filling { stretch_size }
import ./grounds { any_footing }
import ./layout { Layout }
import ./plan { Bench, Check }
import ./terrain { Position, Seed }
import ./window { lap_size }

// Once the checks have left no more than this share of the seeds, too few are left to fill their
// lanes. So those are set aside, and go through the rest of the checks together.
const share_to_set_aside = 0.01

// What one core needs to scan with.
pub data Scanner { bench: Bench = Bench {}, aside: Box<Candidates> = Box.of(Candidates {}) }

// Returns the matches in rising order.
pub fn Scanner.matches(edit self, checks: [Check], from: Position, before: Position) -> List<Seed> {
  require before - from <= lap_size

  early_count = plan.count_to_leave(checks, share_to_set_aside)
  @aside.value.size = 0
  var seeds = List<Seed>(), next = from
  while next < before {
    @bench.run(checks[..early_count], (edit found, _, start) => {
      next = filling.with_run(edit found, next, before, start)
    })

    if @aside.value.size + @bench.found.value.size > candidates.capacity {
      swap(edit @aside, edit @bench.found)
      finish(edit @bench, checks[early_count..], from, edit seeds)
    } else {
      @aside.value.take_all(edit @bench.found.value)
    }
  }

  swap(edit @aside, edit @bench.found)
  finish(edit @bench, checks[early_count..], from, edit seeds)
  seeds
}

// Runs the last checks, and adds the seeds that pass, in order. They're all in the lap from `from`.
fn finish(edit bench: Bench, checks: [Check], from: Position, edit seeds: List<Seed>) {
  bench.apply_all(checks)
  found = bench.found.value
  var offsets = List.filled_by(
    found.size,
    i => window.offset_from(from, found.seed_lows[i], found.seed_middles[i]),
  )
  numbers.sort_u32s(edit offsets)
  for offset in offsets { seeds.push(from + offset) }
}

const smallest_piece = 1 << 12
const pieces_each = 64

pub fn matches_on_all_cores(
  edit scanners: Crew<Scanner>,
  checks: [Check],
  from: Position,
  before: Position,
) -> List<Seed> {
  size = (before - from).ceil_div(pieces_each * scanners.size).clamp(smallest_piece, lap_size)
  pieces = scanners.map(
    (before - from).ceil_div(size),
    () => Scanner {},
    (edit scanner, piece) => {
      first = from + piece * size
      scanner.matches(checks, first, min(first + size, before))
    },
  )

  pieces.flatten()
}

// Times the checks on some seeds near this one, and puts them in the best order.
pub fn measure(edit checks: List<Check>, near: Seed, sample_size: candidates.Count) {
  first = near.round_down(stretch_size)
  var bench = Bench {}
  bench.measure(edit checks, (edit found, _) => {
    _ = filling.with_run(edit found, first, first + sample_size, any_footing)
  })
}

// Returns the share of a sample of seeds in which the layout has an anchor.
pub fn share_allowed(wished: Layout, edit bench: Bench) -> F64 {
  sample_size = 2048
  _ = filling.with_run(edit bench.found.value, 0, sample_size, any_footing)
  exact.find_anchors(wished, edit bench.found.value)
  F64(bench.found.value.size) / F64(sample_size)
}
