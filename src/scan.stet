// Searches a range by checking every seed in it.
import parallel
import ./candidates
import ./exact
import ./layout { Layout }
import ./marks { Marks, tag_count }
import ./plan { Bench, Check }
import ./rows { for_each_bit }
import ./terrain { Position, Seed }

// Returns the matches in rising order.
pub fn matches(checks: [Check], from: Position, before: Position) -> List<Seed> {
  var bench = Bench {}, marks = Marks(), seeds = List<Seed>(), next = from
  while next < before {
    // The seeds of a stretch have the same high bits, and the rest are their tags.
    high_bits = next.round_down(tag_count)
    end = min(high_bits + tag_count, before)
    while next < end {
      bench.run(checks, (edit found, _, start) => { next = found.fill_with_run(next, end, start) })
      marks.add(bench.found.value)
    }

    marks.take_words((first_tag, bits) => {
      for_each_bit(bits, bit => seeds.push(high_bits + first_tag + bit))
    })
  }

  seeds
}

// A piece has at least this many seeds, to be worth a bench of its own.
const smallest_piece = 1 << 12
const pieces_each = 32

pub fn matches_on_all_cores(
  checks: [Check],
  from: Position,
  before: Position,
  core_count: Int,
) -> List<Seed> {
  size = max((before - from).ceil_div(pieces_each * core_count), smallest_piece)
  if before - from <= size { return matches(checks, from, before) }

  pieces = parallel.filled_by((before - from).ceil_div(size), piece => {
    first = from + piece * size
    matches(checks, first, min(first + size, before))
  })

  pieces.flatten()
}

// Times the checks on some seeds near this one, and puts them in the best order.
pub fn measure(edit checks: List<Check>, near: Seed, sample_size: candidates.Count) {
  first = near.round_down(tag_count)
  var bench = Bench {}
  bench.measure(edit checks, (edit found, _) => {
    _ = found.fill_with_run(first, first + sample_size, none)
  })
}

// Returns the share of a sample of seeds in which the layout has an anchor.
pub fn share_allowed(wished: Layout, edit bench: Bench) -> F64 {
  sample_size = 2048
  _ = bench.found.value.fill_with_run(0, sample_size, none)
  exact.find_anchors(wished, edit bench.found.value)
  F64(bench.found.value.size) / F64(sample_size)
}
