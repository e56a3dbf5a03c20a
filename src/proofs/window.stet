part of window

spec fn is_in_run(bits: u64, distance: Int) -> Bool {
  bits >> 32 == distance % lap_size and has_bit(bits, distance / lap_size % run_size)
}

spec fn is_in_runs(runs: [List<u64>], distance: Int) -> Bool {
  run = distance / lap_size / run_size
  distance >= 0 and run < runs.size and any bits in runs[run] { is_in_run(bits, distance) }
}

spec fn is_in_lap(hits: [u64], lap: Int, offset: Int) -> Bool {
  any bits in hits { bits >> 32 == offset and has_bit(bits, lap) }
}

spec fn are_rising(hits: [u64]) -> Bool {
  every j in 0..hits.size {
    every i in 0..j { hits[i] >> 32 < hits[j] >> 32 }
  }
}

// A run is sorted once handing it out has begun.
spec fn is_in_order(window: Window, runs: [List<u64>], lap: Size, next: Size) -> Bool {
  runs.size == window.lap_count().ceil_div(run_size)
    and lap <= window.lap_count()
    and (next == 0 or lap < window.lap_count() and next < runs[lap / run_size].size)
    and (lap == window.lap_count()
      or lap % run_size == 0 and next == 0
      or are_rising(runs[lap / run_size]))
}

// How far into the window the handing out has come.
spec fn reached(runs: [List<u64>], lap: Size, next: Size) -> Int {
  has_hit = next > 0 and lap / run_size < runs.size and next < runs[lap / run_size].size
  lap * lap_size + if has_hit { Int(runs[lap / run_size][next] >> 32) } else { 0 }
}

// The offsets of those of the first hits that have this lap.
spec fn picked(hits: [u64], count: Int, lap: Int) -> List<u32> {
  require count <= hits.size
  claim result.size <= max(count, 0)

  if count <= 0 { return [] }
  picked(hits, count - 1, lap)
    + if has_bit(hits[count - 1], lap) { [u32(hits[count - 1] >> 32)] } else { [] }
}

proof fn picked_are_in_lap(hits: [u64], count: Int, lap: Int) {
  require 0 <= count <= hits.size
  claim every offset: Int {
    (any each in picked(hits, count, lap) { each == offset })
      == is_in_lap(hits[..count], lap, offset)
  }

  if count > 0 { picked_are_in_lap(hits, count - 1, lap) }
}

proof fn row_is_picked(hits: [u64], at: Size, lap: Int, row: [u32; 16], chosen: u16, count: Int) {
  require 0 <= count <= 16, at + 16 <= hits.size
  require every i in 0..16 {
    row[i] == hits[at + i] >> 32 and has_bit(chosen, i) == has_bit(hits[at + i], lap)
  }

  claim picked(hits, at + count, lap)
    == picked(hits, at, lap) + filters.selected(row, chosen, count)

  if count > 0 { row_is_picked(hits, at, lap, row, chosen, count - 1) }
}
