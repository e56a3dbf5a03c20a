part of window

spec fn is_in_run(bits: u64, distance: Int) -> Bool {
  bits >> 32 == distance % lap_size and has_bit(bits, distance / lap_size % run_size)
}

spec fn is_in_runs(runs: [List<u64>], distance: Int) -> Bool {
  run = distance / lap_size / run_size
  distance >= 0 and run < runs.size and any bits in runs[run] { is_in_run(bits, distance) }
}

spec fn is_in_lap(hits: [u64], lap: Int, offset: Int) -> Bool {
  any bits in hits { bits >> 32 == offset and has_bit(bits, lap) }
}

spec fn are_rising(hits: [u64]) -> Bool {
  every j in 0..hits.size {
    every i in 0..j { hits[i] >> 32 < hits[j] >> 32 }
  }
}

// A run is sorted once handing it out has begun.
spec fn is_in_order(window: Window, runs: [List<u64>], lap: Size, next: Size) -> Bool {
  runs.size == window.lap_count().ceil_div(run_size)
    and lap <= window.lap_count()
    and (next == 0 or lap < window.lap_count() and next < runs[lap / run_size].size)
    and (lap == window.lap_count()
      or lap % run_size == 0 and next == 0
      or are_rising(runs[lap / run_size]))
}

// How far into the window the handing out has come.
spec fn reached(runs: [List<u64>], lap: Size, next: Size) -> Int {
  has_hit = next > 0 and lap / run_size < runs.size and next < runs[lap / run_size].size
  lap * lap_size + if has_hit { Int(runs[lap / run_size][next] >> 32) } else { 0 }
}

proof fn hit_is_added(before: [List<u64>], after: [List<u64>], hit: Hit) {
  require after.size == before.size,
    hit.run < after.size,
    after[hit.run] == before[hit.run] + [hit.bits]
  require every run in 0..after.size { run == hit.run or after[run] == before[run] }
  claim every distance: Int {
    is_in_runs(after, distance) == (is_in_runs(before, distance) or hit.has(distance))
  } by {
    cases distance / lap_size / run_size == hit.run
  }
}

proof fn order_is_no_matter(before: [List<u64>], after: [List<u64>], sorted: Int) {
  require after.size == before.size,
    0 <= sorted < after.size,
    is_permutation(after[sorted], before[sorted])
  require every run in 0..after.size { run == sorted or after[run] == before[run] }
  claim every distance: Int { is_in_runs(after, distance) == is_in_runs(before, distance) } by {
    cases distance / lap_size / run_size == sorted
  }
}

// The hits from `next` up to `end` have just the seeds that the position passes.
proof fn hits_are_passed(runs: [List<u64>], lap: Size, next: Size, end: Size, from: Position) {
  require lap / run_size < runs.size

  spec hits = runs[lap / run_size]
  spec after = if end == hits.size { (lap + 1) * lap_size } else { reached(runs, lap, end) }

  require are_rising(hits), next < end <= hits.size or next == 0 and end == 0 and hits.size == 0

  claim reached(runs, lap, next) <= after
  claim every seed: Seed {
    is_in_lap(hits[next..end], lap % run_size, seed - from - lap * lap_size)
      == (is_in_runs(runs, seed - from) and reached(runs, lap, next) <= seed - from < after)
  } by {
    spec offset = seed - from - lap * lap_size
    if 0 <= offset < lap_size {
      prove (seed - from) / lap_size == lap and (seed - from) % lap_size == offset
      prove is_in_runs(runs, seed - from) == is_in_lap(hits, lap % run_size, offset)
      prove every i in 0..hits.size {
        (next <= i < end) == (reached(runs, lap, next) <= lap * lap_size + (hits[i] >> 32) < after)
      }

      prove every i in next..end { hits[next..end][i - next] == hits[i] }
    }
  }
}

// The offsets of those of the first hits that have this lap.
spec fn picked(hits: [u64], count: Int, lap: Int) -> List<u32> {
  require count <= hits.size
  claim result.size <= max(count, 0)

  if count <= 0 { return [] }
  picked(hits, count - 1, lap)
    + if has_bit(hits[count - 1], lap) { [u32(hits[count - 1] >> 32)] } else { [] }
}

proof fn picked_are_in_lap(hits: [u64], count: Int, lap: Int) {
  require 0 <= count <= hits.size
  claim every offset: Int {
    (any each in picked(hits, count, lap) { each == offset })
      == is_in_lap(hits[..count], lap, offset)
  }

  if count > 0 { picked_are_in_lap(hits, count - 1, lap) }
}

proof fn row_is_picked(hits: [u64], at: Size, lap: Int, row: [u32; 16], chosen: u16, count: Int) {
  require 0 <= count <= 16, at + 16 <= hits.size
  require every i in 0..16 {
    row[i] == hits[at + i] >> 32 and has_bit(chosen, i) == has_bit(hits[at + i], lap)
  }

  claim picked(hits, at + count, lap)
    == picked(hits, at, lap) + filters.selected(row, chosen, count)

  if count > 0 { row_is_picked(hits, at, lap, row, chosen, count - 1) }
}
