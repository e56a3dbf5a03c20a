// Makes candidates, of consecutive seeds or of the members of some families.
//
// The start's footing is tested as they're made, since that costs less than storing a seed and
// reading it back would.
part proofs/filling

import cpu/simd512
import ./candidates { Candidates, Count, Entry, capacity, room }
import ./fine { Families }
import ./grounds { Footing }
import ./keys { Keys }
import ./meaning { origin_of }
import ./rows { Lane, Lanes, Row, append_chosen, first_lanes, lanes, lanes_where, look_up, row_of }
import ./sites
import ./terrain { Key, Seed, seed_count }
import ./window { Window, lap_size }

// How many rows of seeds are added at a time, at most. That's also how many laps a tag tells apart,
// as a member is tagged with its family's number times this, plus its lap.
pub const most_rows = 64

// Seeds side by side, which go up by `step` from row to row, as their tags do by `tag_step`.
data Stream { keys: Keys, step: u64, tags: Row, tag_step: u16 }

// Adds the keys and tags of some lanes of the next rows, and returns where they end.
inline fn Stream.pour(
  edit self,
  row_count: Int,
  among: Lanes,
  start: Footing,
  edit found: Candidates,
  at: Count,
  grid: ProofOnly<Grid>,
) -> Count {
  proved require 0 <= row_count <= most_rows, @is_at(grid, 0), grid.has_seeds(row_count, among)
  claim @is_at(grid, row_count)
  claim at <= result and every i in 0..at { found.entry(i) == (old found).entry(i) }
  claim grid.is_poured(row_count, among, start, found, at, result)

  var size = at
  for row in 0..row_count {
    spec (before, begin, stream) = (found, size, self)

    // The next keys are begun first, so that they're ready when these are done with.
    (lows, highs) = (@keys.lows, @keys.highs)
    @keys = @keys.after(@step)
    chosen = among & start.lanes_on(lows, highs)
    _ = append_chosen(lows, chosen, edit found.key_lows, size)
    _ = append_chosen(highs, chosen, edit found.key_highs, size)
    size = append_chosen(@tags, chosen, edit found.tags, size)
    proof row_is_poured(grid, row, among, start, stream, chosen, before, found, at, begin)
    for lane in 0..lanes { @tags[lane] +%= @tag_step }
    proof row_follows(grid, row, stream, self)
  }

  size
}

// A stretch is the seeds that share all but their lowest 16 bits.
pub const stretch_size = 1 << 16

// Starts again with consecutive seeds, until they reach `before` or the end of a stretch, or
// there's no more room. Returns where it stopped.
pub simd fn with_run(edit found: Candidates, from: Seed, before: Int, start: Footing) -> Int {
  claim from < result <= before or before <= from and result == before
  claim result <= seed_count
  claim every i in 0..found.size {
    is_from_run(found.entry(i), from, result) and start.allows(found.entry(i).origin.key)
  }

  claim every seed in from..result {
    if start.allows(origin_of(seed).key) {
      found.has(Entry { origin: origin_of(seed), tag: u16.wrap(seed) })
    }
  }

  simd512.enable()
  end = min(before, from.round_down(stretch_size) + stretch_size)
  var offsets = [u32(0); lanes]
  for lane in 0..lanes { offsets[lane] = u32(lane) }
  tags = row_of(lane => u16.wrap(from) +% u16(lane))
  var stream = Stream { keys: Keys(u64(from), offsets), step: lanes, tags, tag_step: lanes }
  var next = Int(from), size: Count = 0
  while next < end and size <= capacity - lanes * most_rows {
    invariant stream.is_at(run_from(next), 0)

    // The candidates so far are the seeds before `next` that have the footing.
    invariant has_run(found, size, from, min(next, end), start)

    spec (earlier, begin) = (found, size)
    (row_count, among) = (((end - next) / lanes).clamp(1, most_rows), first_lanes(end - next))
    size = stream.pour(row_count, among, start, edit found, size, proof_only(run_from(next)))
    proof run_goes_on(earlier, found, begin, size, from, next, end, row_count, among, start)
    next += row_count * lanes
  }

  spec poured = found
  add_run_bits(edit found, size, u16.wrap(from >> 16))
  found.size = size
  proof run_is_whole(poured, found, from, min(next, end), start)
  min(next, end)
}

// The candidate is one of these seeds, which are in the same stretch, and is tagged with its low
// bits.
pub spec fn is_from_run(entry: Entry, from: Seed, before: Int) -> Bool {
  seed = from - from % stretch_size + entry.tag
  from <= seed < before and entry.origin == origin_of(seed)
}

inline fn add_run_bits(edit found: Candidates, size: Count, middle: u16) {
  claim every i in 0..size {
    found.seed_lows[i] == found.tags[i] and found.seed_middles[i] == middle
  }

  var at: Size = 0
  while at < size {
    for lane in 0..lanes { found.seed_lows[at + lane] = found.tags[at + lane] }
    for lane in 0..lanes { found.seed_middles[at + lane] = middle }
    at += lanes
  }
}

// Some families' members, in up to 64 laps of a window.
pub spec data Laps { families: Families, searched: Window, first_lap: Int }

pub spec fn Laps.seed_of(self, tag: u16) -> Int {
  number = tag / most_rows
  offset = window.offset_from(@searched.from, @families.lows[number], @families.middles[number])
  @searched.from + (@first_lap + tag % most_rows) * lap_size + offset
}

// The seed that has this tag, if it's in the window.
pub spec fn Laps.member(self, tag: u16) -> Seed? {
  seed = @seed_of(tag)
  if tag / most_rows < @families.size and @searched.from <= seed < @searched.before {
    Seed(seed)
  } else {
    none
  }
}

pub spec fn Laps.has(self, entry: Entry) -> Bool {
  @member(entry.tag) is some(seed) and entry.origin == origin_of(seed)
}

// Starts again with the members of the families from `first` on, in up to 64 laps from `first_lap`,
// for as long as there's room. Returns the next family.
pub simd fn with_families(
  edit found: Candidates,
  families: Families,
  first: Size,
  searched: Window,
  first_lap: Int,
  start: Footing,
) -> Size {
  require first % lanes == 0, first <= families.size, 0 <= first_lap < searched.lap_count()
  spec laps = Laps { families, searched, first_lap }
  claim first <= result <= families.size and (result % lanes == 0 or result == families.size)
  claim every i in 0..found.size {
    laps.has(found.entry(i)) and start.allows(found.entry(i).origin.key)
  }

  claim every entry: Entry {
    if first <= entry.tag / most_rows < result
        and laps.has(entry)
        and start.allows(entry.origin.key) {
      found.has(entry)
    }
  }

  simd512.enable()
  lap_count = min(searched.lap_count() - first_lap, most_rows)
  whole_laps = min(searched.size() / lap_size - first_lap, lap_count)
  var next = first, size: Count = 0
  while next < families.size and size <= capacity - lanes * lap_count {
    invariant has_members(found, 0, size, laps, first, next, start)

    size = add_members(
      edit found,
      size,
      families,
      next,
      searched,
      first_lap,
      whole_laps,
      lap_count,
      start,
    )
    next += lanes
  }

  found.size = size
  min(next, families.size)
}

// Adds the members of a row of families, and returns where they end.
inline fn add_members(
  edit found: Candidates,
  begin: Count,
  families: Families,
  next: Size,
  searched: Window,
  first_lap: Int,
  whole_laps: Int,
  lap_count: Int,
  start: Footing,
) -> Count {
  spec laps = Laps { families, searched, first_lap }
  proved require laps.are_cut(next, whole_laps, lap_count)
  claim begin <= result and every i in 0..begin { found.entry(i) == (old found).entry(i) }
  claim has_members(found, begin, result, laps, next, next + lanes, start)

  lows = row_of(lane => families.lows[next + lane])
  middles = row_of(lane => families.middles[next + lane])
  var offsets = [u32(0); lanes]
  for lane in 0..lanes {
    offsets[lane] = window.offset_from(searched.from, lows[lane], middles[lane])
  }

  present = first_lanes(families.size - next)
  in_last_lap = present & lanes_where(lane => offsets[lane] < u32.wrap(searched.size()))
  tags = row_of(lane => (u16(next) +% u16(lane)) *% most_rows)
  keys = Keys(u64(searched.from + first_lap * lap_size), offsets)
  var stream = Stream { keys, step: lap_size, tags, tag_step: 1 }
  prove every lane in 0..lanes { offsets[lane] == laps.offset(next + lane) }
  prove every lane in 0..lanes {
    has_bit(in_last_lap, lane)
      == (next + lane < families.size and laps.offset(next + lane) < searched.size() % lap_size)
  }

  spec (whole, last) = (laps.grid(next, 0), laps.grid(next, whole_laps))
  middle = stream.pour(whole_laps, present, start, edit found, begin, proof_only(whole))
  spec halfway = found
  proof laps_move_on(stream, laps, next, whole_laps)
  end = stream.pour(
    lap_count - whole_laps,
    in_last_lap,
    start,
    edit found,
    middle,
    proof_only(last),
  )
  proof members_are_poured(
    halfway, found, begin, middle, end, laps, next, whole_laps, lap_count, present, in_last_lap,
    start,
  )
  spec poured = found
  add_family_bits(edit found, begin, end, lows, middles)
  proof members_are_whole(poured, found, begin, end, laps, next, start)
  end
}

inline fn add_family_bits(
  edit found: Candidates,
  begin: Count,
  end: Count,
  lows: Row,
  middles: Row,
) {
  claim every i in 0..begin { found.entry(i) == (old found).entry(i) }
  claim every i in begin..end { has_family_bits(found, i, lows, middles) }

  var at: Size = begin
  while at < end {
    numbers = row_of(lane => found.tags[at + lane] / most_rows)
    for lane in 0..lanes { found.seed_lows[at + lane] = look_up(lows, numbers[lane]) }
    for lane in 0..lanes {
      found.seed_middles[at + lane] = look_up(middles, numbers[lane])
    }

    at += lanes
  }
}

// Gives each candidate its family's anchors.
pub simd fn copy_anchors(edit found: Candidates, by_family: [u16]) {
  require by_family.size == fine.most_families + lanes
  claim every i in 0..found.size { found.anchors[i] == by_family[found.tags[i] / most_rows] }
  claim found.size == (old found).size
    and every i in 0..room { found.entry(i) == (old found).entry(i) }

  simd512.enable()
  var at: Size = 0
  while at < found.size {
    // Until checks have thinned them out, a row's candidates are from two rows of families at most.
    first = (found.tags[at] / most_rows) & ~u16(lanes - 1)
    numbers = row_of(lane => found.tags[at + lane] / most_rows -% first)
    if lanes_where(lane => numbers[lane] >= 2 * lanes) == 0 {
      nearby = by_family[first..][..2 * lanes]
      (earlier, later) = (row_of(lane => nearby[lane]), row_of(lane => nearby[lanes + lane]))
      for lane in 0..lanes {
        number = numbers[lane]
        found.anchors[at + lane] = if number < lanes {
          look_up(earlier, number)
        } else {
          look_up(later, number)
        }
      }
    } else {
      for i in at..min(at + lanes, found.size) {
        found.anchors[i] = by_family[found.tags[i] / most_rows]
      }
    }

    at += lanes
  }
}
