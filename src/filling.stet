// Makes candidates, of consecutive seeds or of the members of some families.
//
// The start's footing is tested as they're made, since that costs less than storing a seed and
// reading it back would.
import cpu/filters
import cpu/simd512
import ./candidates { Candidates, Count, capacity }
import ./fine { Families }
import ./grounds { Footing }
import ./keys { Keys }
import ./rows { Lanes, Row, first_lanes, lanes, lanes_where, look_up, row_of }
import ./terrain { Seed }
import ./window { Window, lap_size }

// How many rows of seeds are added at a time, at most. That's also how many laps a tag tells apart,
// as a member is tagged with its family's number times this, plus its lap.
pub const most_rows = 64

// Seeds side by side, which go up by `step` from row to row, as their tags do by `tag_step`.
data Stream { keys: Keys, step: u64, tags: Row, tag_step: u16 }

// Adds the keys and tags of some lanes of the next rows, and returns where they end.
inline fn Stream.pour(
  edit self,
  row_count: Int,
  among: Lanes,
  start: Footing,
  edit found: Candidates,
  at: Count,
) -> Count {
  var size = at
  for _ in 0..row_count {
    // The next keys are begun first, so that they're ready when these are done with.
    (lows, highs) = (@keys.lows, @keys.highs)
    @keys = @keys.after(@step)
    chosen = among & start.lanes_on(lows, highs)
    _ = filters.append_selected_u16(lows, chosen, edit found.key_lows, size)
    _ = filters.append_selected_u16(highs, chosen, edit found.key_highs, size)
    size = filters.append_selected_u16(@tags, chosen, edit found.tags, size)
    for lane in 0..lanes { @tags[lane] +%= @tag_step }
  }

  size
}

// A stretch is the seeds that share all but their lowest 16 bits.
pub const stretch_size = 1 << 16

// Starts again with consecutive seeds, until they reach `before` or the end of a stretch, or
// there's no more room. Returns where it stopped.
pub simd fn with_run(edit found: Candidates, from: Seed, before: Int, start: Footing) -> Int {
  simd512.enable()
  end = min(before, from.round_down(stretch_size) + stretch_size)
  var offsets = [u32(0); lanes]
  for lane in 0..lanes { offsets[lane] = u32(lane) }
  tags = row_of(lane => u16.wrap(from) +% u16(lane))
  var stream = Stream { keys: Keys(u64(from), offsets), step: lanes, tags, tag_step: lanes }
  var next = Int(from), size: Count = 0
  while next < end and size <= capacity - lanes * most_rows {
    row_count = ((end - next) / lanes).clamp(1, most_rows)
    size = stream.pour(row_count, first_lanes(end - next), start, edit found, size)
    next += row_count * lanes
  }

  for at in 0..size by lanes {
    for lane in 0..lanes { found.seed_lows[at + lane] = found.tags[at + lane] }
    for lane in 0..lanes { found.seed_middles[at + lane] = u16.wrap(from >> 16) }
  }

  found.size = size
  min(next, end)
}

// Starts again with the members of the families from `first` on, in up to 64 laps from `first_lap`,
// for as long as there's room. Returns the next family.
pub simd fn with_families(
  edit found: Candidates,
  families: Families,
  first: Size,
  searched: Window,
  first_lap: Int,
  start: Footing,
) -> Size {
  require first % lanes == 0

  simd512.enable()
  lap_count = min(searched.lap_count() - first_lap, most_rows)
  whole_laps = min(searched.size() / lap_size - first_lap, lap_count)
  var next = first, size: Count = 0
  while next < families.size and size <= capacity - lanes * lap_count {
    lows = row_of(lane => families.lows[next + lane])
    middles = row_of(lane => families.middles[next + lane])
    var offsets = [u32(0); lanes]
    for lane in 0..lanes {
      offsets[lane] = window.offset_from(searched.from, lows[lane], middles[lane])
    }

    present = first_lanes(families.size - next)
    in_last_lap = present & lanes_where(lane => offsets[lane] < u32.wrap(searched.size()))
    tags = row_of(lane => (u16(next) +% u16(lane)) *% most_rows)
    keys = Keys(u64(searched.from + first_lap * lap_size), offsets)
    var stream = Stream { keys, step: lap_size, tags, tag_step: 1 }
    begin = size
    size = stream.pour(whole_laps, present, start, edit found, size)
    size = stream.pour(lap_count - whole_laps, in_last_lap, start, edit found, size)
    for at in begin..size by lanes {
      numbers = row_of(lane => found.tags[at + lane] / most_rows)
      for lane in 0..lanes { found.seed_lows[at + lane] = look_up(lows, numbers[lane]) }
      for lane in 0..lanes {
        found.seed_middles[at + lane] = look_up(middles, numbers[lane])
      }
    }

    next += lanes
  }

  found.size = size
  min(next, families.size)
}

// Gives each candidate its family's anchors.
pub simd fn copy_anchors(edit found: Candidates, by_family: [u16]) {
  simd512.enable()
  for at in 0..found.size by lanes {
    // Until checks have thinned them out, a row's candidates are from two rows of families at most.
    first = (found.tags[at] / most_rows) & ~u16(lanes - 1)
    numbers = row_of(lane => found.tags[at + lane] / most_rows -% first)
    if lanes_where(lane => numbers[lane] >= 2 * lanes) == 0 {
      nearby = by_family[first..][..2 * lanes]
      (earlier, later) = (row_of(lane => nearby[lane]), row_of(lane => nearby[lanes + lane]))
      for lane in 0..lanes {
        number = numbers[lane]
        found.anchors[at + lane] = if number < lanes {
          look_up(earlier, number)
        } else {
          look_up(later, number)
        }
      }
    } else {
      for i in at..min(at + lanes, found.size) {
        found.anchors[i] = by_family[found.tags[i] / most_rows]
      }
    }
  }
}
