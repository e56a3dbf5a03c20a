// A set of layouts, whose memory grows with its size until it has a bit for each of the 2^32.
//
// A search meets the layouts of each lap in rising order. So neighbors share a page, which is in
// the cache for all of them. A hash table would be far slower and larger for a loose wish.
import ./rows { Lane, Row, lanes, lanes_where }

const page_count = 1 << 16
const page_size = 1 << 16

// More would be slow to look through. A page's bits take 8 KB, which is 32 bytes for each layout
// that these hold.
const most_rows = 8

pub type LayoutSet { pages: List<Page> } where pages.size == page_count

pub spec fn LayoutSet.has(self, layout: u32) -> Bool {
  opaque

  @pages[layout / page_size].has(u16.wrap(layout))
}

pub fn LayoutSet.new() -> LayoutSet {
  claim every layout: u32 { not result.has(layout) }

  LayoutSet { pages: List.filled(page_count, Page.few(Few {})) }
}

// Returns whether the layout is new.
pub inline fn LayoutSet.add(edit self, layout: u32) -> Bool {
  claim result == not (old self).has(layout)
  claim every other: u32 { @has(other) == ((old self).has(other) or other == layout) }

  @pages[layout / page_size].add(u16.wrap(layout))
}

// The low halves of the layouts that share a high half.
type Page = few(Few) | many(Box<Many>)

spec fn Page.has(self, low: u16) -> Bool {
  match self {
    :few(few) => few.has(low)
    :many(many) => many.value.has(low)
  }
}

inline fn Page.add(edit self, low: u16) -> Bool {
  claim result == not (old self).has(low)
  claim every other: u16 { @has(other) == ((old self).has(other) or other == low) }

  match edit self {
    :many(many) => many.value.add(low)
    :few(few) => {
      is_new = few.add(low)
      if few.rows.size > most_rows { self = :many(Many.of(few)) }
      is_new
    }
  }
}

type Few { rows: List<Row> = [], next_lane: Lane = 0 }
  // The last row's spare lanes repeat its first, so that whole rows can be compared at once.
  claim @next_lane == 0
    or @rows.size > 0 and every lane in @next_lane..lanes {
      @rows[@rows.size - 1][lane] == @rows[@rows.size - 1][0]
    }

spec fn Few.has(self, low: u16) -> Bool {
  any row in @rows { row.has(low) }
}

inline fn Few.add(edit self, low: u16) -> Bool {
  claim result == not (old self).has(low)
  claim every other: u16 { @has(other) == ((old self).has(other) or other == low) }

  // Stopping at the row that has it would be slower, since which one that is can't be predicted.
  if @rows.count(row => lanes_where(lane => row[lane] == low) != 0) > 0 { return false }

  if @next_lane == 0 { @rows.push([low; lanes]) } else { @rows[@rows.size - 1][@next_lane] = low }
  @next_lane = (@next_lane + 1) % lanes
  true
}

type Many { bits: [u8; page_size / 8] = [0; page_size / 8] }

spec fn Many.has(self, low: u16) -> Bool { has_bit(@bits[low / 8], low % 8) }

fn Many.of(few: Few) -> Box<Many> {
  claim every low: u16 { result.value.has(low) == few.has(low) }

  var many = Box.of(Many {})
  for row in few.rows {
    spec before = many.value
    for lane, low in row {
      invariant every other: u16 {
        many.value.has(other) == (before.has(other) or row[..lane].has(other))
      }

      _ = many.value.add(low)
    }
  }

  many
}

inline fn Many.add(edit self, low: u16) -> Bool {
  claim result == not (old self).has(low)
  claim every other: u16 { @has(other) == ((old self).has(other) or other == low) }

  (byte, bit) = (@bits[low / 8], u8(1) << (low % 8))
  @bits[low / 8] = byte | bit
  byte & bit == 0
}
