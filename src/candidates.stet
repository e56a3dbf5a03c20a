// Seeds that haven't been rejected yet, with a column for each thing that's known about them.
//
// A check reads 32 at a time, and packs those that pass together again. So the next check's lanes
// are full, however few get that far.
import cpu/filters
import cpu/simd512
import ./grounds { Footing, Grounds }
import ./rows { Lanes, Row, first_lanes, lanes, lanes_where, row_of }
import ./sites { Placer, Site }
import ./wish { Steps }
import ./world

pub const capacity = 8192

// A whole row is always read or written, and sometimes the next too, so there's room for two more.
const room = capacity + 2 * lanes
type Column = [u16; room]
pub type Count = Int where 0 <= it <= capacity

pub data Candidates {
  size: Count = 0,
  key_lows: Column = [0; room],
  key_highs: Column = [0; room],
  seed_lows: Column = [0; room],     // A seed's bits 0 to 15,
  seed_middles: Column = [0; room],  // and 16 to 31. They place its sites.
  tags: Column = [0; room],          // A family's member is known again by this.
  anchors: Column = [0; room],       // The regions that a wish has yet to be tried in.
}

// One row of each column, apart from the anchors.
pub data Block { key_lows: Row, key_highs: Row, seed_lows: Row, seed_middles: Row, tags: Row }

pub inline fn row_at(column: Column, at: Int) -> Row { row_of(lane => column[at + lane]) }

pub inline fn Candidates.block_at(self, at: Int) -> Block {
  Block {
    key_lows: row_at(@key_lows, at),
    key_highs: row_at(@key_highs, at),
    seed_lows: row_at(@seed_lows, at),
    seed_middles: row_at(@seed_middles, at),
    tags: row_at(@tags, at),
  }
}

// Writes some of a block's lanes from `at` on, and returns where they end.
pub inline fn Candidates.put(edit self, at: Count, block: Block, chosen: Lanes) -> Count {
  _ = filters.append_selected_u16(block.key_lows, chosen, edit @key_lows, at)
  _ = filters.append_selected_u16(block.key_highs, chosen, edit @key_highs, at)
  _ = filters.append_selected_u16(block.seed_lows, chosen, edit @seed_lows, at)
  _ = filters.append_selected_u16(block.seed_middles, chosen, edit @seed_middles, at)
  filters.append_selected_u16(block.tags, chosen, edit @tags, at)
}

pub inline fn Candidates.put_anchored(
  edit self,
  at: Count,
  block: Block,
  anchors: Row,
  chosen: Lanes,
) -> Count {
  _ = filters.append_selected_u16(anchors, chosen, edit @anchors, at)
  @put(at, block, chosen)
}

// Keeps the seeds whose start has this footing.
pub simd fn Candidates.keep_starting_on(edit self, start: Footing) {
  simd512.enable()
  var kept: Count = 0
  size = @size
  for at in 0..size by lanes {
    block = @block_at(at)
    kept =
      @put(kept, block, start.lanes_on(block.key_lows, block.key_highs) & first_lanes(size - at))
  }

  @size = kept
}

// Keeps the seeds in which the site is further than this from the start, or isn't on the grounds.
pub simd fn Candidates.keep_clear_of(edit self, site: Site, within: Steps, grounds: Grounds) {
  simd512.enable()
  (placer, start, size) = (Placer(site), sites.packed(world.start_tile), @size)

  // Each step of finding a tile waits for the last, so that's done a row ahead.
  var kept: Count = 0, next_tiles = @tiles_at(0, placer)
  for at in 0..size by lanes {
    (block, tiles) = (@block_at(at), next_tiles)
    next_tiles = @tiles_at(at + lanes, placer)
    near = lanes_where(lane => sites.is_near(start, tiles[lane], u16(within)))
    stands = grounds.lanes_on(block.key_lows, block.key_highs, tiles)
    kept = @put(kept, block, ~(near & stands) & first_lanes(size - at))
  }

  @size = kept
}

inline fn Candidates.tiles_at(self, at: Int, placer: Placer) -> Row {
  row_of(lane => placer.tile(@seed_lows[at + lane], @seed_middles[at + lane]))
}

// Moves all of another's candidates to the end of these.
pub fn Candidates.take_all(edit self, edit other: Candidates) {
  (first, size) = (@size, other.size)
  @size += size
  @key_lows[first..][..size].copy_from(other.key_lows[..size])
  @key_highs[first..][..size].copy_from(other.key_highs[..size])
  @seed_lows[first..][..size].copy_from(other.seed_lows[..size])
  @seed_middles[first..][..size].copy_from(other.seed_middles[..size])
  @tags[first..][..size].copy_from(other.tags[..size])
  other.size = 0
}
