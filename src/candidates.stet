// Seeds that haven't been rejected yet, with a column for each thing that's known about them.
//
// A check reads 32 at a time, and packs those that pass together again. So the next check's lanes
// are full, however few get that far.
import cpu/filters
import cpu/simd
import cpu/simd512
import ./fine { Families }
import ./grounds { Grounds }
import ./relief
import ./rows { Lanes, Row, first_lanes, lanes, lanes_where, row_of }
import ./sites { Placer, Site }
import ./terrain { Seed }
import ./window { Window, lap_size }
import ./wish { Steps }
import ./world

pub const capacity = 8192

// A whole row is always read or written, so there's room for one after the last candidate.
type Column = [u16; capacity + lanes]
pub type Count = Int where 0 <= it <= capacity

pub data Candidates {
  size: Count = 0,
  key_lows: Column = [0; capacity + lanes],
  key_highs: Column = [0; capacity + lanes],
  seed_lows: Column = [0; capacity + lanes],     // A seed's bits 0 to 15,
  seed_middles: Column = [0; capacity + lanes],  // and 16 to 31. They place its sites.
  tags: Column = [0; capacity + lanes],          // Whoever adds a seed knows it again by this.
  anchors: Column = [0; capacity + lanes],       // The regions that a wish has yet to be tried in.
}

// One row of each column, apart from the anchors.
pub data Block { key_lows: Row, key_highs: Row, seed_lows: Row, seed_middles: Row, tags: Row }

pub inline fn row_at(column: Column, at: Count) -> Row { row_of(lane => column[at + lane]) }

pub inline fn Candidates.block_at(self, at: Count) -> Block {
  Block {
    key_lows: row_at(@key_lows, at),
    key_highs: row_at(@key_highs, at),
    seed_lows: row_at(@seed_lows, at),
    seed_middles: row_at(@seed_middles, at),
    tags: row_at(@tags, at),
  }
}

// Writes some of a block's lanes from `at` on, and returns where they end.
pub inline fn Candidates.put(edit self, at: Count, block: Block, chosen: Lanes) -> Count {
  _ = filters.append_selected_u16(block.key_lows, chosen, edit @key_lows, at)
  _ = filters.append_selected_u16(block.key_highs, chosen, edit @key_highs, at)
  _ = filters.append_selected_u16(block.seed_lows, chosen, edit @seed_lows, at)
  _ = filters.append_selected_u16(block.seed_middles, chosen, edit @seed_middles, at)
  filters.append_selected_u16(block.tags, chosen, edit @tags, at)
}

pub inline fn Candidates.put_anchored(
  edit self,
  at: Count,
  block: Block,
  anchors: Row,
  chosen: Lanes,
) -> Count {
  _ = filters.append_selected_u16(anchors, chosen, edit @anchors, at)
  @put(at, block, chosen)
}

// Keeps the lanes that `passing` returns for each block.
pub inline fn Candidates.keep(edit self, passing: fn(Block) -> Lanes) {
  var kept: Count = 0
  size = @size
  for at in 0..size by lanes {
    block = @block_at(at)
    kept = @put(kept, block, passing(block) & first_lanes(size - at))
  }

  @size = kept
}

// Starts again with consecutive seeds, until they reach `before` or there's no more room, and
// returns where it stopped. They have to share their top 32 bits, and each is tagged by the rest.
//
// If `start` is given, only seeds that start on those grounds are added. That test costs less than
// storing a seed and reading it back would.
pub simd fn Candidates.fill_with_run(edit self, from: Seed, before: Int, start: Grounds?) -> Int {
  require from < before, from >> 16 == (before - 1) >> 16

  simd512.enable()
  var products = [u64(0); lanes], tags = row_of(lane => u16.wrap(from) +% u16(lane))
  for lane in 0..lanes { products[lane] = u64(from + lane) *% relief.seed_multiplier }
  var next = Int(from), size: Count = 0
  while next < before and size <= capacity - lanes {
    (key_lows, key_highs) = relief.keys_of(products)
    var chosen = first_lanes(before - next)
    if start is some(grounds) { chosen &= grounds.lanes_starting_on(key_lows, key_highs) }
    _ = filters.append_selected_u16(key_lows, chosen, edit @key_lows, size)
    _ = filters.append_selected_u16(key_highs, chosen, edit @key_highs, size)
    size = filters.append_selected_u16(tags, chosen, edit @tags, size)
    for lane in 0..lanes { products[lane] +%= relief.seed_multiplier *% lanes }
    for lane in 0..lanes { tags[lane] +%= lanes }
    next += lanes
  }

  @size = size
  @seed_lows[..size].copy_from(@tags[..size])
  @seed_middles[..size].fill(u16.wrap(from >> 16))
  min(next, before)
}

// A member of a family is tagged with its family's number, times this, plus a number of its own.
pub const family_tags = 64

// Starts again with the members of the families from `first` on, in up to 64 laps from `first_lap`,
// for as long as there's room. It returns the next family, and treats `start` as above.
pub simd fn Candidates.fill_with_families(
  edit self,
  families: Families,
  first: Size,
  searched: Window,
  first_lap: Int,
  start: Grounds?,
) -> Size {
  simd512.enable()
  end_lap = min(first_lap + family_tags, searched.lap_count())
  (partial_lap, last_offset) = (searched.lap_count() - 1, u32.wrap(searched.size() - 1))
  var next = first, size: Count = 0
  while next < families.size and size <= capacity - lanes * (end_lap - first_lap) {
    seed_lows = row_of(lane => families.lows[next + lane])
    seed_middles = row_of(lane => families.middles[next + lane])
    var offsets = [u32(0); lanes], products = [u64(0); lanes]
    for lane in 0..lanes {
      offsets[lane] = searched.offset_of(seed_lows[lane], seed_middles[lane])
    }

    lap_start = u64(searched.from + first_lap * lap_size)
    for lane in 0..lanes {
      products[lane] = (lap_start +% u64(offsets[lane])) *% relief.seed_multiplier
    }

    present = first_lanes(families.size - next)
    in_last_lap = present & lanes_where(lane => offsets[lane] <= last_offset)
    var tags = row_of(lane => (u16(next) +% u16(lane)) *% family_tags)
    for lap in first_lap..end_lap {
      (key_lows, key_highs) = relief.keys_of(products)
      var chosen = if lap == partial_lap { in_last_lap } else { present }
      if start is some(grounds) { chosen &= grounds.lanes_starting_on(key_lows, key_highs) }
      size = @put(size, Block { key_lows, key_highs, seed_lows, seed_middles, tags }, chosen)
      for lane in 0..lanes { products[lane] +%= relief.seed_multiplier *% lap_size }
      for lane in 0..lanes { tags[lane] +%= 1 }
    }

    next += lanes
  }

  @size = size
  min(next, families.size)
}

// Gives each candidate its family's anchors.
pub simd fn Candidates.copy_anchors(edit self, by_family: [u16]) {
  simd512.enable()
  simd.enable_gathers()
  var wide = [u32(0); (1 << 16) / family_tags]
  for family in 0..wide.size { wide[family] = by_family[family] }
  for at in 0..@size by lanes {
    var families = [u32(0); lanes]
    for lane in 0..lanes { families[lane] = u32(@tags[at + lane]) / family_tags }
    for lane in 0..lanes { @anchors[at + lane] = u16.wrap(wide[families[lane]]) }
  }
}

// Keeps the seeds that start on these grounds.
pub simd fn Candidates.keep_starting_on(edit self, grounds: Grounds) {
  simd512.enable()
  @keep(block => grounds.lanes_starting_on(block.key_lows, block.key_highs))
}

// Keeps the seeds in which the site is further than this from the start, or isn't on the grounds.
pub simd fn Candidates.keep_clear_of(edit self, site: Site, within: Steps, grounds: Grounds) {
  simd512.enable()
  (placer, start) = (Placer(site), sites.packed(world.start_tile))
  @keep(block => {
    tiles = row_of(lane => placer.tile(block.seed_lows[lane], block.seed_middles[lane]))
    near = lanes_where(lane => sites.is_near(start, tiles[lane], u16(within)))
    ~(near & grounds.lanes_on(block.key_lows, block.key_highs, tiles))
  })
}
