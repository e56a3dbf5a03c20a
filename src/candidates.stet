// Seeds that haven't been rejected yet, with a column for each thing that's known about them.
//
// A check reads 32 at a time, and packs those that pass together again. So the next check's lanes
// are full, however few get that far.
import cpu/simd512
import ./grounds { Footing, Grounds }
import ./meaning { Origin }
import ./rows {
  Lane, Lanes, Row, append_chosen, first_lanes, lanes, lanes_where, nth_lane, row_at, row_of,
}
import ./sites { Placer, joined }
import ./terrain { Key, Seed }
import ./wish { Steps }
import ./world { SiteId }

pub const capacity = 8192

// A whole row is always read or written, and sometimes the next too, so there's room for two more.
pub const room = capacity + 2 * lanes
type Column = [u16; room]
pub type Count = Int where 0 <= it <= capacity

pub data Candidates {
  size: Count = 0,
  key_lows: Column = [0; room],
  key_highs: Column = [0; room],
  seed_lows: Column = [0; room],     // A seed's bits 0 to 15,
  seed_middles: Column = [0; room],  // and 16 to 31. They place its sites.
  tags: Column = [0; room],          // A family's member is known again by this.
  anchors: Column = [0; room],       // The regions that a wish has yet to be tried in.
}

// One row of each column, apart from the anchors.
pub data Block { key_lows: Row, key_highs: Row, seed_lows: Row, seed_middles: Row, tags: Row }

// One candidate, as proofs see it.
pub data Entry { origin: Origin, tag: u16 }

pub spec fn Block.entry(self, lane: Lane) -> Entry {
  key = Key { low: @key_lows[lane], high: @key_highs[lane] }
  Entry {
    origin: Origin { key, bits: joined(@seed_lows[lane], @seed_middles[lane]) },
    tag: @tags[lane],
  }
}

pub spec fn Candidates.entry(self, i: Int) -> Entry {
  require 0 <= i < room

  key = Key { low: @key_lows[i], high: @key_highs[i] }
  Entry { origin: Origin { key, bits: joined(@seed_lows[i], @seed_middles[i]) }, tag: @tags[i] }
}

pub spec fn Candidates.has(self, entry: Entry) -> Bool { @has_before(entry, @size) }

pub spec fn Candidates.has_before(self, entry: Entry, end: Int) -> Bool {
  any i in 0..min(end, room) { @entry(i) == entry }
}

pub inline fn Candidates.block_at(self, at: Int) -> Block {
  require 0 <= at <= room - lanes
  claim every lane in 0..lanes { result.entry(lane) == @entry(at + lane) }

  Block {
    key_lows: row_at(@key_lows, at),
    key_highs: row_at(@key_highs, at),
    seed_lows: row_at(@seed_lows, at),
    seed_middles: row_at(@seed_middles, at),
    tags: row_at(@tags, at),
  }
}

// Writes some of a block's lanes from `at` on, and returns where they end.
pub inline fn Candidates.put(edit self, at: Count, block: Block, chosen: Lanes) -> Count {
  claim result == at + rows.size_of(chosen) and @size == old @size and @anchors == old @anchors
  claim every i in at..result { @entry(i) == block.entry(nth_lane(chosen, i - at)) }
  claim every i in 0..room { at <= i < at + lanes or @entry(i) == (old self).entry(i) }
  claim every entry: Entry {
    @has_before(entry, result) == ((old self).has_before(entry, at) or block.has(entry, chosen))
  }

  _ = append_chosen(block.key_lows, chosen, edit @key_lows, at)
  _ = append_chosen(block.key_highs, chosen, edit @key_highs, at)
  _ = append_chosen(block.seed_lows, chosen, edit @seed_lows, at)
  _ = append_chosen(block.seed_middles, chosen, edit @seed_middles, at)
  end = append_chosen(block.tags, chosen, edit @tags, at)
  proof packed_entries(old self, self, at, block, chosen)
  end
}

pub spec fn Block.has(self, entry: Entry, chosen: Lanes) -> Bool {
  any lane in 0..lanes { has_bit(chosen, lane) and @entry(lane) == entry }
}

pub proof fn packed_entries(
  before: Candidates,
  after: Candidates,
  at: Count,
  block: Block,
  chosen: Lanes,
) {
  spec end = at + rows.size_of(chosen)

  require every i in at..end { after.entry(i) == block.entry(nth_lane(chosen, i - at)) }
  require every i in 0..at { after.entry(i) == before.entry(i) }

  claim every entry: Entry {
    after.has_before(entry, end) == (before.has_before(entry, at) or block.has(entry, chosen))
  }

  rows.just_the_chosen_are_packed(chosen)
}

// The row from `at` holds the next of the candidates.
pub proof fn next_block(
  found: Candidates,
  at: Int,
  block: Block,
  chosen: Lanes,
  passes: fn(Entry) -> Bool,
) {
  require 0 <= at < found.size
  require every lane in 0..lanes { block.entry(lane) == found.entry(at + lane) }
  require every lane in 0..lanes {
    has_bit(chosen, lane) == (at + lane < found.size and passes(block.entry(lane)))
  }

  claim every entry: Entry {
    (found.has_before(entry, min(at + lanes, found.size)) and passes(entry))
      == (found.has_before(entry, at) and passes(entry) or block.has(entry, chosen))
  }
}

// A candidate with its anchors.
pub data Item { entry: Entry, anchors: u16 }

pub spec fn Candidates.item(self, i: Int) -> Item {
  require 0 <= i < room

  Item { entry: @entry(i), anchors: @anchors[i] }
}

pub spec fn Block.item(self, anchors: Row, lane: Lane) -> Item {
  Item { entry: @entry(lane), anchors: anchors[lane] }
}

pub inline fn Candidates.put_anchored(
  edit self,
  at: Count,
  block: Block,
  anchors: Row,
  chosen: Lanes,
) -> Count {
  claim result == at + rows.size_of(chosen) and @size == old @size
  claim every i in at..result { @item(i) == block.item(anchors, nth_lane(chosen, i - at)) }
  claim every i in 0..room { at <= i < at + lanes or @item(i) == (old self).item(i) }

  _ = append_chosen(anchors, chosen, edit @anchors, at)
  @put(at, block, chosen)
}

// Keeps the seeds whose start has this footing.
pub simd fn Candidates.keep_starting_on(edit self, start: Footing) {
  claim every entry: Entry {
    @has(entry) == ((old self).has(entry) and start.allows(entry.origin.key))
  }

  simd512.enable()
  var kept: Count = 0, at: Size = 0
  size = @size
  while at < size {
    invariant kept <= at and every i in at..room { @entry(i) == (old self).entry(i) }
    invariant every entry: Entry {
      @has_before(entry, kept)
        == ((old self).has_before(entry, min(at, size)) and start.allows(entry.origin.key))
    }

    block = @block_at(at)
    chosen = start.lanes_on(block.key_lows, block.key_highs) & first_lanes(size - at)
    proof next_block(old self, at, block, chosen, entry => start.allows(entry.origin.key))
    kept = @put(kept, block, chosen)
    at += lanes
  }

  @size = kept
}

// The site is further than this from the start, or isn't on the grounds.
pub spec fn is_clear_of(site: SiteId, within: Steps, grounds: Grounds, origin: Origin) -> Bool {
  tile = world.tile_at(origin.bits, site)
  not (sites.are_near(world.start_tile, tile, within) and grounds.include(origin.key.ground(tile)))
}

pub simd fn Candidates.keep_clear_of(edit self, site: SiteId, within: Steps, grounds: Grounds) {
  claim every entry: Entry {
    @has(entry) == ((old self).has(entry) and is_clear_of(site, within, grounds, entry.origin))
  }

  simd512.enable()
  (placer, start, size) = (Placer(sites.all[site]), sites.packed(world.start_tile), @size)

  // Each step of finding a tile waits for the last, so that's done a row ahead.
  var kept: Count = 0, at: Size = 0, next_tiles = @tiles_at(0, placer, proof_only(site))
  while at < size {
    invariant kept <= at <= room - lanes
      and every i in at..room { @entry(i) == (old self).entry(i) }
    invariant every lane in 0..lanes {
      sites.unpacked(next_tiles[lane])
        == world.tile_at((old self).entry(at + lane).origin.bits, site)
    }

    invariant every entry: Entry {
      @has_before(entry, kept)
        == ((old self).has_before(entry, min(at, size))
          and is_clear_of(site, within, grounds, entry.origin))
    }

    (block, tiles) = (@block_at(at), next_tiles)
    next_tiles = @tiles_at(at + lanes, placer, proof_only(site))
    near = lanes_where(lane => sites.is_near(start, tiles[lane], u16(within)))
    stands = grounds.lanes_on(block.key_lows, block.key_highs, tiles)
    chosen = ~(near & stands) & first_lanes(size - at)

    proof next_block(
      old self,
      at,
      block,
      chosen,
      entry => is_clear_of(site, within, grounds, entry.origin),
    )
    kept = @put(kept, block, chosen)
    at += lanes
  }

  @size = kept
}

inline fn Candidates.tiles_at(self, at: Int, placer: Placer, site: ProofOnly<SiteId>) -> Row {
  require 0 <= at <= room - lanes
  proved require placer == Placer(sites.all[site])
  claim every lane in 0..lanes {
    sites.unpacked(result[lane]) == world.tile_at(@entry(at + lane).origin.bits, site)
  } by {
    sites.placer_is_right(site, @seed_lows[at + lane], @seed_middles[at + lane])
  }

  row_of(lane => placer.tile(@seed_lows[at + lane], @seed_middles[at + lane]))
}

// Starts again with these seeds. Each is tagged with its place in the list.
pub simd fn Candidates.fill_with(edit self, seeds: [Seed]) {
  require seeds.size <= capacity
  claim @size == seeds.size and every i in 0..seeds.size {
    @entry(i) == Entry { origin: meaning.origin_of(seeds[i]), tag: u16(i) }
  }

  simd512.enable()
  @size = seeds.size
  for i, seed in seeds {
    key = Key(seed)
    (@key_lows[i], @key_highs[i]) = (key.low, key.high)
    (@seed_lows[i], @seed_middles[i]) = (u16.wrap(seed), u16.wrap(seed >> 16))
    @tags[i] = u16(i)
  }
}

// Moves all of another's candidates to the end of these.
pub fn Candidates.take_all(edit self, edit other: Candidates) {
  claim every entry: Entry {
    @has(entry) == ((old self).has(entry) or (old other).has(entry))
  }

  (first, size) = (@size, other.size)
  @size += size
  @key_lows[first..][..size].copy_from(other.key_lows[..size])
  @key_highs[first..][..size].copy_from(other.key_highs[..size])
  @seed_lows[first..][..size].copy_from(other.seed_lows[..size])
  @seed_middles[first..][..size].copy_from(other.seed_middles[..size])
  @tags[first..][..size].copy_from(other.tags[..size])
  prove every i in 0..size { @entry(first + i) == other.entry(i) }
  other.size = 0
}
