// 64 seeds side by side, one in each vector lane, with as much of their worlds as has been asked
// for. Each loop over the lanes becomes a few vector instructions in the caller's `simd fn`.
import ./sites { Reach, SiteId, site_count }
import ./terrain { Key, Seed }

pub const lanes = 64

type Lane = Int where 0 <= it < lanes
pub type Lanes = u64   // A set of lanes, with a bit for each.
pub type Grounds = u8  // A set of terrains, with a bit for each of `Terrain.all`.

type Detail = unknown | placed | surveyed

pub type Block {
  known: u32,  // A mask of the seeds' bits that may be looked at to place a site.
  seeds: [Seed; lanes] = [0; lanes],
  prefixes: [u32; lanes] = [0; lanes],
  has_keys: Bool = false,
  key_lows: [u16; lanes] = [0; lanes],
  key_highs: [u16; lanes] = [0; lanes],
  details: [Detail; site_count] = [:unknown; site_count],
  x: [[u8; lanes]; site_count] = [[0; lanes]; site_count],  // The corner of each site's box.
  y: [[u8; lanes]; site_count] = [[0; lanes]; site_count],
  ground: [[Grounds; lanes]; site_count] = [[0; lanes]; site_count],
}

pub inline fn Block.new(known: u32) -> Block { Block { known } }

// Starts again with these seeds, and returns their lanes. The other lanes hold earlier seeds.
pub inline fn Block.load(edit self, seeds: [Seed]) -> Lanes {
  require 1 <= seeds.size <= lanes

  @seeds[..seeds.size].copy_from(seeds)
  for lane in 0..lanes { @prefixes[lane] = u32.wrap(@seeds[lane]) }
  @has_keys = false
  @details = [:unknown; site_count]
  u64.max_value() >> (lanes - seeds.size)
}

// Finds the site's box in each lane.
pub inline fn Block.place(edit self, id: SiteId) {
  if @details[id] is not :unknown { return }

  site = sites.all[id]
  for lane in 0..lanes {
    corner = site.box_corner(@prefixes[lane], @known)
    @x[id][lane] = corner.x
    @y[id][lane] = corner.y
  }

  @details[id] = :placed
}

// Places the site, and finds the terrain there. That takes all of a seed's bits.
pub inline fn Block.survey(edit self, id: SiteId) {
  if @details[id] is :surveyed { return }

  @place(id)
  if not @has_keys {
    for lane in 0..lanes {
      key = Key(@seeds[lane])
      @key_lows[lane] = key.low
      @key_highs[lane] = key.high
    }

    @has_keys = true
  }

  for lane in 0..lanes {
    key = Key { low: @key_lows[lane], high: @key_highs[lane] }
    @ground[id][lane] = u8(1) << terrain.index_at(key, @x[id][lane], @y[id][lane])
  }

  @details[id] = :surveyed
}

// Both sites have to be placed.
pub inline fn Block.may_be_near(
  self,
  lane: Lane,
  a: SiteId,
  b: SiteId,
  across: Reach,
  down: Reach,
) -> Bool {
  across.allows(@x[a][lane], @x[b][lane]) & down.allows(@y[a][lane], @y[b][lane])
}

// The site has to be surveyed.
pub inline fn Block.is_on(self, lane: Lane, id: SiteId, grounds: Grounds) -> Bool {
  @ground[id][lane] & grounds != 0
}
