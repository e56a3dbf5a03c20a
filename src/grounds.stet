// The terrains on which a site has a landmark that a wish speaks of, as tests on the noise.
import ./relief { hills_height, lowland_height, peaks_height, shore_height, wet_level }
import ./rows { Lane, Lanes, Row, lanes, lanes_where, row_of }
import ./sites { unpacked }
import ./terrain { Key, Terrain, Tile }
import ./wish { Thing }
import ./world

// The numbers from `first`, up to just before `first + size`.
data Span { first: u16, size: u16 }

inline fn Span.has(self, number: u16) -> Bool { number -% @first < @size }

// Every such set of terrains is a span of heights, less some or all of the lowlands, which are
// meadow where they're dry and forest where they're wet.
pub type Grounds { heights: Span, unfit_wetness: Span }
  claim is_boundary(@heights.first) and is_boundary(@heights.first + @heights.size)
  claim @unfit_wetness.first is 0 | 136
  claim @unfit_wetness.first + @unfit_wetness.size is 136 | 256

spec fn is_boundary(height: Int) -> Bool {
  height == 0
    or height == shore_height
    or height == lowland_height
    or height == hills_height
    or height == peaks_height
    or height == 1024
}

// Where each of `Terrain.all` begins and ends.
const lowest: [u16; 6] = [
  0,
  shore_height,
  lowland_height,
  lowland_height,
  hills_height,
  peaks_height,
]

const above: [u16; 6] = [
  shore_height,
  lowland_height,
  hills_height,
  hills_height,
  peaks_height,
  1024,
]

const lowlands = Span { first: lowland_height, size: hills_height - lowland_height }

// Returns none if the thing can't stand anywhere, as a village on sea can't.
pub fn Grounds.of(thing: Thing) -> Grounds? {
  claim if result is some(grounds) { grounds.are_for(thing) }
  claim if result is none {
    every ground: Terrain { not suits(thing, ground) }
  }

  first = lowest[try Terrain.all.find_where(ground => suits(thing, ground))]
  end = above[try Terrain.all.find_last_where(ground => suits(thing, ground))]
  unfit_from: u16 = if suits(thing, :meadow) { wet_level } else { 0 }
  unfit_end: u16 = if suits(thing, :forest) { wet_level } else { 256 }
  Grounds {
    heights: Span { first, size: end - first },
    unfit_wetness: Span { first: unfit_from, size: unfit_end - unfit_from },
  }
}

pub fn suits(thing: Thing, ground: Terrain) -> Bool {
  (thing.ground is none or thing.ground == ground) and world.can_stand(thing.kind, ground)
}

// These are just the terrains on which a site has the thing.
pub spec fn Grounds.are_for(self, thing: Thing) -> Bool {
  every ground: Terrain { @include(ground) == suits(thing, ground) }
}

pub spec fn Grounds.include(self, ground: Terrain) -> Bool {
  @has(lowest[Int(ground)], if ground is :forest { wet_level } else { 0 })
}

// If this is false, any wetness gives the same answer, so a third of the work can be left out.
pub inline fn Grounds.needs_moisture(self) -> Bool { 0 < @unfit_wetness.size < 256 }

pub inline fn Grounds.has(self, height: u16, wetness: u16) -> Bool {
  @heights.has(height) & (not (lowlands.has(height) & @unfit_wetness.has(wetness)))
}

// Returns the lanes whose tiles are on one of these terrains. The tiles are packed.
pub inline fn Grounds.lanes_on(self, key_lows: Row, key_highs: Row, tiles: Row) -> Lanes {
  claim every lane in 0..lanes {
    has_bit(result, lane)
      == @include(key_at(key_lows, key_highs, lane).ground(unpacked(tiles[lane])))
  }

  (xs, ys) = (row_of(lane => tiles[lane] & 255), row_of(lane => tiles[lane] >> 8))
  heights = row_of(lane => {
    relief.height_at(Key { low: key_lows[lane], high: key_highs[lane] }, xs[lane], ys[lane])
  })

  prove every lane in 0..lanes {
    lane_is_right(self, key_at(key_lows, key_highs, lane), unpacked(tiles[lane]))
  } by {
    lanes_are_right(self, key_at(key_lows, key_highs, lane), unpacked(tiles[lane]))
  }

  if not @needs_moisture() { return lanes_where(lane => @has(heights[lane], 0)) }

  wetness = row_of(lane => {
    relief.moisture_at(Key { low: key_lows[lane], high: key_highs[lane] }, xs[lane], ys[lane])
  })

  lanes_where(lane => @has(heights[lane], wetness[lane]))
}

pub spec fn key_at(key_lows: Row, key_highs: Row, lane: Lane) -> Key {
  Key { low: key_lows[lane], high: key_highs[lane] }
}

spec fn lane_is_right(grounds: Grounds, key: Key, tile: Tile) -> Bool {
  height = relief.height_at(key, u16(tile.x), u16(tile.y))
  wetness = if grounds.needs_moisture() {
    relief.moisture_at(key, u16(tile.x), u16(tile.y))
  } else {
    0
  }

  grounds.has(height, wetness) == grounds.include(key.ground(tile))
}

proof fn lanes_are_right(grounds: Grounds, key: Key, tile: Tile) {
  claim lane_is_right(grounds, key, tile)

  relief.ground_is_the_generators(key, tile)
}

// The terrain that the start has to be on. The start is on a corner in every layer of the noise, so
// there's nothing to blend.
pub type Footing { heights: Span, least_wet: u16, wetter_by: u16 }

pub const any_footing = Footing {
  heights: Span { first: 0, size: 1024 },
  least_wet: 0,
  wetter_by: 0xffff,
}

pub fn Footing.new(ground: Terrain) -> Footing {
  heights = Span { first: lowest[Int(ground)], size: above[Int(ground)] - lowest[Int(ground)] }
  least_wet: u16 = if ground is :forest { wet_level << 8 } else { 0 }
  wettest: u16 = if ground is :meadow { (wet_level << 8) - 1 } else { 0xffff }
  Footing { heights, least_wet, wetter_by: wettest - least_wet }
}

pub inline fn Footing.lanes_on(self, key_lows: Row, key_highs: Row) -> Lanes {
  claim every lane in 0..lanes {
    has_bit(result, lane) == @allows(key_at(key_lows, key_highs, lane))
  }

  broad = start_hashes(relief.broad, key_lows, key_highs)
  fine = start_hashes(relief.fine, key_lows, key_highs)
  wetness = start_hashes(relief.moisture, key_lows, key_highs)
  lanes_where(lane => {
    @heights.has(relief.height_of(broad[lane] >> 8, fine[lane] >> 8))
      & (wetness[lane] -% @least_wet <= @wetter_by)
  })
}

inline fn start_hashes(layer: relief.Layer, key_lows: Row, key_highs: Row) -> Row {
  place = relief.place(layer, u16(world.start_tile.x), u16(world.start_tile.y))
  row_of(lane => relief.hash(key_lows[lane] +% place, key_highs[lane]))
}

pub spec fn Footing.allows(self, key: Key) -> Bool {
  @heights.has(
    relief.height_of(start_hash(relief.broad, key) >> 8, start_hash(relief.fine, key) >> 8)
  ) and start_hash(relief.moisture, key) -% @least_wet <= @wetter_by
}

spec fn start_hash(layer: relief.Layer, key: Key) -> u16 {
  relief.hash(key.low +% relief.place(layer, 128, 128), key.high)
}

// A footing allows just the keys whose start is on its terrain, and `any_footing` allows them all.
pub proof fn footing_is_right(ground: Terrain, key: Key) {
  claim Footing(ground).allows(key) == (key.ground(world.start_tile) == ground)
  claim any_footing.allows(key)

  relief.ground_is_the_generators(key, world.start_tile)
  relief.start_is_on_corners(key, relief.moisture)
}
