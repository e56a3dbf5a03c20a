// The lie of the land, from smooth noise. It depends on all of a seed's bits, so low bits say
// nothing about it. It uses only integers, so that it's the same on every machine, and only 16-bit
// ones with no branch, so that the search can run it in vector lanes.

pub const world_side = 256
pub const seed_count = 1 << 48

pub type Seed = Int where 0 <= it < seed_count
pub type Position = Int where 0 <= it <= seed_count  // A seed, or the end of them all.
pub type Coordinate = Int where 0 <= it < world_side

// x grows to the east, and y to the south.
pub data Tile { x: Coordinate, y: Coordinate }

pub type Terrain = sea | shore | meadow | forest | hills | peaks

// A height or a moisture, or a fraction in 256ths.
pub type Level = u16 where it < 256

// The number that a seed's terrain grows from.
pub data Key { low: u16, high: u16 }

pub fn at(seed: Seed, tile: Tile) -> Terrain {
  Terrain.all[index_at(Key(seed), u8(tile.x), u8(tile.y))]
}

// The same, for proofs about code that has only a seed's key.
pub spec fn Key.ground(self, tile: Tile) -> Terrain {
  opaque

  Terrain.all[index_at(self, u8(tile.x), u8(tile.y))]
}

pub inline fn Key.new(seed: Seed) -> Key {
  var mixed = u64(seed) *% 0x9e37_79b9_7f4a_7c15
  mixed = (mixed ^ (mixed >> 32)) *% 0xbf58_476d_1ce4_e5b9
  Key { low: u16.wrap(mixed >> 32), high: u16(mixed >> 48) }
}

// Returns the position in `Terrain.all` of a tile's terrain.
pub inline fn index_at(key: Key, x: u8, y: u8) -> u8 {
  height = (3 * noise(key, 0, 6, x, y) + noise(key, 1, 4, x, y)) / 4
  is_wet = noise(key, 2, 5, x, y) >= 136
  if height < 85 {
    0
  } else if height < 97 {
    1
  } else if height < 160 {
    2 + u8(is_wet)
  } else {
    4 + u8(height >= 188)
  }
}

// Blends the random levels at the corners of the tile's cell, whose side is 2^cell_bits.
pub inline fn noise(key: Key, layer: u16, cell_bits: Int, x: u8, y: u8) -> Level {
  require layer < 3, 4 <= cell_bits <= 6

  cell = (layer << 10) | ((u16(y) >> cell_bits) << 5) | (u16(x) >> cell_bits)
  (east, south) = (eased(x <<% (8 - cell_bits)), eased(y <<% (8 - cell_bits)))
  north_edge = blend(corner(key, cell), corner(key, cell + 1), east)
  south_edge = blend(corner(key, cell + 32), corner(key, cell + 33), east)
  blend(north_edge, south_edge, south)
}

// A negative difference wraps, and adding it wraps back.
pub inline fn blend(from: Level, to: Level, part: Level) -> Level {
  ((from << 8) +% (to -% from) *% part) >> 8
}

// Bends a fraction onto a curve that's flat at both ends. The product is at most 254 * 258.
pub inline fn eased(fraction: u8) -> Level {
  part = u16(fraction)
  (((part * part) >> 8) *% (768 - 2 * part)) >> 8
}

pub inline fn corner(key: Key, place: u16) -> Level {
  var mixed = key.low +% place *% 0x9e37
  mixed = (mixed ^ (mixed >> 8) ^ key.high) *% 0x88b5
  mixed = (mixed ^ (mixed >> 7)) *% 0xdb2d
  mixed >> 8
}
