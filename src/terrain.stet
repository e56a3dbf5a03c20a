// The lie of the land, from smooth noise. It depends on all of a seed's bits, so low bits say
// nothing about it. It uses only integers, so that it's the same on every machine.

pub const world_side = 256
pub const seed_count = 1 << 48

pub type Seed = Int where 0 <= it < seed_count
pub type Position = Int where 0 <= it <= seed_count  // A seed, or the end of them all.
pub type Coordinate = Int where 0 <= it < world_side

// x grows to the east, and y to the south.
pub data Tile { x: Coordinate, y: Coordinate }

pub type Terrain = sea | shore | meadow | forest | hills | peaks

type Level = Int where 0 <= it < 256

pub fn at(seed: Seed, tile: Tile) -> Terrain {
  height = (3 * noise(seed, 0, 6, tile) + noise(seed, 1, 4, tile)) / 4
  match height {
    0..=84 => :sea
    85..=96 => :shore
    97..=159 => if noise(seed, 2, 5, tile) < 136 { :meadow } else { :forest }
    160..=187 => :hills
    else => :peaks
  }
}

// Blends the random levels at the corners of the tile's cell, whose side is 2^cell_bits.
inline fn noise(seed: Seed, layer: u8, cell_bits: Int, tile: Tile) -> Int {
  require 0 <= cell_bits <= 8

  (column, row) = (tile.x >> cell_bits, tile.y >> cell_bits)
  (east, south) = (eased(tile.x, cell_bits), eased(tile.y, cell_bits))
  north_edge =
    corner(seed, layer, column, row) * (256 - east) + corner(seed, layer, column + 1, row) * east
  south_edge = corner(seed, layer, column, row + 1) * (256 - east)
    + corner(seed, layer, column + 1, row + 1) * east
  (north_edge * (256 - south) + south_edge * south) >> 16
}

// Returns how far across its cell a coordinate is, in 256ths, on a curve that's flat at both ends.
inline fn eased(coordinate: Coordinate, cell_bits: Int) -> Int {
  require 0 <= cell_bits <= 8

  part = (coordinate << (8 - cell_bits)) & 255
  (part * part * (768 - 2 * part)) >> 16
}

inline fn corner(seed: Seed, layer: u8, column: Int, row: Int) -> Level {
  place = (Int(layer) << 10) | (row << 5) | column
  var mixed = ((u64(place) << 48) | u64(seed)) *% 0x9e37_79b9_7f4a_7c15
  mixed = (mixed ^ (mixed >> 32)) *% 0xbf58_476d_1ce4_e5b9
  mixed = (mixed ^ (mixed >> 29)) *% 0x94d0_49bb_1331_11eb
  Int(mixed >> 56)
}
