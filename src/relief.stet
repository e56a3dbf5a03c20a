// The terrain of terrain.stet, worked out in fewer steps. Each function is one lane's work, and
// looks things up only in tables that fit in a vector.
import ./rows { Row, look_up, row_of }
import ./terrain { Key, Level, Terrain, Tile }

// The three layers of noise.
pub const broad = 0
pub const fine = 1
pub const moisture = 2

pub type Layer = Int where 0 <= it < 3
pub const cell_bits: [Int; 3] = [6, 4, 5]

// A height is in quarters here, which saves a division. These are where terrains begin.
pub const shore_height: u16 = 4 * 85
pub const lowland_height: u16 = 4 * 97
pub const hills_height: u16 = 4 * 160
pub const peaks_height: u16 = 4 * 188
pub const wet_level: u16 = 136

// What a corner's layer, row and column add to a key's low half.
pub const column_step: u16 = 0x9e37
pub const row_step: u16 = column_step *% 32
pub const layer_step: u16 = column_step *% 1024

// These are by layer, and then by a coordinate's top four bits.
const column_places: [Row; 3] = [
  places(0, 0, column_step),
  places(1, 1, column_step),
  places(2, 2, column_step),
]

const row_places: [Row; 3] = [
  places(0, 0, row_step),
  places(1, 0, row_step),
  places(2, 0, row_step),
]

fn places(layer: Layer, layer_steps: u16, step: u16) -> Row {
  row_of(top => layer_steps *% layer_step +% u16(top >> (cell_bits[layer] - 4)) *% step)
}

// Returns the steps to the north-west corner of a tile's cell.
pub inline fn place(layer: Layer, x: u16, y: u16) -> u16 {
  look_up(column_places[layer], x >> 4) +% look_up(row_places[layer], y >> 4)
}

// These are by a coordinate's lowest bits.
const broad_weights: [u16; 64] = weights<64>(broad)
const fine_weights: Row = weights<32>(fine)
const moisture_weights: Row = weights<32>(moisture)

fn weights<n>(layer: Layer) -> [u16; n] {
  var table = [u16(0); n]
  for coordinate in 0..n {
    part = (coordinate << (8 - cell_bits[layer])) % 256
    table[coordinate] = u16(part * part / 256 * (768 - 2 * part) / 256 * 128)
  }

  table
}

// Returns how far a coordinate is across its cell, eased, in 32768ths.
pub inline fn weight(layer: Layer, coordinate: u16) -> u16 {
  if layer == broad {
    broad_weights[Int(coordinate & 63)]
  } else if layer == fine {
    look_up(fine_weights, coordinate)
  } else {
    look_up(moisture_weights, coordinate)
  }
}

pub inline fn height_at(key: Key, x: u16, y: u16) -> u16 {
  height_of(noise(key, broad, x, y), noise(key, fine, x, y))
}

pub inline fn moisture_at(key: Key, x: u16, y: u16) -> u16 { noise(key, moisture, x, y) }

pub inline fn height_of(broad_level: u16, fine_level: u16) -> u16 { 3 *% broad_level +% fine_level }

// Returns the item of `choices` for a terrain. They're in the order of `Terrain.all`.
pub inline fn choose<T: Plain>(height: u16, wetness: u16, choices: [T; 6]) -> T {
  var chosen = if wetness >= wet_level { choices[3] } else { choices[2] }
  chosen = if height < lowland_height { choices[1] } else { chosen }
  chosen = if height < shore_height { choices[0] } else { chosen }
  chosen = if height >= hills_height { choices[4] } else { chosen }
  if height >= peaks_height { choices[5] } else { chosen }
}

inline fn noise(key: Key, layer: Layer, x: u16, y: u16) -> u16 {
  north = key.low +% place(layer, x, y)
  south = north +% row_step
  east = weight(layer, x)
  blend(
    blend(level(north, key.high), level(north +% column_step, key.high), east),
    blend(level(south, key.high), level(south +% column_step, key.high), east),
    weight(layer, y),
  )
}

// Multiplies twice the signed difference by the weight, and keeps the product's top half.
pub inline fn blend(from: u16, to: u16, by_weight: u16) -> u16 {
  rise = to -% from
  from +% u16.wrap((i32(i16.wrap(rise +% rise)) * i32(i16.wrap(by_weight))) >> 16)
}

// Returns a corner's level. `placed` is a key's low half, plus the steps to that corner.
pub inline fn level(placed: u16, key_high: u16) -> u16 { hash(placed, key_high) >> 8 }

// A corner's level is this number's top byte.
pub inline fn hash(placed: u16, key_high: u16) -> u16 {
  mixed = (placed ^ (placed >> 8) ^ key_high) *% 0x88b5
  (mixed ^ (mixed >> 7)) *% 0xdb2d
}

// The terrain that a height and a moisture stand for.
pub spec fn ground_of(height: u16, wetness: u16) -> Terrain {
  if height < shore_height { return :sea }
  if height < lowland_height { return :shore }
  if height < hills_height {
    return if wetness < wet_level { :meadow } else { :forest }
  }

  if height < peaks_height { :hills } else { :peaks }
}

// For every key and tile, this module gives the generator's terrain.
pub proof fn ground_is_the_generators(key: Key, tile: Tile) {
  spec (x, y) = (u16(tile.x), u16(tile.y))
  claim ground_of(height_at(key, x, y), moisture_at(key, x, y)) == key.ground(tile)
  claim height_at(key, x, y) < 1024 and moisture_at(key, x, y) < 256

  noise_is_the_generators(key, broad, u8(tile.x), u8(tile.y))
  noise_is_the_generators(key, fine, u8(tile.x), u8(tile.y))
  noise_is_the_generators(key, moisture, u8(tile.x), u8(tile.y))
  unfold key.ground(tile)
}

proof fn noise_is_the_generators(key: Key, layer: Layer, x: u8, y: u8) {
  claim noise(key, layer, x, y) == terrain.noise(key, u16(layer), cell_bits[layer], x, y)

  spec cell = cell_of(layer, x, y)
  corners_are_the_generators(key, layer, x, y)
  weight_is_eased(layer, x)
  weight_is_eased(layer, y)
  spec east = terrain.eased(x <<% (8 - cell_bits[layer]))
  spec south = terrain.eased(y <<% (8 - cell_bits[layer]))
  spec (north_west, north_east) = (terrain.corner(key, cell), terrain.corner(key, cell + 1))
  spec (south_west, south_east) = (terrain.corner(key, cell + 32), terrain.corner(key, cell + 33))
  blend_is_the_generators(north_west, north_east, east)
  blend_is_the_generators(south_west, south_east, east)
  blend_is_the_generators(
    terrain.blend(north_west, north_east, east),
    terrain.blend(south_west, south_east, east),
    south,
  )
}

spec fn cell_of(layer: Layer, x: u8, y: u8) -> u16 {
  claim result < 4096

  (u16(layer) << 10) | ((u16(y) >> cell_bits[layer]) << 5) | (u16(x) >> cell_bits[layer])
}

proof fn corners_are_the_generators(key: Key, layer: Layer, x: u8, y: u8) {
  spec (cell, north) = (cell_of(layer, x, y), key.low +% place(layer, x, y))
  claim level(north, key.high) == terrain.corner(key, cell)
  claim level(north +% column_step, key.high) == terrain.corner(key, u16(cell + 1))
  claim level(north +% row_step, key.high) == terrain.corner(key, u16(cell + 32))
  claim level(north +% row_step +% column_step, key.high) == terrain.corner(key, u16(cell + 33))

  place_is_its_cells(layer, x, y)
  prove north +% column_step == key.low +% u16(cell + 1) *% column_step
  prove north +% row_step == key.low +% u16(cell + 32) *% column_step
  prove north +% row_step +% column_step == key.low +% u16(cell + 33) *% column_step
}

proof fn place_is_its_cells(layer: Layer, x: u8, y: u8) {
  claim place(layer, x, y) == cell_of(layer, x, y) *% column_step
}

proof fn weight_is_eased(layer: Layer, coordinate: u8) {
  claim weight(layer, coordinate) == 128 * terrain.eased(coordinate <<% (8 - cell_bits[layer]))
}

proof fn blend_is_the_generators(from: Level, to: Level, part: Level) {
  claim blend(from, to, u16(128 * part)) == terrain.blend(from, to, part)
}

// The start is on a corner in every layer, so its levels are that corner's.
pub proof fn start_is_on_corners(key: Key, layer: Layer) {
  claim noise(key, layer, 128, 128) == level(key.low +% place(layer, 128, 128), key.high)
}
