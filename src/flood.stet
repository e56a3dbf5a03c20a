// Finds shortest walks, by spreading out from a tile in every direction, one step at a time.
//
// A tile is one bit, so a step moves a whole line of the world at once. Terrain costs the most, so
// it's only worked out where the flood arrives, for a word's 32 tiles at a time.
import cpu/simd512
import ./bit_sets { members }
import ./relief
import ./rows { Lanes, lanes, lanes_where, row_of }
import ./terrain { Coordinate, Key, Seed, Tile, world_side }
import ./walk { Barriers }
import ./wish { Count, Steps }

// Returns the fewest steps in which this many of the goals can each be walked to, or none if that's
// more than `within`.
pub fn steps_to_reach(
  seed: Seed,
  barriers: Barriers,
  from: Tile,
  goals: [Tile],
  wanted: Count,
  within: Steps,
) -> Steps? {
  if goals.size < wanted or barriers.has(terrain.at(seed, from)) { return none }

  var flood = Flood { chart: Chart { key: Key(seed), barriers } }
  flood.reached[from.y][from.x / lanes] = u32(1) << (from.x % lanes)
  var steps: Steps = 0
  while goals.count(goal => flood.has(goal)) < wanted {
    if steps == within { return none }
    steps += 1
    has_grown = flood.spread(max(from.y - steps, 0), min(from.y + steps + 1, world_side))
    if not has_grown { return none }
  }

  steps
}

const word_count = world_side / lanes

type Word = Int where 0 <= it < word_count

// A set of the tiles that have one y, from west to east.
type Line = [Lanes; word_count]

const empty_line: Line = [0; word_count]

// There's an empty line below the world, so that the last needs no special case.
type Flood { chart: Chart, reached: [Line; world_side + 1] = [empty_line; world_side + 1] }

fn Flood.has(self, tile: Tile) -> Bool {
  (@reached[tile.y][tile.x / lanes] >> (tile.x % lanes)) & 1 != 0
}

// Takes one more step, which has to stay in the lines first..end. Returns whether it reached a new
// tile.
simd fn Flood.spread(edit self, first: Coordinate, end: Int) -> Bool {
  require end <= world_side

  simd512.enable()
  var above = empty_line, level = widened(@reached[first]), gains = empty_line
  for y in first..end {
    below = widened(@reached[y + 1])
    next = @chart.open_among(y, line_of(word => above[word] | level[word] | below[word]))
    gains = line_of(word => gains[word] | (next[word] ^ @reached[y][word]))
    @reached[y] = next
    (above, level) = (level, below)
  }

  words_in_use(gains) != 0
}

// Adds the tiles to the west and the east of each.
inline fn widened(line: Line) -> Line {
  wests = line_of(word => if word > 0 { line[word - 1] } else { 0 })
  easts = line_of(word => if word < word_count - 1 { line[word + 1] } else { 0 })
  line_of(word => {
    line[word] | (line[word] <<% 1) | (line[word] >> 1) | (wests[word] >> 31) | (easts[word] <<% 31)
  })
}

inline fn line_of(value: fn(Word) -> Lanes) -> Line {
  var line = empty_line
  for word in 0..word_count { line[word] = value(word) }
  line
}

// Returns a bit for each word that has a tile.
inline fn words_in_use(line: Line) -> u8 {
  var words: u8 = 0
  for word in 0..word_count {
    words |= if line[word] != 0 { u8(1) << word } else { 0 }
  }

  words
}

// The tiles that aren't barred, as far as they've been looked at.
type Chart {
  key: Key,
  barriers: Barriers,
  known: [u8; world_side] = [0; world_side],  // A bit for each word of a line.
  open: [Line; world_side] = [empty_line; world_side],
}

// Returns those of a line's tiles that aren't barred.
inline fn Chart.open_among(edit self, y: Coordinate, tiles: Line) -> Line {
  unknown = words_in_use(tiles) & ~@known[y]
  for word in members(unknown) { @open[y][word] = open_tiles(@key, @barriers, word, y) }
  @known[y] |= unknown
  line_of(word => tiles[word] & @open[y][word])
}

inline fn open_tiles(key: Key, barriers: Barriers, word: Word, y: Coordinate) -> Lanes {
  xs = row_of(lane => u16(word * lanes) +% u16(lane))
  heights = row_of(lane => relief.height_at(key, xs[lane], u16(y)))
  wetness = row_of(lane => relief.moisture_at(key, xs[lane], u16(y)))
  grounds = row_of(lane => relief.choose<u16>(heights[lane], wetness[lane], [1, 2, 4, 8, 16, 32]))
  lanes_where(lane => grounds[lane] & barriers.bits() == 0)
}
