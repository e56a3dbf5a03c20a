// Finds shortest walks, by spreading out from a tile in every direction, one step at a time.
//
// A tile is one bit, so a step moves a whole line of the world at once. Terrain costs the most, so
// it's only worked out where the flood arrives, for a word's 32 tiles at a time.
part proofs/flood

import cpu/simd512
import ./bit_sets { members }
import ./relief
import ./rows { Lanes, lanes, lanes_where, row_of }
import ./terrain { Coordinate, Key, Seed, Tile, world_side }
import ./walk { Barriers, can_walk }
import ./wish { Count, Steps }

// Returns the fewest steps in which this many of the goals can each be walked to, or none if that's
// more than `within`.
pub fn steps_to_reach(
  seed: Seed,
  barriers: Barriers,
  from: Tile,
  goals: [Tile],
  wanted: Count,
  within: Steps,
) -> Steps? {
  claim (result is not none) == (reachable(seed, barriers, from, goals, within) >= wanted)
  claim if result is some(fewest) {
    reachable(seed, barriers, from, goals, fewest - 1)
      < wanted
      <= reachable(seed, barriers, from, goals, fewest)
  }

  prove every to: Tile {
    not can_walk(seed, barriers, from, to, -1)
      and if barriers.has(terrain.at(seed, from)) { not can_walk(seed, barriers, from, to, within) }
  } by {
    walk.is_no_shortcut(seed, barriers, from, to, -1)
    walk.is_no_shortcut(seed, barriers, from, to, within)
  }

  if goals.size < wanted or barriers.has(terrain.at(seed, from)) { return none }

  var flood = Flood { chart: Chart { key: Key(seed), barriers } }
  flood.reached[from.y][from.x / lanes] = u32(1) << (from.x % lanes)
  proof flood_begins(flood, seed, barriers, from)
  var steps: Steps = 0
  while goals.count(goal => flood.has(goal)) < wanted {
    invariant steps <= within and flood.is_after(seed, barriers, from, steps)
    invariant reachable(seed, barriers, from, goals, steps - 1) < wanted

    prove reachable(seed, barriers, from, goals, steps) < wanted
    if steps == within { return none }
    proof far_lines_are_empty(flood, seed, barriers, from, steps)
    spec before = flood
    steps += 1
    has_grown = flood.spread(max(from.y - steps, 0), min(from.y + steps + 1, world_side))
    proof flood_goes_on(before, flood, seed, barriers, from, steps)
    if not has_grown {
      proof walk.no_further(seed, barriers, from, steps - 1, within)
      return none
    }
  }

  prove reachable(seed, barriers, from, goals, steps) >= wanted
  prove every to: Tile {
    if can_walk(seed, barriers, from, to, steps) { can_walk(seed, barriers, from, to, within) }
  } by {
    walk.is_still_a_walk(seed, barriers, barriers, from, to, steps, within)
  }

  steps
}

// How many of the goals can be walked to in this many steps.
pub spec fn reachable(
  seed: Seed,
  barriers: Barriers,
  from: Tile,
  goals: [Tile],
  steps: Int,
) -> Int {
  goals.count(goal => can_walk(seed, barriers, from, goal, steps))
}

const word_count = world_side / lanes

type Word = Int where 0 <= it < word_count

// A set of the tiles that have one y, from west to east.
type Line = [Lanes; word_count]

const empty_line: Line = [0; word_count]

// There's an empty line below the world, so that the last needs no special case.
type Flood { chart: Chart, reached: [Line; world_side + 1] = [empty_line; world_side + 1] }

fn Flood.has(self, tile: Tile) -> Bool {
  claim result == is_in(@reached[tile.y], tile.x)

  (@reached[tile.y][tile.x / lanes] >> (tile.x % lanes)) & 1 != 0
}

// Takes one more step, which has to stay in the lines first..end. Returns whether it reached a new
// tile.
simd fn Flood.spread(edit self, first: Coordinate, end: Int) -> Bool {
  require end <= world_side
  proved require first == 0 or every x: Int { not is_in(@reached[first - 1], x) }
  claim @is_spread(old self, first, end)
  claim result or every y in 0..world_side { @reached[y] == (old @reached)[y] }

  simd512.enable()
  var above = empty_line, level = widened(@reached[first]), gains = empty_line
  for y in first..end {
    invariant every x in 0..world_side {
      is_in(above, x) == (y > 0 and is_beside((old @reached)[y - 1], x))
    }

    invariant every x in 0..world_side { is_in(level, x) == is_beside((old @reached)[y], x) }

    below = widened(@reached[y + 1])
    near = line_of(word => above[word] | level[word] | below[word])
    prove every x in 0..world_side {
      is_in(near, x) == (is_in(above, x) or is_in(level, x) or is_in(below, x))
    }

    next = @chart.open_among(y, near)
    gains = with_changes(gains, @reached[y], next)
    @reached[y] = next
    (above, level) = (level, below)
  }

  words_in_use(gains) != 0
}

// Adds the tiles in which two lines differ.
inline fn with_changes(line: Line, before: Line, after: Line) -> Line {
  claim if is_empty(result) { is_empty(line) and before == after }

  line_of(word => line[word] | (before[word] ^ after[word]))
}

// Adds the tiles to the west and the east of each.
inline fn widened(line: Line) -> Line {
  claim every x in 0..world_side { is_in(result, x) == is_beside(line, x) }

  wests = line_of(word => if word > 0 { line[word - 1] } else { 0 })
  easts = line_of(word => if word < word_count - 1 { line[word + 1] } else { 0 })
  line_of(word => {
    line[word] | (line[word] <<% 1) | (line[word] >> 1) | (wests[word] >> 31) | (easts[word] <<% 31)
  })
}

inline fn line_of(value: fn(Word) -> Lanes) -> Line {
  var line = empty_line
  for word in 0..word_count { line[word] = value(word) }
  line
}

// Returns a bit for each word that has a tile.
inline fn words_in_use(line: Line) -> u8 {
  claim every word in 0..word_count { has_bit(result, word) == (line[word] != 0) }

  var words: u8 = 0
  for word in 0..word_count {
    words |= if line[word] != 0 { u8(1) << word } else { 0 }
  }

  words
}

// The tiles that aren't barred, as far as they've been looked at.
type Chart {
  key: Key,
  barriers: Barriers,
  known: [u8; world_side] = [0; world_side],  // A bit for each word of a line.
  open: [Line; world_side] = [empty_line; world_side],
}
  claim every y in 0..world_side {
    every word in 0..word_count {
      if has_bit(@known[y], word) { is_charted(@open[y][word], @key, @barriers, word, y) }
    }
  }

// Returns those of a line's tiles that aren't barred.
inline fn Chart.open_among(edit self, y: Coordinate, tiles: Line) -> Line {
  claim @key == old @key and @barriers == old @barriers
  claim every x in 0..world_side {
    is_in(result, x) == (is_in(tiles, x) and is_open(@key, @barriers, x, y))
  }

  unknown = words_in_use(tiles) & ~@known[y]
  for word in members(unknown) {
    invariant every each in 0..word_count {
      if has_bit(@known[y] | unknown, each) and not has_bit(_rest.left, each) {
        is_charted(@open[y][each], @key, @barriers, each, y)
      }
    }

    @open[y][word] = open_tiles(@key, @barriers, word, y)
  }

  @known[y] |= unknown
  open = line_of(word => tiles[word] & @open[y][word])
  proof chart_keeps_the_open(self, y, tiles, open)
  open
}

// These are in the order of `Terrain.all`.
const ground_bits: [u16; 6] = [1, 2, 4, 8, 16, 32]

inline fn open_tiles(key: Key, barriers: Barriers, word: Word, y: Coordinate) -> Lanes {
  claim is_charted(result, key, barriers, word, y)

  xs = row_of(lane => u16(word * lanes) +% u16(lane))
  heights = row_of(lane => relief.height_at(key, xs[lane], u16(y)))
  wetness = row_of(lane => relief.moisture_at(key, xs[lane], u16(y)))
  grounds = row_of(lane => relief.choose(heights[lane], wetness[lane], ground_bits))
  prove every lane in 0..lanes {
    (grounds[lane] & barriers.bits() == 0) == is_open(key, barriers, word * lanes + lane, y)
  } by {
    prove xs[lane] == word * lanes + lane
    relief.ground_is_the_generators(key, Tile { x: word * lanes + lane, y })
    bit_is_its_grounds(barriers, heights[lane], wetness[lane])
  }

  lanes_where(lane => grounds[lane] & barriers.bits() == 0)
}
