part of flood

spec fn is_in(line: Line, x: Int) -> Bool {
  opaque

  0 <= x < world_side and has_bit(line[x / lanes], x % lanes)
}

spec fn is_empty(line: Line) -> Bool {
  every word in 0..word_count { line[word] == 0 }
}

spec fn is_beside(line: Line, x: Int) -> Bool {
  is_in(line, x - 1) or is_in(line, x) or is_in(line, x + 1)
}

spec fn is_open(key: Key, barriers: Barriers, x: Coordinate, y: Coordinate) -> Bool {
  not barriers.has(key.ground(Tile { x, y }))
}

// The word has just its tiles that aren't barred.
spec fn is_charted(tiles: Lanes, key: Key, barriers: Barriers, word: Word, y: Coordinate) -> Bool {
  opaque

  every lane in 0..lanes {
    has_bit(tiles, lane) == is_open(key, barriers, word * lanes + lane, y)
  }
}

// The line has the tiles that one more step of the flood reaches.
spec fn Flood.spreads_to(self, line: Line, y: Coordinate) -> Bool {
  opaque

  every x in 0..world_side {
    is_in(line, x) == (is_open(@chart.key, @chart.barriers, x, y) and @touches(x, y))
  }
}

spec fn Flood.touches(self, x: Int, y: Coordinate) -> Bool {
  y > 0 and is_beside(@reached[y - 1], x)
    or is_beside(@reached[y], x)
    or is_beside(@reached[y + 1], x)
}

// It has just the tiles that can be walked to in this many steps.
spec fn Flood.is_after(self, seed: Seed, barriers: Barriers, from: Tile, steps: Int) -> Bool {
  @chart.key == Key(seed)
    and @chart.barriers == barriers
    and @reached[world_side] == empty_line
    and every to: Tile {
      is_in(@reached[to.y], to.x) == can_walk(seed, barriers, from, to, steps)
    }
}

proof fn empty_line_is_empty() {
  claim every x: Int { not is_in(empty_line, x) }
}

proof fn bit_is_its_grounds(barriers: Barriers, height: u16, wetness: u16) {
  claim (relief.choose(height, wetness, ground_bits) & barriers.bits() != 0)
    == barriers.has(relief.ground_of(height, wetness))
}

proof fn chart_keeps_the_open(chart: Chart, y: Coordinate, tiles: Line, open: Line) {
  require every word in 0..word_count {
    open[word] == tiles[word] & chart.open[y][word]
      and (tiles[word] == 0 or has_bit(chart.known[y], word))
  }

  claim every x in 0..world_side {
    is_in(open, x) == (is_in(tiles, x) and is_open(chart.key, chart.barriers, x, y))
  } by {
    spec (word, lane) = (x / lanes, x % lanes)
    prove is_in(open, x) == (is_in(tiles, x) and has_bit(chart.open[y][word], lane))
    if is_in(tiles, x) {
      prove is_charted(chart.open[y][word], chart.key, chart.barriers, word, y)
    }
  }
}

proof fn flood_begins(flood: Flood, seed: Seed, barriers: Barriers, from: Tile) {
  require flood.chart.key == Key(seed),
    flood.chart.barriers == barriers,
    not barriers.has(terrain.at(seed, from))
  require every y in 0..=world_side { y == from.y or flood.reached[y] == empty_line }
  require every word in 0..word_count {
    flood.reached[from.y][word] == if word == from.x / lanes { 1 << (from.x % lanes) } else { 0 }
  }

  claim flood.is_after(seed, barriers, from, 0)

  empty_line_is_empty()
  prove every x in 0..world_side { is_in(flood.reached[from.y], x) == (x == from.x) }
  prove every to: Tile {
    is_in(flood.reached[to.y], to.x) == can_walk(seed, barriers, from, to, 0)
  } by {
    walk.without_steps(seed, barriers, from, to)
  }
}

proof fn far_lines_are_empty(flood: Flood, seed: Seed, barriers: Barriers, from: Tile, steps: Int) {
  require flood.is_after(seed, barriers, from, steps)
  claim every y in 0..world_side {
    every x: Int {
      if is_in(flood.reached[y], x) { -steps <= y - from.y <= steps }
    }
  } by {
    walk.is_no_shortcut(seed, barriers, from, Tile { x, y }, steps)
  }
}

proof fn touching_is_a_step(
  flood: Flood,
  seed: Seed,
  barriers: Barriers,
  from: Tile,
  steps: Int,
  to: Tile,
) {
  require flood.is_after(seed, barriers, from, steps)

  spec is_next = any last: Tile {
    walk.are_within(last, to, 1) and can_walk(seed, barriers, from, last, steps)
  }

  claim flood.touches(to.x, to.y) == is_next

  prove every y in max(to.y - 1, 0)..=to.y + 1 {
    every x in to.x - 1..=to.x + 1 {
      if is_in(flood.reached[y], x) { is_next }
    }
  } by {
    prove walk.are_within(Tile { x, y }, to, 1)
      and can_walk(seed, barriers, from, Tile { x, y }, steps)
  }
}

proof fn flood_goes_on(
  before: Flood,
  flood: Flood,
  seed: Seed,
  barriers: Barriers,
  from: Tile,
  steps: Steps,
) {
  require steps > 0, before.is_after(seed, barriers, from, steps - 1)
  require flood.is_spread(before, max(from.y - steps, 0), min(from.y + steps + 1, world_side))
  claim flood.is_after(seed, barriers, from, steps)

  far_lines_are_empty(before, seed, barriers, from, steps - 1)
  prove every to: Tile {
    is_in(flood.reached[to.y], to.x) == can_walk(seed, barriers, from, to, steps)
  } by {
    if -steps <= to.y - from.y <= steps {
      prove Key(seed).ground(to) == terrain.at(seed, to)
      walk.one_more_step(seed, barriers, from, to, steps - 1)
      touching_is_a_step(before, seed, barriers, from, steps - 1, to)
    } else {
      walk.is_no_shortcut(seed, barriers, from, to, steps)
    }
  }
}

// The lines first..end have taken one more step, and the others are as they were.
spec fn Flood.is_spread(self, before: Flood, first: Int, end: Int) -> Bool {
  @chart.key == before.chart.key
    and @chart.barriers == before.chart.barriers
    and every y in 0..=world_side {
      if first <= y < min(end, world_side) {
        before.spreads_to(@reached[y], y)
      } else {
        @reached[y] == before.reached[y]
      }
    }
}
