// A range of seeds that's searched family by family, and the matches that were found in it.
//
// A family is all of the seeds with one layout. Each 2^32 seeds of a window are a lap, in which
// every family has one member. So a seed is `from + offset + lap * 2^32`, and its offset names its
// family.
part proofs/window

import masks
import cpu/filters
import cpu/simd512
import sorted/numbers
import ./sites
import ./terrain { Position, Seed }

pub const lap_size = 1 << 32
const run_size = 32

pub data Window { from: Position, before: Position } where from < before

pub fn Window.size(self) -> Int { @before - @from }
pub fn Window.lap_count(self) -> Int { @size().ceil_div(lap_size) }

// Returns how far it is from a position to the next seed that has these low 32 bits.
pub inline fn offset_from(from: Position, low: u16, middle: u16) -> u32 {
  claim (from + result) % lap_size == sites.joined(low, middle)

  ((u32(middle) << 16) | u32(low)) -% u32.wrap(from)
}

// Laps are taken 32 at a time. A hit has a family's offset in its top half, and a bit for each lap
// of such a run in which it matches. So sorting a run's hits sorts each of its laps' matches.
pub data Hit { run: u16, bits: u64 }

pub fn Hit.new(first_lap: Int, offset: u32, laps: u32) -> Hit {
  require first_lap % run_size == 0
  claim every distance: Seed {
    result.has(distance)
      == (distance % lap_size == offset and has_bit(laps, distance / lap_size - first_lap))
  }

  Hit { run: u16(first_lap / run_size), bits: (u64(offset) << 32) | u64(laps) }
}

// It stands for the seed that's this far into its window.
pub spec fn Hit.has(self, distance: Int) -> Bool {
  distance >= 0 and distance / lap_size / run_size == @run and is_in_run(@bits, distance)
}

pub spec fn Window.is_hit(self, hits: [Hit], seed: Seed) -> Bool {
  any hit in hits { hit.has(seed - @from) }
}

pub fn Hit.match_count(self) -> Int { u32.wrap(@bits).count_ones() }

// A window's matches. They're added in any order, and then handed out in rising order.
pub type Harvest {
  pub readonly window: Window,
  runs: List<List<u64>>,
  lap: Size = 0,   // The lap that's being handed out,
  next: Size = 0,  // and the next of its run's hits to look at.
}
  claim is_in_order(@window, @runs, @lap, @next)

pub spec fn Harvest.has(self, seed: Seed) -> Bool { is_in_runs(@runs, seed - @window.from) }

pub fn Harvest.new(window: Window) -> Harvest {
  claim result.window == window and result.position() == window.from
  claim every seed: Seed { not result.has(seed) }

  Harvest { window, runs: List.filled(window.lap_count().ceil_div(run_size), List<u64>()) }
}

pub fn Harvest.add(edit self, hits: [Hit]) {
  require @lap == 0, @next == 0
  claim @window == old @window and @position() == @window.from
  claim every seed: Seed {
    @has(seed) == ((old self).has(seed) or @window.is_hit(hits, seed))
  }

  for hit in hits { @runs[hit.run].push(hit.bits) }
}

pub fn Harvest.is_finished(self) -> Bool { @lap >= @window.lap_count() }

// Every match before this has been handed out, and no other has, as `next_matches` claims.
pub fn Harvest.position(self) -> Position {
  claim result == min(@window.from + reached(@runs, @lap, @next), @window.before)
  claim @window.from <= result and if @is_finished() { result == @window.before }

  offset = if @next == 0 { 0 } else { Int(@runs[@lap / run_size][@next] >> 32) }
  min(@window.from + @lap * lap_size + offset, @window.before)
}

// Returns at most this many of the next matches.
pub fn Harvest.next_matches(edit self, most: Size) -> List<Seed> {
  claim @window == old @window and every seed: Seed { @has(seed) == (old self).has(seed) }
  claim (old self).position() <= @position()

  // It hands out just the matches that the position passes.
  claim every seed in result { @has(seed) }
  claim every seed in 0..@window.before {
    result.has(seed) == (@has(seed) and (old self).position() <= seed < @position())
  }

  var seeds = List<Seed>()
  while not @is_finished() and seeds.size < most { @hand_out(most - seeds.size, edit seeds) }

  seeds
}

// Looks at up to this many hits of the lap.
inline fn Harvest.hand_out(edit self, most: Size, edit seeds: List<Seed>) {
  proved require not @is_finished(), most > 0
  spec first = reached(old @runs, old @lap, old @next)
  claim @window == old @window and first <= reached(@runs, @lap, @next)
  claim every seed: Seed { @has(seed) == (old self).has(seed) }
  claim every seed: Seed {
    seeds.has(seed)
      == ((old seeds).has(seed)
        or @has(seed) and first <= seed - @window.from < reached(@runs, @lap, @next))
  }

  if @lap % run_size == 0 and @next == 0 { sort_hits(edit @runs[@lap / run_size]) }
  hits = @runs[@lap / run_size]
  end = min(@next + most, hits.size)
  add_matches(edit seeds, hits[@next..end], @lap % run_size, @window.from + @lap * lap_size)
  (@lap, @next) = if end == hits.size { (@lap + 1, 0) } else { (@lap, end) }
}

fn sort_hits(edit hits: [u64]) {
  claim is_permutation(hits, old hits) and are_rising(hits)

  numbers.sort_u64s(edit hits)
  for i in 1..hits.size {
    if hits[i - 1] >> 32 == hits[i] >> 32 { panic("a family is only swept once") }
  }
}

simd fn add_matches(edit seeds: List<Seed>, hits: [u64], lap: Int, lap_start: Position) {
  require 0 <= lap < run_size
  claim every seed: Seed {
    seeds.has(seed) == ((old seeds).has(seed) or is_in_lap(hits, lap, seed - lap_start))
  }

  simd512.enable()
  var offsets = [u32(0); 1024 + 16], first: Size = 0
  while first < hits.size {
    invariant first <= hits.size and every seed: Seed {
      seeds.has(seed) == ((old seeds).has(seed) or is_in_lap(hits[..first], lap, seed - lap_start))
    }

    part = hits[first..].first_items(1024)
    size = pick_offsets(edit offsets, part, lap)
    for offset in offsets[..size] { seeds.push(lap_start + offset) }

    proof picked_are_in_lap(part, part.size, lap)
    first += part.size
  }
}

// Lists the offsets of the hits that have this lap, and returns how many there are.
inline fn pick_offsets(edit offsets: [u32; 1024 + 16], hits: [u64], lap: Int) -> Size {
  require 0 <= lap < run_size, hits.size <= 1024
  claim result <= hits.size and offsets[..result] == picked(hits, hits.size, lap)

  var size: Size = 0, at: Size = 0
  while at + 16 <= hits.size {
    invariant size <= at <= hits.size and offsets[..size] == picked(hits, at, lap)

    var row = [u32(0); 16]
    for i in 0..16 { row[i] = u32(hits[at + i] >> 32) }
    chosen = masks.bitmask_x16(i => hits[at + i] & (u64(1) << lap) != 0)
    proof row_is_picked(hits, at, lap, row, chosen, 16)
    size = filters.append_selected_u32(row, chosen, edit offsets, size)
    at += 16
  }

  for i in at..hits.size {
    invariant size <= i and offsets[..size] == picked(hits, i, lap)

    offsets[size] = u32(hits[i] >> 32)
    size += Int((hits[i] >> lap) & 1)
  }

  size
}
