// A range of seeds that's searched family by family, and the matches that were found in it.
//
// Each 2^32 seeds of it are a lap, in which every family has one member. So a seed is
// `from + offset + lap * 2^32`, and its offset names its family.
import masks
import cpu/filters
import cpu/simd512
import sorted/numbers
import ./sites
import ./terrain { Position, Seed }

pub const lap_size = 1 << 32
const run_size = 32

pub data Window { from: Position, before: Position } where from < before

pub fn Window.size(self) -> Int { @before - @from }
pub fn Window.lap_count(self) -> Int { @size().ceil_div(lap_size) }

// Returns how far it is from a position to the next seed that has these low 32 bits.
pub inline fn offset_from(from: Position, low: u16, middle: u16) -> u32 {
  claim (from + result) % lap_size == sites.joined(low, middle)

  ((u32(middle) << 16) | u32(low)) -% u32.wrap(from)
}

// Laps are taken 32 at a time. A hit has a family's offset in its top half, and a bit for each lap
// of such a run in which it matches. So sorting a run's hits sorts each of its laps' matches.
pub data Hit { run: u16, bits: u64 }

pub fn Hit.new(first_lap: Int, offset: u32, laps: u32) -> Hit {
  require first_lap % run_size == 0

  Hit { run: u16(first_lap / run_size), bits: (u64(offset) << 32) | u64(laps) }
}

pub fn Hit.match_count(self) -> Int { u32.wrap(@bits).count_ones() }

// A window's matches. They're added in any order, and then handed out in rising order.
pub type Harvest {
  pub readonly window: Window,
  runs: List<List<u64>>,
  lap: Size = 0,   // The lap that's being handed out,
  next: Size = 0,  // and the next of its run's hits to look at.
}

pub fn Harvest.new(window: Window) -> Harvest {
  Harvest { window, runs: List.filled(window.lap_count().ceil_div(run_size), List<u64>()) }
}

pub fn Harvest.add(edit self, hits: [Hit]) {
  require @lap == 0, @next == 0

  for hit in hits { @runs[hit.run].push(hit.bits) }
}

pub fn Harvest.is_finished(self) -> Bool { @lap >= @window.lap_count() }

// Every match before this has been handed out, and no other has.
pub fn Harvest.position(self) -> Position {
  offset = if @next == 0 { 0 } else { Int(@runs[@lap / run_size][@next] >> 32) }
  min(@window.from + @lap * lap_size + offset, @window.before)
}

// Returns at most this many of the next matches.
pub fn Harvest.next_matches(edit self, most: Size) -> List<Seed> {
  var seeds = List<Seed>()
  while not @is_finished() and seeds.size < most {
    edit hits = @runs[@lap / run_size]
    if @lap % run_size == 0 and @next == 0 { numbers.sort_u64s(edit hits) }
    end = min(@next + most - seeds.size, hits.size)
    add_matches(edit seeds, hits[@next..end], @lap % run_size, @window.from + @lap * lap_size)
    (@lap, @next) = if end == hits.size { (@lap + 1, 0) } else { (@lap, end) }
  }

  seeds
}

simd fn add_matches(edit seeds: List<Seed>, hits: [u64], lap: Int, lap_start: Position) {
  require 0 <= lap < run_size

  simd512.enable()
  var offsets = [u32(0); 1024 + 16]
  for part in hits.chunks(1024) {
    var size = 0
    whole = part.size.round_down(16)
    for at in 0..whole by 16 {
      var row = [u32(0); 16]
      for i in 0..16 { row[i] = u32(part[at + i] >> 32) }
      chosen = masks.bitmask_x16(i => part[at + i] & (u64(1) << lap) != 0)
      size = filters.append_selected_u32(row, chosen, edit offsets, size)
    }

    for bits in part[whole..] {
      offsets[size] = u32(bits >> 32)
      size += Int((bits >> lap) & 1)
    }

    for offset in offsets[..size] { seeds.push(lap_start + offset) }
  }
}
