// A range of seeds that's searched family by family, and the matches that were found in it.
//
// Each 2^32 seeds of it are a lap, in which every family has one member. So a seed is
// `from + offset + lap * 2^32`, and its offset names its family.
import sorted/numbers
import ./marks { word_size }
import ./terrain { Position, Seed }

pub const lap_size = 1 << 32

pub data Window { from: Position, before: Position } where from < before

pub fn Window.size(self) -> Int { @before - @from }
pub fn Window.lap_count(self) -> Int { @size().ceil_div(lap_size) }

// Returns how far it is from a position to the next seed that has these low 32 bits.
pub inline fn offset_from(from: Position, low: u16, middle: u16) -> u32 {
  ((u32(middle) << 16) | u32(low)) -% u32.wrap(from)
}

// Which of 16 laps a family matches in. From the top down, its bits are the number of that run of
// laps, the family's offset, and a bit for each lap. So sorting them sorts each lap's matches.
pub type Hit = u64

pub fn hit(first_lap: Int, offset: u32, laps: u16) -> Hit {
  require first_lap % word_size == 0

  (u64(first_lap / word_size) << 48) | (u64(offset) << 16) | u64(laps)
}

pub fn match_count(found: Hit) -> Int { u16.wrap(found).count_ones() }

fn first_lap_of(found: Hit) -> Int { Int(found >> 48) * word_size }
inline fn offset_of(found: Hit) -> u32 { u32.wrap(found >> 16) }

// All of a window's matches, which are handed out in rising order.
pub type Harvest {
  window: Window,
  hits: List<Hit>,
  first: Size = 0,  // The first hit of the run of laps that it has reached,
  lap: Int = 0,     // the lap within that run,
  next: Size = 0,   // and the next hit to look at for that lap.
}

pub fn Harvest.new(window: Window, take hits: List<Hit>) -> Harvest {
  numbers.sort_u64s(edit hits)
  Harvest { window, hits }
}

pub fn Harvest.is_finished(self) -> Bool { @first == @hits.size }

// Every match before this has been handed out, and no other has.
pub fn Harvest.position(self) -> Position {
  found = @hits.get(@next) else return @window.before
  min(@lap_start(found) + offset_of(found), @window.before)
}

fn Harvest.lap_start(self, found: Hit) -> Int {
  @window.from + (first_lap_of(found) + @lap) * lap_size
}

// Returns at most this many of the next matches.
pub fn Harvest.next_matches(edit self, most: Size) -> List<Seed> {
  var seeds = List<Seed>()
  seeds.reserve(min(most, word_size * @hits.size))
  while not @is_finished() and seeds.size < most {
    run = first_lap_of(@hits[@first])
    run_end = @hits.partition_point(found => first_lap_of(found) <= run)
    end = min(@next + most - seeds.size, run_end)
    add_matches(edit seeds, @hits[@next..end], @lap, @lap_start(@hits[@first]))
    @next = end
    if end < run_end { continue }

    @lap += 1
    if @lap == word_size or run + @lap == @window.lap_count() { (@first, @lap) = (run_end, 0) }
    @next = @first
  }

  seeds
}

fn add_matches(edit seeds: List<Seed>, hits: [Hit], lap: Int, lap_start: Int) {
  // Whether a family matches is hard to predict, so each is stored, and then kept or overwritten.
  var offsets = [u32(0); 256]
  for part in hits.chunks(offsets.size) {
    var kept: Size = 0
    for found in part {
      offsets[kept] = offset_of(found)
      kept += Int((found >> lap) & 1)
    }

    for offset in offsets[..kept] { seeds.push(lap_start + offset) }
  }
}
