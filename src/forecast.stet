// Chooses between checking every seed and sweeping a window, and how large a window, from what each
// was measured to cost. Any choice gives the same seeds.

// A sweep sieves all 2^20 shortest prefixes, however small its window is. So it's never worth it
// for fewer seeds than this.
pub const smallest_window = 1 << 22

// A window's matches wait in memory until it's finished, and its work is lost if it's stopped.
const most_matches = 2.0e6
const longest_window = 2.0  // In seconds.

// But a slow sieve can still be far quicker than none, so a window may take this many times as long
// as its sieving does.
const sieve_times = 4.0

// How much more the search is wanted to do.
pub data Demand { matches: Int = 1 << 48, time: Duration? = none }

// The times are in seconds, on all cores.
pub data Forecast {
  scan_time: F64,   // To check one seed, with no sieve.
  sieve_time: F64,  // To sieve a window.
  sweep_time: F64,  // To check what the sieve leaves of one seed.
  match_rate: F64,  // The share of the seeds that match. It errs on the high side.
}

// Returns how many of the seeds that are left to sweep next, or none if it's quicker to scan on.
pub fn Forecast.window_size(self, searched: Int, left: Int, demand: Demand) -> Int? {
  claim if result is some(size) { smallest_window <= size <= left }

  // Matches may be rarer than they seemed, so a search that goes on at least doubles its reach.
  needed = min(max(1.25 * F64(demand.matches) / @match_rate, F64(searched)), F64(left))
  longest = max(longest_window, sieve_times * @sieve_time)
  patience = if demand.time is some(time) {
    min(time.float_seconds() / 2.0, longest)
  } else {
    longest
  }

  affordable = min((patience - @sieve_time) / @sweep_time, most_matches / @match_rate)
  size = if needed > affordable {
    // It's a long search, so it begins with small windows, whose matches come soon.
    min(affordable, 256.0 * F64(searched))
  } else {
    // Going further than is needed costs little while the sieve takes most of the time.
    min(affordable, max(needed, @sieve_time / 8.0 / @sweep_time))
  }

  seeds = min(try size.to_int(), left)
  is_quicker = @sieve_time + F64(seeds) * @sweep_time < min(size, needed) * @scan_time
  if seeds >= smallest_window and is_quicker { seeds } else { none }
}
