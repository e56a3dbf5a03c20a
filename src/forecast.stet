// Chooses between checking every seed and sweeping a window, and how large a window, from what each
// was measured to cost. Any choice gives the same seeds.

// A sweep sieves all 2^20 shortest prefixes, however small its window is. So it's never worth it
// for fewer seeds than this.
pub const smallest_window = 1 << 22

// A window's matches wait in memory until it's finished, and its work is lost if it's stopped.
const most_matches = 2.0e6
const longest_window = 2.0  // In seconds.

// But a slow sieve can still be far quicker than none, so a window may take this many times as long
// as its sieving does.
const sieve_times = 4.0

// How much more the search is wanted to do.
pub data Demand { matches: Int = 1 << 48, time: Duration? = none }

// The times are in seconds, on all cores.
pub data Forecast {
  scan_time: F64,       // To check one seed, with no sieve.
  sieve_time: F64,      // To sieve a window.
  sweep_time: F64,      // To check what the sieve leaves of one seed.
  match_rate: F64,      // The share of the seeds that match. It errs on the high side.
  slowness: F64 = 1.0,  // Sweeping has lately taken this many times as long as these times say.
}

// Returns how long a window should take at most, by the clock.
fn Forecast.patience(self, demand: Demand) -> F64 {
  longest = max(longest_window, sieve_times * @sieve_time * @slowness)
  if demand.time is some(time) { min(time.float_seconds() / 2.0, longest) } else { longest }
}

// Whether to give up a window that's forecast to take this much longer. It would be lost at the
// time limit, or hold its matches back for far too long.
pub fn Forecast.is_too_long(self, seconds: F64, demand: Demand) -> Bool {
  seconds * @slowness > 2.0 * @patience(demand)
}

// Returns how many of the seeds that are left to sweep next, or none if it's quicker to scan on.
pub fn Forecast.window_size(self, searched: Int, left: Int, demand: Demand) -> Int? {
  claim if result is some(size) { smallest_window <= size <= left }

  // Matches may be rarer than they seemed, so a search that goes on at least doubles its reach.
  needed = min(max(1.25 * F64(demand.matches) / @match_rate, F64(searched)), F64(left))
  time_for_checks = @patience(demand) / @slowness - @sieve_time
  affordable = min(time_for_checks / @sweep_time, most_matches / @match_rate)
  size = if needed > affordable {
    // It's a long search, so it begins with small windows, whose matches come soon.
    min(affordable, 256.0 * F64(searched))
  } else {
    // Going further than is needed costs little while the sieve takes most of the time.
    min(affordable, max(needed, @sieve_time / 8.0 / @sweep_time))
  }

  seeds = min(try size.to_int(), left)
  is_quicker = @sieve_time + F64(seeds) * @sweep_time < min(size, needed) * @scan_time
  if seeds >= smallest_window and is_quicker { seeds } else { none }
}

// How the last few steps of sweeping compare with their forecasts, in seconds. A forecast takes the
// checks to be independent, so it's too low if wishes overlap, or if the machine has got busier.
pub type Pace { forecast: F64 = 0.0, taken: F64 = 0.0 }

// Each step leaves this much of the earlier ones' weight. It may have been interrupted, so it
// counts as at most a few times as slow as they were.
const fading = 0.75
const most_surprise = 4.0

pub fn Pace.new() -> Pace { Pace {} }

pub fn Pace.slowness(self) -> F64 {
  if @taken > @forecast { @taken / @forecast } else { 1.0 }
}

pub fn Pace.add_step(edit self, forecast: F64, taken: F64) {
  @taken = fading * @taken + min(taken, most_surprise * @slowness() * forecast)
  @forecast = fading * @forecast + forecast
}
