const tight = Forecast {
  scan_time: 2.5e-9,
  sieve_time: 0.005,
  sweep_time: 1.0e-13,
  match_rate: 1.0e-5,
}

test "a range that can be finished soon is swept at once" {
  expect tight.window_size(8192, 100_000_000_000, Demand {}) == 100_000_000_000
}

test "a few matches, a short range or little time get no sieve" {
  expect tight.window_size(8192, 1 << 48, Demand { matches: 3 }) is none
  expect tight.window_size(8192, smallest_window - 1, Demand {}) is none
  expect tight.window_size(8192, 1 << 36, Demand { time: 5ms }) is none
}

test "a long search's windows grow, until their matches would take too much memory" {
  expect tight.window_size(1 << 20, 1 << 48, Demand {}) == 1 << 28
  size = tight.window_size(1 << 40, 1 << 47, Demand {}) else 0
  expect 1.9e6 < F64(size) * tight.match_rate < 2.1e6
}

test "a sieve that leaves too much isn't used" {
  expect Forecast { ..tight, sweep_time: 3.0e-9 }.window_size(1 << 30, 1 << 40, Demand {}) is none
}

test "a slow machine still gets a sieve" {
  slow = Forecast { ..tight, scan_time: 2.5e-6, sieve_time: 5.0, sweep_time: 1.0e-10 }
  expect slow.window_size(8192, 100_000_000_000, Demand {}) == 100_000_000_000
}

test "a window that's chosen ends in time at the pace so far, and isn't given up" {
  slow = Forecast { ..tight, sweep_time: 1.0e-10, slowness: each(1.0, 3.0, 20.0) }
  demand = Demand { time: each(1s, 3s, 1h) }
  size = slow.window_size(1 << 40, 1 << 47, demand) else panic("the sieve is still the quicker")
  seconds = slow.sieve_time + F64(size) * slow.sweep_time
  expect seconds * slow.slowness <= 2.001 and not slow.is_too_long(1.99 * seconds, demand)
  expect slow.is_too_long(2.01 * seconds, demand)
}

test "with no time limit, a slow pace never loses the sieve" {
  crawling = Forecast { ..tight, slowness: 1.0e6 }
  expect crawling.window_size(1 << 40, 1 << 47, Demand {}) is not none
}
