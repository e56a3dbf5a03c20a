import clock { FakeClock }
import sim
import ./helpers { any_seed, just_met_wish, plain_search, plan_for }
import ./terrain { seed_count }
import ./wording

fn Sifter.sift_all(edit self, from: Position, before: Position) -> List<Seed> {
  var seeds = List<Seed>(), position = from
  while position < before {
    batch = @sift(position, before)
    seeds.append(batch.seeds)
    position = batch.end
  }

  seeds
}

test "it finds what the plain search does" (size: u8) {
  seed = any_seed()
  wishes = List.filled_by(1 + Sim.below(3), _ => just_met_wish(seed))
  (from, before) = (max(seed - size, 0), min(seed + 1 + size, seed_count))
  var sifter = Sifter(wishes)
  expect sifter.sift_all(from, before) == plain_search(wishes, from, before)
}

// A sweep of every group would be too slow here, so this one begins at the last.
test "a window's matches come in order, between those of the batches around it" {
  wishes = [wording.parse("a ruin with 2 other ruins within 20")]
  var sifter = Sifter(wishes)
  sifter.sweeper = Sweeper.of(plan_for(wishes), 4)
  (from, size) = (3 << 40, 3 << 20)
  sifter.stage = :sweeping(Sweep(wishes, Window { from, before: from + size }, first_group: 16_383))
  var expected = List<Seed>()
  for end in [1 << 20, 2 << 20, size] {
    expected.append(plain_search(wishes, from + end - 64, from + end))
  }

  expected.append(plain_search(wishes, from + size, from + size + 500))
  expect sifter.sift_all(from, from + size + 500) == expected
  expect sifter.tally is some(tally) and 0 < tally.survivors < 3 * 64
}

test "no more seeds are counted as checked than were swept" {
  wishes = [wording.parse("a ruin with a spring within 9")]
  var sifter = Sifter(wishes)
  sifter.sweeper = Sweeper.of(plan_for(wishes), 4)

  // The last group has 64 of this window's seeds.
  searched = Window { from: 0, before: (1 << 20) + 1 }
  sifter.stage = :sweeping(Sweep(wishes, searched, first_group: 16_383))
  _ = sifter.sift_all(0, searched.before)
  expect 0 < sifter.checked <= 64
}

test "a wish that no world meets disposes of every seed at once" {
  var sifter = Sifter([wording.parse("a village on sea")])
  expect sifter.sift_all(0, seed_count).is_empty() and sifter.checked == 0
}

test "a wish that low bits can't help with gets no sieve" {
  var sifter = Sifter([wording.parse("the start with no lair within 90")])
  expect sifter.sift(0, seed_count).end == first_batch and sifter.tally is none
  expect Sweeper.of(plan_for(sifter.wishes), 4) is none
}

// Whatever is timed takes one step of the fake clock. At 20 ms, a window is forecast to take 64
// steps of 40 ms. This returns a sifter that has begun one, and where it begins.
fn begin_window(demand: Demand) -> (Sifter, Position) {
  var sifter = Sifter([wording.parse("a ruin with 2 other ruins within 8 and a spring within 12")])
  sifter.scanners = Crew(4)
  var position: Position = 0
  while sifter.stage is :scanning { position = sifter.sift(position, seed_count, demand).end }
  (sifter, position)
}

test "however wrong its forecast is, little time goes on a window that would be lost"
    with Clock = FakeClock { step: 20 } {
  (limit, step) = (each(60s, 100s), each(2s, 3s, 5s))
  var (sifter, position) = begin_window(Demand { time: limit })
  Clock.step = step.ms()
  from = position
  var spent = 0s
  while position == from {
    expect spent < limit / 2
    position = sifter.sift(position, seed_count, Demand { time: limit - spent }).end
    spent += step
  }
}

test "one interruption doesn't cost a window" with Clock = FakeClock { step: 20 } {
  var (sifter, from) = begin_window(Demand {})
  for step in [20, 20, 20, 3_600_000, 20, 20] {
    Clock.step = step
    :sweeping(current) = sifter.stage else panic("it's sweeping")
    swept = current.tally().prefixes
    _ = sifter.sift(from, seed_count)
    expect sifter.tally is some(tally) and tally.prefixes > swept
  }
}
