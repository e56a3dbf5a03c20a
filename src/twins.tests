import clock { FakeClock }
import sim
import ./clause_order { strictest_first }
import ./helpers { any_seed, just_met_wish, plain_distinct, plain_search, wish_on_foot }
import ./terrain { seed_count }
import ./weeder { skip_to }
import ./wording

fn weeded(wishes: [Wish], since: Position, from: Position, before: Position) -> List<Seed> {
  ordered = strictest_first(wishes)
  var walker = Walker(ordered, from)
  var checker = TwinChecker(ordered, since, from)
  var seeds = List<Seed>()
  while checker.sifted_to() < before {
    seeds.append(checker.sift(edit walker, before, Demand {}).seeds)
  }

  seeds
}

test "it finds what the plain search does, for wishes of both sorts" (size: u8) {
  seed = any_seed()
  wishes = [if Sim.below(2) == 0 { just_met_wish(seed) } else { wish_on_foot(seed) }]
  (from, before) = (max(seed - size % 10, 0), min(seed + 1 + size % 10, seed_count))
  since = (seed - Sim.below(12) * lap_size + Sim.below(3) - 1).clamp(0, from)
  expect weeded(wishes, since, from, before) == plain_distinct(wishes, since, from, before)
}

test "a twin uses up its layout from the range's first seed on, and not before it" {
  wishes = [wording.parse("the start")]
  from = each(lap_size + 5, seed_count - 10)
  expect weeded(wishes, from - lap_size + 3, from, from + 10) == [from, from + 1, from + 2]
}

test "a twin that only its walks rule out uses up nothing" {
  straight = [wording.parse("the start with a village within 40")]
  on_foot = [wording.parse("the start with a village within 40 on foot avoiding forest")]
  firsts = weeded(on_foot, 0, lap_size, lap_size + 100)
  expect firsts == plain_distinct(on_foot, 0, lap_size, lap_size + 100)
  expect firsts.any(seed => plain_search(straight, seed - lap_size, seed - lap_size + 1).size == 1)
}

test "a search that goes on for laps finds just the new layouts, resumed or not" {
  wishes = [wording.parse("the start on shore")]
  (since, first) = (each(0, 2 * lap_size + 10, 3 * lap_size), 3 * lap_size)
  var walker = Walker(wishes, first), checker = TwinChecker(wishes, since, first)
  for lap in 0..6 {
    // Only the first seeds of each lap are searched, and no others have their layouts.
    from = first + lap * lap_size
    skip_to(edit checker.weeder, from)
    var seeds = List<Seed>()
    while checker.sifted_to() < from + 40 {
      seeds.append(checker.sift(edit walker, from + 40, Demand {}).seeds)
    }

    expect seeds == plain_distinct(wishes, since, from, from + 40)
  }
}

test "a batch may hold several matches of a layout" {
  wishes = [wording.parse("the start on meadow")]
  var seeds = List<Seed>(), expected = List<Seed>(), crew = Crew<Bench>.new(each(1, 3))
  for lap in 0..9 {
    (from, before) = (lap * lap_size + 7, lap * lap_size + 30)
    seeds.append(plain_search(wishes, from, before))
    expected.append(plain_distinct(wishes, 7, from, before))
  }

  filter = NoTwin { wishes, since: 7, first: 1, last: 8 }
  expect filter.apply(seeds, Walker(wishes, 0), edit crew) == expected
  expect 15 < expected.size < seeds.size
}

test "it looks back further at once while that's quick, and one lap while it's slow"
    with Clock = FakeClock { step: 1 } {
  // No twin of this seed matches in the 23 laps before it.
  wishes = [wording.parse("the start on shore with no lair within 50")]
  seed = plain_distinct(wishes, 0, 23 * lap_size, 23 * lap_size + 200)[0]
  var walker = Walker(wishes, seed), checker = TwinChecker(wishes, 0, seed)
  var reaches = List<(Int, Int)>()
  for step in [1, 1, 1, 1, 900, 900, 900, 900] {
    Clock.step = step
    expect checker.sift(edit walker, seed + 1, Demand {}) == Batch { seeds: [], end: seed }
    held = checker.held else panic("there are twins left")
    reaches.push((held.laps_done, held.laps_done + held.laps_at_once.next))
  }

  expect reaches == [(0, 1), (1, 3), (3, 7), (7, 15), (15, 19), (19, 21), (21, 22), (22, 23)]
  expect checker.sift(edit walker, seed + 1, Demand {}) == Batch { seeds: [seed], end: seed + 1 }
  expect checker.sifted_to() == seed + 1
}

test "it finds what the plain search does, while twins put its walks in order" (_run: u64)
    with Clock = FakeClock { step: 20 } {
  seed = any_seed()
  wishes = [wish_on_foot(seed), wish_on_foot(seed)]
  since = max(seed - Sim.below(12) * lap_size, 0)
  expect weeded(wishes, since, seed, seed + 1) == plain_distinct(wishes, since, seed, seed + 1)
}
