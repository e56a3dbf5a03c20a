import ./helpers { plain_distinct, plain_search }
import ./terrain { Seed, seed_count }
import ./wording

// Takes at most this many steps, adds the matches to `seeds`, and returns the position.
fn search_for(
  steps: Int,
  wishes: [Wish],
  since: Position?,
  from: Int,
  before: Int,
  edit seeds: List<Seed>,
) -> Int {
  var search = Search(wishes, from, before, since: since)
  for _ in 0..steps {
    if search.is_finished() { break }
    seeds.append(search.step(most: 1 + steps % 3))
  }

  search.position()
}

test "stopping anywhere and resuming gives the seeds of one run" (
  start: Seed,
  size: u8,
  stops: [u8; 4],
  is_on_foot: Bool,
) {
  wishes = [
    wording.parse(
      "a ruin with a spring within 12 {if is_on_foot { "on foot avoiding hills" } else { "" }}"
    ),
  ]
  before = min(start + 2 * Int(size), seed_count)
  expected = plain_search(wishes, start, before)
  var seeds = List<Seed>(), position = Int(start)
  for steps in stops {
    position = search_for(steps, wishes, none, position, before, edit seeds)
    expect seeds == expected.filter(seed => seed < position)
  }

  expect search_for(10_000, wishes, none, position, before, edit seeds) == before
  expect seeds == expected
}

test "a search for distinct layouts may be stopped anywhere too, even among twins" (
  since: u32,
  laps: u8,
  size: u8,
  stops: [u8; 4],
  is_on_foot: Bool,
) {
  wishes = [
    wording.parse("the start with a spring within 30 {if is_on_foot { "on foot" } else { "" }}"),
  ]

  // Only some of the seeds have a twin in the first lap.
  from = since + max((Int(laps % 6) << 32) - size / 8, 0)
  before = from + size / 4
  expected = plain_distinct(wishes, since, from, before)
  var seeds = List<Seed>(), position = from
  for steps in stops {
    position = search_for(steps % 16, wishes, since, position, before, edit seeds)
    expect seeds == expected.filter(seed => seed < position)
  }

  expect search_for(10_000, wishes, since, position, before, edit seeds) == before
  expect seeds == expected
}

test "an empty range is finished at once" {
  expect Search([], 5, 5).is_finished() and Search([], seed_count, seed_count).is_finished()
}

test "a range of just over a lap has twins, and one of a lap has none" {
  wishes = [wording.parse("the start")]
  (from, since) = (lap_size + 2, each(4, 5))
  var seeds = List<Seed>()
  expect search_for(100, wishes, since, from, from + 3, edit seeds) == from + 3
  expect seeds == [from, from + 1, from + 2].first_items(since - 2)
}
