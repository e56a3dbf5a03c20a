import ./helpers { plain_search }
import ./terrain { Seed, seed_count }
import ./wording

// Takes at most this many steps, adds the matches to `seeds`, and returns the position.
fn search_for(steps: Int, wishes: [Wish], from: Int, before: Int, edit seeds: List<Seed>) -> Int {
  var search = Search(wishes, from, before)
  for _ in 0..steps {
    if search.is_finished() { break }
    seeds.append(search.step(most: 1 + steps % 3))
  }

  search.position()
}

test "stopping anywhere and resuming gives the seeds of one run" (
  start: Seed,
  size: u8,
  stops: [u8; 4],
  is_on_foot: Bool,
) {
  wishes = [
    wording.parse(
      "a ruin with a spring within 12 {if is_on_foot { "on foot avoiding hills" } else { "" }}"
    ),
  ]
  before = min(start + 2 * Int(size), seed_count)
  expected = plain_search(wishes, start, before)
  var seeds = List<Seed>(), position = Int(start)
  for steps in stops {
    position = search_for(steps, wishes, position, before, edit seeds)
    expect seeds == expected.filter(seed => seed < position)
  }

  expect search_for(10_000, wishes, position, before, edit seeds) == before
  expect seeds == expected
}

test "an empty range is finished at once" {
  expect Search([], 5, 5).is_finished() and Search([], seed_count, seed_count).is_finished()
}
