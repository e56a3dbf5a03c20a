import sim
import ./helpers { any_seed, just_met_wish, plain_search, plan_for }
import ./terrain { seed_count }
import ./wording

fn scanned(wishes: [Wish], from: Position, before: Position) -> List<Seed> {
  var scanners = Crew<Scanner>.new(2)
  matches_on_all_cores(edit scanners, Plan.of(wishes) else return [], from, before)
}

test "it finds what the plain search does, across the end of a stretch" (size: u8) {
  seed = (any_seed().round_down(stretch_size) + Sim.below(9) - 4).clamp(0, seed_count - 1)
  wishes = List.filled_by(1 + Sim.below(3), _ => just_met_wish(seed))
  (from, before) = (max(seed - size % 50, 0), min(seed + 1 + size % 50, seed_count))
  expect scanned(wishes, from, before) == plain_search(wishes, from, before)
}

test "a wish about the start means the same in parts" (any_wish: Wish, from: u32) {
  wishes = [
    Wish { ..any_wish.straightened(), subject: wish.Thing { ..any_wish.subject, kind: :start } },
  ]
  expect scanned(wishes, from, Int(from) + 40) == plain_search(wishes, from, Int(from) + 40)
}

test "more seeds than there's room for at once" {
  wishes = [wording.parse("a ruin with a lair within 9 and no tower within 30")]
  expected = plain_search(wishes, 60_000, 75_000)
  var scanner = Scanner {}
  expect scanner.matches(plan_for(wishes), 60_000, 75_000) == expected
  expect scanned(wishes, 60_000, 75_000) == expected
  expect scanner.matches(plan_for([]), 5, 40_000) == List.filled_by(39_995, i => Seed(5 + i))
}

test "verdicts on as many seeds as there's room for, and then on fewer" {
  wishes = [wording.parse("a ruin with a lair within 9 and no tower within 30")]
  expected = Set.of(plain_search(wishes, seed_count - candidates.capacity, seed_count))
  var bench = Bench {}
  for size in [candidates.capacity, 33, 0] {
    seeds = List.filled_by(size, i => Seed(seed_count - 1 - i))
    expect verdicts(plan_for(wishes), seeds, edit bench) == seeds.map(seed => expected.has(seed))
  }
}
