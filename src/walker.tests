import clock { FakeClock }
import sim
import ./clause_order { strictest_first }
import ./helpers { any_seed, just_met_wish, plain_search, wish_on_foot }
import ./terrain { seed_count }
import ./wording

fn walked(wishes: [Wish], from: Position, before: Position) -> List<Seed> {
  var walker = Walker(strictest_first(wishes), from), seeds = List<Seed>(), position = from
  while position < before {
    batch = walker.sift(position, before)
    seeds.append(batch.seeds)
    position = batch.end
  }

  seeds
}

test "it finds what the plain search does, for wishes of both sorts" (size: u8) {
  seed = any_seed()
  wishes = List.filled_by(1 + Sim.below(3), i => if i == 1 {
    just_met_wish(seed)
  } else {
    wish_on_foot(seed)
  })

  (from, before) = (max(seed - size % 30, 0), min(seed + 1 + size % 30, seed_count))
  expect walked(wishes, from, before) == plain_search(wishes, from, before)
}

test "it finds what the plain search does, for any wish" (wished: Wish, from: u32) {
  expect walked([wished], from, Int(from) + 3) == plain_search([wished], from, Int(from) + 3)
}

test "a no clause on foot rejects nothing before its walks" {
  wishes = [wording.parse("the start on sea with no ruin within 255 on foot")]
  expect walked(wishes, 0, 50) == plain_search([wording.parse("the start on sea")], 0, 50)
}

test "batches grow while they're quick, and shrink to one seed while they're slow"
    with Clock = FakeClock { step: 1 } {
  var walker = Walker([wording.parse("the start with no lair within 3 on foot")], 0)
  var sizes = List<Int>(), position: Position = 0
  for step in [1, 1, 1, 900, 900, 900, 900, 900] {
    Clock.step = step
    end = walker.sift(position, seed_count).end
    sizes.push(end - position)
    position = end
  }

  expect sizes == [1, 2, 4, 8, 4, 2, 1, 1]
}

// By this clock all walks take as long as each other, and they're soon due to be put in order.
test "the walks that spend least on each rejection go first, in small batches again"
    with Clock = FakeClock { step: 1 } {
  texts = [
    "a ruin with no lair within 0 on foot",
    "a lair",
    "a ruin with a tower within 69 on foot and no lair within 70 on foot",
  ]
  wishes = texts.map(text => wording.parse(text))
  var walker = Walker(wishes, 0), position: Position = 0
  while walker.walks.checks[0].wish_number == 1 { position = walker.sift(position, 1000).end }
  expect walker.walks.checks.map(check => check.wish_number) == [3, 1]
    and walker.batch_size.next == 1
  expect walker.walks.checks[0].walks == wishes[2].clauses.reversed()
}

test "it finds what the plain search does, while its walks are put in order" (_run: u64)
    with Clock = FakeClock { step: 20 } {
  seed = any_seed()
  wishes = List.filled_by(1 + Sim.below(3), _ => wish_on_foot(seed))
  (from, before) = (max(seed - 20, 0), min(seed + 20, seed_count))
  expect walked(wishes, from, before) == plain_search(wishes, from, before)
}

test "its verdicts on scattered seeds are the plain search's" (size: u8) {
  seed = any_seed()
  wishes = [just_met_wish(seed), wish_on_foot(seed)].first_items(1 + Sim.below(2))

  // The seed's twins have its sites, so they often match too.
  seeds = List.filled_by(size % 70, i => match i % 3 {
    0 => seed
    1 => Seed((any_seed() >> 32 << 32) + u32.wrap(seed))
    else => any_seed()
  })

  walker = Walker(strictest_first(wishes), 0)
  var bench = Bench {}
  if walker.sifter.is_possible() {
    expect walker.verdicts(seeds, edit bench)
      == seeds.map(each => plain_search(wishes, each, each + 1) == [each])
  }
}
