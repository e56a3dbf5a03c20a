test "a harvest hands out its matches in order, in runs of any size" (
  from: u32,
  places: List<(u8, u32)>,
  most: u8,
) {
  seeds = Set.of(places.map(((lap, offset)) => Seed(Int(from) + Int(lap % 70) * lap_size + offset)))
    .keys()
    .sorted()
  window = Window { from, before: (seeds.last() else Seed(from)) + 1 }
  var laps = Map<(Int, u32), u32>()
  for seed in reverse seeds {
    lap = (seed - from) / lap_size
    laps.get_or_insert((lap.round_down(32), u32.wrap(seed - from)), 0) |= u32(1) << (lap % 32)
  }

  var harvest = Harvest(window)
  harvest.add(laps.map(((first, offset), bits) => Hit(first, offset, bits)))
  var handed_out = List<Seed>()
  while not harvest.is_finished() {
    handed_out.append(harvest.next_matches(1 + most % 5))
    expect handed_out == seeds.filter(seed => seed < harvest.position())
  }

  expect handed_out == seeds and harvest.position() == window.before
}

test "a lap may have thousands of hits" {
  var harvest = Harvest(Window { from: 7, before: 2 * lap_size })
  harvest.add(List.filled_by(3001, i => Hit(0, u32(3000 - i), u32(1 + i % 3))))
  expect harvest.next_matches(10_000)
    == List.filled_by(3001, i => Seed(7 + i)).filter(seed => (3007 - seed) % 3 != 1)
      + List
        .filled_by(3001, i => Seed(lap_size + 7 + i))
        .filter(seed => (lap_size + 3007 - seed) % 3 != 0)
}
