test "a harvest hands out its matches in order, in runs of any size" (
  from: u32,
  places: List<(u8, u32)>,
  most: u8,
) {
  seeds = Set.of(places.map(((lap, offset)) => Seed(Int(from) + Int(lap % 40) * lap_size + offset)))
    .keys()
    .sorted()
  window = Window { from, before: (seeds.last() else Seed(from)) + 1 }
  var laps = Map<(Int, u32), u16>()
  for seed in reverse seeds {
    lap = (seed - from) / lap_size
    laps.get_or_insert((lap.round_down(16), u32.wrap(seed - from)), 0) |= u16(1) << (lap % 16)
  }

  var harvest = Harvest(window, laps.map(((first, offset), bits) => hit(first, offset, bits)))
  var handed_out = List<Seed>()
  while not harvest.is_finished() {
    handed_out.append(harvest.next_matches(1 + most % 5))
    expect handed_out == seeds.filter(seed => seed < harvest.position())
  }

  expect handed_out == seeds and harvest.position() == window.before
}
