data Multiples { factor: Int }

Multiples is Filter {
  spec fn keeps(self, seed: Seed) -> Bool { seed % @factor == 0 }
}

test "the kept seeds stay in order, however they're shared out" (seeds: List<Seed>, size: u8) {
  var crew = Crew<()>.new(4)
  filter = Multiples { factor: 3 }
  kept = keep_on_all_cores(
    edit crew,
    filter,
    seeds,
    1 + size % 5,
    () => (),
    (edit _, tried) => Piece(filter, tried, tried.filter(seed => seed % 3 == 0)),
  )

  expect kept == seeds.filter(seed => seed % 3 == 0)
}
