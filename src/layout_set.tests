import sim

test "it agrees with a plain set, however full its pages are" (_run: u64) {
  highs = [0, page_count - 1, Sim.below(page_count)]
  spread = sim.one_of([40, 300, page_size])
  var layouts = LayoutSet(), plain = Set<u32>()
  for _ in 0..Sim.below(2000) {
    low = if Sim.below(2) == 0 { Sim.below(spread) } else { page_size - 1 - Sim.below(spread) }
    layout = u32(sim.one_of(highs) * page_size + low)
    expect layouts.add(layout) == plain.add(layout)
  }

  for layout in plain { expect not layouts.add(layout) }
}

test "a page only takes a bit for each layout once it has many" {
  var layouts = LayoutSet()
  for layout in 0..256 { expect layouts.add(u32(layout * 255)) }
  expect layouts.pages[0] is :few(_)
  expect layouts.add(1) and layouts.pages[0] is :many(_) and layouts.pages[1] is :few(_)
  for layout in 0..1000 {
    expect layouts.add(u32(layout)) == (layout % 255 != 0 and layout != 1)
  }
}
