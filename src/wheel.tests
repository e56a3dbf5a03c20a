test "a child's site is where its prefix's phase says" (site: SiteId, low: u16, middle: u16) {
  first = (u32(middle) << 16) | u32(low)
  jump = sites.all[site].jump
  for (wheels, first_bit) in [(all.coarse[..], coarse_bit), (all.fine[..], fine_bit)] {
    its_phase = phase(site, u16(jump.from(first) >> 16), first_bit)
    for child in 0..notches {
      draw = jump.from(first +% (u32(child) << first_bit))
      offset = sites.offset_of(draw & (63 << first_bit))
      notch = its_phase + child
      expect (wheels[site].xs[notch], wheels[site].ys[notch]) == (offset.x, offset.y)
      expect children_at(1 << (notch % notches), its_phase) == 1 << child
    }
  }
}

expect children_below(1, 20) == 1 and children_below(1 << 20, 20) == 1
expect children_below((1 << 20) + 1, 20) == 3 and children_below(1 << 48, 26) == u64.max_value()
