part of wheel

spec fn offset_at(multiplier: u32, first_bit: Int, notch: Int) -> Point {
  opaque

  require first_bit == coarse_bit or first_bit == fine_bit, 0 <= notch < notches

  sites.offset_of((multiplier *% (u32(notch) << first_bit)) & low_mask(first_bit + 6))
}

spec fn Wheel.is_of(self, site: Site, first_bit: Int) -> Bool {
  require first_bit == coarse_bit or first_bit == fine_bit

  every notch in 0..2 * notches {
    @at(notch) == offset_at(site.jump.multiplier, first_bit, notch % notches)
  }
}

spec fn six_bits(draw: u32, first_bit: Int) -> Int {
  require first_bit == coarse_bit or first_bit == fine_bit

  if first_bit == coarse_bit { draw / (1 << coarse_bit) % notches } else { draw / (1 << fine_bit) }
}

// From one child to the next, six bits of a draw go up by its multiplier.
proof fn coarse_bits_step(jump: sequence.Jump, first: u32, child: Int, bits: u32) {
  require 0 <= child < notches, (bits - first - (child << coarse_bit)) % (1 << fine_bit) == 0
  claim six_bits(jump.from(bits), coarse_bit)
    == (six_bits(jump.from(first), coarse_bit) + jump.multiplier * child) % notches
}

proof fn fine_bits_step(jump: sequence.Jump, first: u32, child: Int) {
  require 0 <= child < notches

  spec draw = jump.from(fine_child(first, child))
  claim six_bits(draw, fine_bit)
    == (six_bits(jump.from(first), fine_bit) + jump.multiplier * child) % notches
  claim draw & 0x03ff_ffff == jump.from(first) & 0x03ff_ffff
}

proof fn inverse_undoes_multiplier(site: SiteId) {
  spec jump = sites.all[site].jump
  claim if site == 0 {
    jump.multiplier == 0 and jump.increment == 0
  } else {
    jump.multiplier * inverses[site] % notches == 1
  }
}

// A child's notch has the six bits that its draw has.
proof fn phase_turns(site: SiteId, first: u32, first_bit: Int, child: Int, notch: Int) {
  require first_bit == coarse_bit or first_bit == fine_bit, 0 <= child < notches
  require notch == (phase_of(site, first, first_bit) + child) % notches

  spec jump = sites.all[site].jump
  claim jump.multiplier * notch % notches
    == (six_bits(jump.from(first), first_bit) + jump.multiplier * child) % notches

  inverse_undoes_multiplier(site)
  if site > 0 { phase_is_a_product(site, jump.from(first), first_bit) }
}

proof fn phase_is_a_product(site: SiteId, draw: u32, first_bit: Int) {
  require first_bit == coarse_bit or first_bit == fine_bit
  claim phase(site, u16(draw >> 16), first_bit)
    == six_bits(draw, first_bit) * inverses[site] % notches
}

proof fn offset_is_of_six_bits(multiplier: u32, first_bit: Int, notch: Int, draw: u32) {
  require first_bit == coarse_bit or first_bit == fine_bit, 0 <= notch < notches
  require six_bits(draw, first_bit) == multiplier * notch % notches
  claim offset_at(multiplier, first_bit, notch) == sites.offset_of(draw & (u32(63) << first_bit))

  prove (multiplier *% (u32(notch) << first_bit)) & low_mask(first_bit + 6)
    == (multiplier * notch % notches) << first_bit

  prove draw & (u32(63) << first_bit) == six_bits(draw, first_bit) << first_bit
}

proof fn offset_in_parts(draw: u32) {
  spec (whole, box) = (sites.offset_of(draw), sites.offset_of(draw & (u32(63) << coarse_bit)))
  spec inside = sites.offset_of(draw & (u32(63) << fine_bit))
  claim box == sites.offset_of(draw & 0x03ff_ffff) by bits
  claim whole.x == box.x + inside.x
    and whole.y == box.y + inside.y
    and inside.x < 8
    and inside.y < 8 by bits
}
