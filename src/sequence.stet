// The random sequence that places landmarks: a linear congruential generator, modulo 2^32.

const multiplier: u32 = 0x915f_77f5
const increment: u32 = 0x3c6e_f35f

// Returns the draw that follows this one.
pub fn next(draw: u32) -> u32 { draw *% multiplier +% increment }

// Some number of steps along the sequence, taken at once.
pub data Jump { multiplier: u32 = 1, increment: u32 = 0 }

pub inline fn Jump.from(self, first: u32) -> u32 { first *% @multiplier +% @increment }

pub fn Jump.one_further(self) -> Jump {
  claim every first: u32 { result.from(first) == next(@from(first)) }

  Jump { multiplier: @multiplier *% multiplier, increment: next(@increment) }
}

// How many of a seed's lowest bits are known. The sequence never sees more than 32.
pub type Depth = Int where 0 <= it <= max_depth
pub const max_depth = 32

pub fn low_mask(depth: Depth) -> u32 { u32((1 << depth) - 1) }

// The weakness that the search is built on: carries only travel upward, so a draw's low bits
// depend on nothing but the seed's low bits.
pub proof fn low_bits_decide_low_bits(jump: Jump, first: u32, depth: Depth) {
  claim jump.from(first & low_mask(depth)) & low_mask(depth) == jump.from(first) & low_mask(depth)

  low_bits_of_product(first, jump.multiplier, depth)
}

proof fn low_bits_of_product(a: u32, b: u32, depth: Depth) {
  spec mask = low_mask(depth)
  claim ((a & mask) *% b) & mask == (a *% b) & mask

  // The two products differ by a multiple of 2^depth.
  spec period = 1 << depth
  prove a & mask == Int(a) % period
  prove Int(a) * b == Int(a & mask) * b + (Int(a) / period * b) * period
  prove (a *% b) & mask == (Int(a) * b) % period
  prove ((a & mask) *% b) & mask == (Int(a & mask) * b) % period
}
