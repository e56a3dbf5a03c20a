// The random sequence that places landmarks: a linear congruential generator, modulo 2^32.

const multiplier: u32 = 0x915f_77f5
const increment: u32 = 0x3c6e_f35f

// Returns the draw that follows this one.
pub fn next(draw: u32) -> u32 { draw *% multiplier +% increment }
