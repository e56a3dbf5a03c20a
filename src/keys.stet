// The terrain keys of 32 seeds, which all move on by the same step.
import ./rows { Row, lanes }

// A key begins as its seed times this, so a step only adds to that product.
const multiplier: u64 = 0x9e37_79b9_7f4a_7c15
const half = lanes / 2

// The even lanes' products come first. Their keys then take fewer shuffles to put in rows.
pub type Keys { products: [u64; lanes], pub readonly lows: Row, pub readonly highs: Row }

pub inline fn Keys.new(first: u64, offsets: [u32; lanes]) -> Keys {
  var dealt = [u32(0); lanes], products = [u64(0); lanes]
  for i in 0..lanes { dealt[i] = offsets[i % half * 2 + i / half] }
  for i in 0..lanes { products[i] = (first +% u64(dealt[i])) *% multiplier }
  Keys.of(products)
}

pub inline fn Keys.after(self, step: u64) -> Keys {
  var products = @products
  for i in 0..lanes { products[i] +%= step *% multiplier }
  Keys.of(products)
}

inline fn Keys.of(products: [u64; lanes]) -> Keys {
  var keys = [u32(0); lanes], lows = [u32(0); half], highs = [u32(0); half]
  for i in 0..lanes {
    keys[i] = u32(((products[i] ^ (products[i] >> 32)) *% 0xbf58_476d_1ce4_e5b9) >> 32)
  }

  for i in 0..half { lows[i] = (keys[i] & 0xffff) | (keys[half + i] <<% 16) }
  for i in 0..half { highs[i] = (keys[i] >> 16) | (keys[half + i] & 0xffff_0000) }
  Keys { products, lows: split(lows), highs: split(highs) }
}

// This takes no instructions, since both are the same bytes.
inline fn split(pairs: [u32; half]) -> Row {
  var row = [u16(0); lanes]
  for i in 0..half {
    row[2 * i] = u16.wrap(pairs[i])
    row[2 * i + 1] = u16(pairs[i] >> 16)
  }

  row
}
