// The terrain keys of 32 seeds, which all move on by the same step.
import ./meaning
import ./rows { Lane, Row, lanes }
import ./terrain { Key, Seed }

// A key begins as its seed times this, so a step only adds to that product.
const multiplier: u64 = 0x9e37_79b9_7f4a_7c15
const half = lanes / 2

// The even lanes' products come first. Their keys then take fewer shuffles to put in rows.
pub type Keys { products: [u64; lanes], pub readonly lows: Row, pub readonly highs: Row }
  claim every lane in 0..lanes {
    Key { low: @lows[lane], high: @highs[lane] } == key_of(@products[place_of(lane)])
  }

spec fn place_of(lane: Lane) -> Lane { lane / 2 + lane % 2 * half }

spec fn key_of(product: u64) -> Key {
  mixed = (product ^ (product >> 32)) *% 0xbf58_476d_1ce4_e5b9
  Key { low: u16.wrap(mixed >> 32), high: u16(mixed >> 48) }
}

// The lane has this seed's key. Steps may take it past the last seed.
pub spec fn Keys.is_at(self, lane: Lane, seed: u64) -> Bool {
  @products[place_of(lane)] == seed *% multiplier
}

pub proof fn lane_has_its_seeds_key(keys: Keys, lane: Lane, seed: Seed) {
  require keys.is_at(lane, u64(seed))
  claim Key { low: keys.lows[lane], high: keys.highs[lane] } == meaning.origin_of(seed).key
}

pub inline fn Keys.new(first: u64, offsets: [u32; lanes]) -> Keys {
  claim every lane in 0..lanes { result.is_at(lane, first +% u64(offsets[lane])) }

  var dealt = [u32(0); lanes], products = [u64(0); lanes]
  for i in 0..lanes { dealt[i] = offsets[i % half * 2 + i / half] }
  for i in 0..lanes { products[i] = (first +% u64(dealt[i])) *% multiplier }
  Keys.of(products)
}

pub inline fn Keys.after(self, step: u64) -> Keys {
  claim every lane in 0..lanes {
    every seed: u64 {
      if @is_at(lane, seed) { result.is_at(lane, seed +% step) }
    }
  }

  var products = @products
  for i in 0..lanes { products[i] +%= step *% multiplier }
  Keys.of(products)
}

inline fn Keys.of(products: [u64; lanes]) -> Keys {
  claim result.products == products

  var keys = [u32(0); lanes], lows = [u32(0); half], highs = [u32(0); half]
  for i in 0..lanes {
    keys[i] = u32(((products[i] ^ (products[i] >> 32)) *% 0xbf58_476d_1ce4_e5b9) >> 32)
  }

  for i in 0..half { lows[i] = (keys[i] & 0xffff) | (keys[half + i] <<% 16) }
  for i in 0..half { highs[i] = (keys[i] >> 16) | (keys[half + i] & 0xffff_0000) }
  prove every i in 0..lanes {
    Key { low: u16.wrap(keys[i]), high: u16(keys[i] >> 16) } == key_of(products[i])
  }

  prove every i in 0..half {
    u16.wrap(lows[i]) == u16.wrap(keys[i]) and lows[i] >> 16 == u16.wrap(keys[half + i])
  }

  prove every i in 0..half {
    u16.wrap(highs[i]) == keys[i] >> 16 and highs[i] >> 16 == keys[half + i] >> 16
  }

  Keys { products, lows: split(lows), highs: split(highs) }
}

// This takes no instructions, since both are the same bytes.
inline fn split(pairs: [u32; half]) -> Row {
  claim every lane in 0..lanes {
    result[lane]
      == if lane % 2 == 0 { u16.wrap(pairs[lane / 2]) } else { u16(pairs[lane / 2] >> 16) }
  }

  var row = [u16(0); lanes]
  for i in 0..half {
    row[2 * i] = u16.wrap(pairs[i])
    row[2 * i + 1] = u16(pairs[i] >> 16)
  }

  row
}
