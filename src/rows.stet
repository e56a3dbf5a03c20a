// Rows of 32 numbers, one in each vector lane. In a `simd fn`, each step of the arithmetic that's
// passed to these becomes one instruction.
import masks

pub const lanes = 32

pub type Lane = Int where 0 <= it < lanes
pub type Lanes = u32  // A set of lanes, with a bit for each.
pub type Row = [u16; lanes]

pub inline fn row_of(value: fn(Lane) -> u16) -> Row {
  var row = [u16(0); lanes]
  for lane in 0..lanes { row[lane] = value(lane) }
  row
}

pub inline fn lanes_where(is_set: fn(Lane) -> Bool) -> Lanes { masks.bitmask_x32(is_set) }

// Returns the first `count` lanes, or all of them if there aren't that many.
pub inline fn first_lanes(count: Int) -> Lanes {
  claim if count >= 0 {
    every lane in 0..lanes { has_bit(result, lane) == (lane < count) }
  }

  if count >= lanes { u32.max_value() } else { (u32(1) << count) - 1 }
}

pub inline fn for_each_bit(bits: u64, visit: fn(Int)) {
  var left = bits
  while left != 0 {
    visit(left.trailing_zeros())
    left &= left - 1
  }
}

// Looks a number up in a row, by the index's lowest five bits.
pub inline fn look_up(table: Row, index: u16) -> u16 { table[Int(index & 31)] }
