// Rows of 32 numbers, one in each vector lane. In a `simd fn`, each step of the arithmetic that's
// passed to these becomes one instruction.
import masks
import cpu/filters

pub const lanes = 32

pub type Lane = Int where 0 <= it < lanes
pub type Lanes = u32  // A set of lanes, with a bit for each.
pub type Row = [u16; lanes]

pub inline fn row_of(value: fn(Lane) -> u16) -> Row {
  var row = [u16(0); lanes]
  for lane in 0..lanes { row[lane] = value(lane) }
  row
}

pub inline fn row_at(column: [u16], at: Int) -> Row {
  require 0 <= at <= column.size - lanes
  claim every lane in 0..lanes { result[lane] == column[at + lane] }

  part = column[at..at + lanes]
  row_of(lane => part[lane])
}

pub inline fn lanes_where(is_set: fn(Lane) -> Bool) -> Lanes { masks.bitmask_x32(is_set) }

// Returns the first `count` lanes, or all of them if there aren't that many.
pub inline fn first_lanes(count: Int) -> Lanes {
  claim if count >= 0 {
    every lane in 0..lanes { has_bit(result, lane) == (lane < count) }
  }

  if count >= lanes { u32.max_value() } else { (u32(1) << count) - 1 }
}

// Looks a number up in a row, by the index's lowest five bits.
pub inline fn look_up(table: Row, index: u16) -> u16 { table[Int(index & 31)] }

// Packs the chosen lanes into a column from `at` on, and returns where they end. It may spoil the
// rest of a row's worth.
pub inline fn append_chosen(row: Row, chosen: Lanes, edit column: [u16], at: Size) -> Size {
  require at + lanes <= column.size
  claim result == at + size_of(chosen)
  claim every i in at..result { column[i] == row[nth_lane(chosen, i - at)] }
  claim every i in 0..column.size { at <= i < at + lanes or column[i] == (old column)[i] }

  end = filters.append_selected_u16(row, chosen, edit column, at)
  proof selected_by_rank(row, chosen)
  end
}

pub spec fn size_of(chosen: Lanes) -> Int {
  opaque

  claim 0 <= result <= lanes and result == chosen.count_ones()

  count_ones(chosen, lanes)
}

// Which lane is packed into this place,
pub spec fn nth_lane(chosen: Lanes, place: Int) -> Lane {
  opaque

  nth_below(chosen, place, lanes)
}

// and which place a chosen lane is packed into.
pub spec fn place_of(chosen: Lanes, lane: Lane) -> Int {
  opaque

  count_ones(chosen, lane)
}

pub proof fn just_the_chosen_are_packed(chosen: Lanes) {
  claim every place in 0..size_of(chosen) { has_bit(chosen, nth_lane(chosen, place)) }
  claim every lane in 0..lanes {
    if has_bit(chosen, lane) {
      0 <= place_of(chosen, lane) < size_of(chosen)
        and nth_lane(chosen, place_of(chosen, lane)) == lane
    }
  }
}

spec fn nth_below(chosen: Lanes, place: Int, end: Int) -> Lane {
  require 0 <= end <= lanes

  if end == 0 { return 0 }
  if place >= count_ones(chosen, end - 1) { end - 1 } else { nth_below(chosen, place, end - 1) }
}

proof fn selected_by_rank(row: Row, chosen: Lanes) {
  spec packed = filters.selected(row, chosen, lanes)
  claim packed.size == size_of(chosen)
  claim every place in 0..packed.size { packed[place] == row[nth_lane(chosen, place)] }

  ranks_below(row, chosen, lanes)
}

proof fn ranks_below(row: Row, chosen: Lanes, end: Int) {
  require 0 <= end <= lanes

  spec packed = filters.selected(row, chosen, end)
  claim packed.size == count_ones(chosen, end)
  claim every place in 0..packed.size {
    packed[place] == row[nth_below(chosen, place, end)]
      and has_bit(chosen, nth_below(chosen, place, end))
  }

  claim every lane in 0..end {
    if has_bit(chosen, lane) {
      count_ones(chosen, lane) < packed.size
        and nth_below(chosen, count_ones(chosen, lane), end) == lane
    }
  }

  if end > 0 { ranks_below(row, chosen, end - 1) }
}
