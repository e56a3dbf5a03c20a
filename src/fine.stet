// The sieve's second stage, which extends prefixes from 26 bits to 32. That settles every site's
// tile. The seeds that share such a prefix are a family, and differ only in terrain.
//
// It takes the anchors that the first stage left, and finds the neighbors whose boxes are near, for
// 32 prefixes at once. Each of those pairs is then tested in all of its 64 children at once.
import masks
import cpu/filters
import cpu/simd512
import ./coarse { Survivors, most_wishes }
import ./layout { Layout, Need }
import ./rows { Row, first_lanes, lanes, lanes_where, row_of }
import ./sites { Placer, Region, Regions, for_each_region }
import ./wheel { Children, fine_bit, notches }
import ./world { SiteId, region_count }

// Distances are compared in bytes, which have to hold twice this, with a box's slack to spare.
pub const furthest = 113

// More than this many of a wish's clauses would cost more to test here than they'd reject.
const most_needs = 4

// Returns the part of a wish's layout that a sieve can test.
pub fn testable_part(wished: Layout) -> Layout {
  claim can_test(result) and result.kind == wished.kind and result.anchors == wished.anchors
  claim every need in result.needs { wished.needs.has(need) }

  needs = wished.needs.filter(need => need.within <= furthest).first_items(most_needs).list()
  Layout { ..wished, needs }
}

pub spec fn can_test(wished: Layout) -> Bool {
  every need in wished.needs { need.within <= furthest }
}

pub const brood_size = 512
pub const most_families = 1024

// Each family's 32 bits, in halves, and the anchors that its sites allow for each wish.
pub data Families {
  size: FamilyCount = 0,
  lows: FamilyColumn = [0; most_families + lanes],
  middles: FamilyColumn = [0; most_families + lanes],
  anchors: [FamilyColumn; most_wishes] = [[0; most_families + lanes]; most_wishes],
}

type FamilyCount = Int where 0 <= it <= most_families
type FamilyColumn = [u16; most_families + lanes]
type Column = [u16; brood_size + lanes]
type PairColumn = [u16; region_count * brood_size + lanes]

// Some prefixes and their children, with the scratch space to test them in.
pub type Brood {
  pub readonly size: Size = 0,
  lows: Column = [0; brood_size + lanes],
  middles: Column = [0; brood_size + lanes],
  children: [Children; brood_size] = [0; brood_size],

  // Each child's anchors, by wish and then by prefix. If a wish has only one, it has no list.
  anchors: List<List<[Regions; notches]>>,
  tries: Tries = Tries {},
  pairs: Pairs = Pairs {},
}

// The prefixes in which one anchor is being tried. Sets of its children are kept by its notches.
data Tries {
  size: Size = 0,
  prefixes: Column = [0; brood_size + lanes],
  lows: Column = [0; brood_size + lanes],
  middles: Column = [0; brood_size + lanes],
  boxes: Column = [0; brood_size + lanes],
  phases: Column = [0; brood_size + lanes],
  passing: [Children; brood_size + lanes] = [0; brood_size + lanes],
  // Where it has more than so many neighbors, by try and then count.
  more_than: List<Children> = [],
}

// The neighbors whose boxes are near a try's.
data Pairs {
  size: Size = 0,
  tries: PairColumn = [0; region_count * brood_size + lanes],
  turns: PairColumn = [0; region_count * brood_size + lanes],  // Its site, and its lead in phase.
  // From the first near tile to its box.
  gaps: PairColumn = [0; region_count * brood_size + lanes],
}

pub fn Brood.new(wishes: [Layout]) -> Brood {
  anchors = wishes.map(
    wished => List.filled<[Regions; notches]>(
      if wished.anchors.is_power_of_two() { 0 } else { brood_size },
      [0; notches],
    )
  )
  Brood { anchors }
}

// Takes the last of the survivors, and finds their children that have an anchor for every wish.
pub simd fn Brood.sift(edit self, wishes: [Layout], edit survivors: Survivors, among: Children) {
  simd512.enable()
  size = min(survivors.size, brood_size)
  first = survivors.size - size
  (@size, survivors.size) = (size, first)
  firsts = survivors.firsts[first..first + size]
  for i in 0..size {
    (@lows[i], @middles[i], @children[i]) = (u16.wrap(firsts[i]), u16(firsts[i] >> 16), among)
  }

  for number, wished in wishes {
    var anchors: Column = [0; brood_size + lanes], at_any_anchor = [u64(0); brood_size]
    left = survivors.anchors[number][first..first + size]
    for i in 0..size {
      anchors[i] = if @children[i] == 0 { 0 } else { left[i] }
    }

    @anchors[number].first_items(size).fill([0; notches])
    for_each_region(wished.anchors, region => {
      site = sites.id(wished.kind, region)
      @begin_tries(site, anchors, region)
      for need in wished.needs {
        @pairs.find(@tries, region, need)
        @tries.keep_enough(site, @pairs, need)
      }

      @tries.record(region, edit @anchors[number], edit at_any_anchor)
    })

    for i in 0..size { @children[i] &= at_any_anchor[i] }
  }
}

const lane_numbers = row_of(lane => u16(lane))

inline fn row_at(column: [u16], at: Int) -> Row {
  part = column[at..at + lanes]
  row_of(lane => part[lane])
}

// Returns the packed corner of a site's box, from the top half of its draw.
inline fn box_of(placer: Placer, draw_top: u16) -> u16 { placer.tile_of(draw_top & 0x03ff) }

inline fn Brood.begin_tries(edit self, site: SiteId, anchors: Column, region: Region) {
  var size = 0
  for at in 0..@size by lanes {
    chosen = lanes_where(lane => anchors[at + lane] & (u16(1) << region) != 0)
    _ = filters.append_selected_u16(row_at(@lows, at), chosen, edit @tries.lows, size)
    _ = filters.append_selected_u16(row_at(@middles, at), chosen, edit @tries.middles, size)
    size = filters.append_selected_u16(
      row_of(lane => u16(at) +% lane_numbers[lane]),
      chosen,
      edit @tries.prefixes,
      size,
    )
  }

  placer = Placer(sites.all[site])
  for at in 0..size by lanes {
    (lows, middles) = (row_at(@tries.lows, at), row_at(@tries.middles, at))
    tops = row_of(lane => placer.draw_top(lows[lane], middles[lane]))
    for lane in 0..lanes { @tries.boxes[at + lane] = box_of(placer, tops[lane]) }
    for lane in 0..lanes {
      @tries.phases[at + lane] = wheel.phase(site, tops[lane], fine_bit)
    }

    for lane in 0..lanes { @tries.passing[at + lane] = u64.max_value() }
  }

  @tries.size = size
}

const box_slack: u16 = 7

inline fn Pairs.find(edit self, tries: Tries, region: Region, need: Need) {
  (within, width) = (u16(need.within), u16(2 * need.within) + 2 * box_slack)
  var size = 0
  for_each_region(need.neighbors[region], other => {
    site = sites.id(need.kind, other)
    placer = Placer(sites.all[site])
    for at in 0..tries.size by lanes {
      (lows, middles) = (row_at(tries.lows, at), row_at(tries.middles, at))
      (ours, our_phases) = (row_at(tries.boxes, at), row_at(tries.phases, at))
      tops = row_of(lane => placer.draw_top(lows[lane], middles[lane]))
      theirs = row_of(lane => box_of(placer, tops[lane]))
      across = row_of(lane => (theirs[lane] & 255) -% (ours[lane] & 255) +% within)
      down = row_of(lane => (theirs[lane] >> 8) -% (ours[lane] >> 8) +% within)
      near = first_lanes(tries.size - at) & lanes_where(
        lane => (across[lane] +% box_slack <= width) & (down[lane] +% box_slack <= width)
      )
      gaps = row_of(lane => (across[lane] & 255) | (down[lane] <<% 8))
      turns = row_of(
        lane => u16(site << 8)
          | ((wheel.phase(site, tops[lane], fine_bit) -% our_phases[lane]) % notches)
      )
      _ = filters.append_selected_u16(gaps, near, edit @gaps, size)
      _ = filters.append_selected_u16(turns, near, edit @turns, size)
      size = filters.append_selected_u16(
        row_of(lane => u16(at) +% lane_numbers[lane]),
        near,
        edit @tries,
        size,
      )
    }
  })

  @size = size
}

// Keeps the notches at which enough of a try's pairs are near.
inline fn Tries.keep_enough(edit self, site: SiteId, pairs: Pairs, need: Need) {
  // The usual counts get code of their own.
  match need.wanted {
    1 => @keep_at_least(1, site, pairs, u8(2 * need.within))
    2 => @keep_at_least(2, site, pairs, u8(2 * need.within))
    else => @keep_at_least(need.wanted, site, pairs, u8(2 * need.within))
  }
}

inline fn Tries.keep_at_least(edit self, wanted: Int, site: SiteId, pairs: Pairs, width: u8) {
  @more_than.clear()
  @more_than.grow_by(wanted * @size, 0)
  var our_xs = [u8(0); notches], our_ys = [u8(0); notches]
  for notch in 0..notches { our_xs[notch] = wheel.all.fine[site].xs[notch] }
  for notch in 0..notches { our_ys[notch] = wheel.all.fine[site].ys[notch] }
  edit counts = @more_than[..]
  for i in 0..pairs.size {
    (theirs, lead) = (wheel.all.fine[pairs.turns[i] >> 8], Int(pairs.turns[i] % notches))
    (across, down) = (u8.wrap(pairs.gaps[i]), u8(pairs.gaps[i] >> 8))
    near = masks.bitmask_x64(notch => {
      (theirs.xs[lead + notch] -% our_xs[notch] +% across <= width)
        & (theirs.ys[lead + notch] -% our_ys[notch] +% down <= width)
    })

    first = wanted * Int(pairs.tries[i])
    for count in reverse 1..wanted { counts[first + count] |= counts[first + count - 1] & near }
    counts[first] |= near
  }

  for i in 0..@size { @passing[i] &= counts[wanted * i + wanted - 1] }
}

// Adds the anchor's region to the children in which it passed.
inline fn Tries.record(
  self,
  region: Region,
  edit anchors: [[Regions; notches]],
  edit at_any_anchor: [Children],
) {
  bit = u16(1) << region
  for i in 0..@size {
    children = wheel.children_at(@passing[i], @phases[i])
    at_any_anchor[@prefixes[i]] |= children
    edit regions = anchors.get(@prefixes[i]) else continue
    for child in 0..notches {
      regions[child] = if (children >> child) & 1 != 0 {
        regions[child] | bit
      } else {
        regions[child]
      }
    }
  }
}

// Adds the children of the prefixes from `first` on, while there's room, and returns where it
// stopped.
pub simd fn Brood.add_families(
  self,
  wishes: [Layout],
  first: Size,
  edit families: Families,
) -> Size {
  simd512.enable()
  var prefix = first, size = families.size
  while prefix < @size and size <= most_families - notches {
    (earlier, later) = (u32.wrap(@children[prefix]), u32(@children[prefix] >> lanes))
    middle = size + earlier.count_ones()
    for number, wished in wishes {
      edit column = families.anchors[number]
      if @anchors[number].get(prefix) is some(anchors) {
        _ = filters.append_selected_u16(row_at(anchors, 0), earlier, edit column, size)
        _ = filters.append_selected_u16(row_at(anchors, lanes), later, edit column, middle)
      } else {
        for child in 0..notches { column[size + child] = wished.anchors }
      }
    }

    for child in 0..notches { families.lows[size + child] = @lows[prefix] }
    middles = row_of(lane => @middles[prefix] +% (u16(lane) << (fine_bit - 16)))
    later_middles = row_of(lane => middles[lane] +% (u16(lanes) << (fine_bit - 16)))
    _ = filters.append_selected_u16(middles, earlier, edit families.middles, size)
    size = filters.append_selected_u16(later_middles, later, edit families.middles, middle)
    prefix += 1
  }

  families.size = size
  prefix
}
