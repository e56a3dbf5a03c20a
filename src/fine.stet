// The sieve's second stage, which extends prefixes from 26 bits to 32. That settles every site's
// tile, so such a prefix is a layout. The seeds that share one are a family, and differ only in
// terrain. Any two of them are twins (src/twins.stet).
//
// It takes the anchors that the first stage left, and finds the neighbors whose boxes are near, for
// 32 prefixes at once. Each of those pairs is then tested in all of its 64 children at once.
part proofs/fine

import masks
import cpu/simd512
import ./bit_sets { listed, members }
import ./coarse { Survivors, most_wishes }
import ./meaning
import ./rows { Lanes, Row, append_chosen, first_lanes, lanes, lanes_where, row_at, row_of }
import ./sites { Placer, Region, Regions, joined, unpacked }
import ./spacing { Need, Spacing, all_allow }
import ./wheel { Children, fine_bit, fine_child, notches }
import ./wish
import ./world { Kind, SiteId, region_count }

// Distances are compared in bytes, which have to hold twice this, with a box's slack to spare.
pub const furthest = 113

// More than this many of a wish's clauses would cost more to test here than they'd reject.
const most_needs = 4

// Returns the part of a wish's spacing that a sieve can test.
pub fn testable_part(wished: Spacing) -> Spacing {
  claim can_test(result) and result.kind == wished.kind and result.anchors == wished.anchors
  claim every need in result.needs { wished.needs.has(need) }

  needs = wished.needs.filter(need => need.within <= furthest).first_items(most_needs).list()
  Spacing { ..wished, needs }
}

pub spec fn can_test(wished: Spacing) -> Bool {
  every need in wished.needs { need.within <= furthest }
}

pub const brood_size = 512
pub const most_families = 1024

// Each family's 32 bits, in halves, and the anchors that its sites allow for each wish.
pub data Families {
  size: FamilyCount = 0,
  lows: FamilyColumn = [0; most_families + lanes],
  middles: FamilyColumn = [0; most_families + lanes],
  anchors: [FamilyColumn; most_wishes] = [[0; most_families + lanes]; most_wishes],
}

// The family has these bits, and all of the anchors that the wishes allow with them.
pub spec fn Families.is_of(self, i: Int, wishes: [Spacing], bits: u32) -> Bool {
  0 <= i < most_families + lanes
    and joined(@lows[i], @middles[i]) == bits
    and every number in 0..min(wishes.size, most_wishes) {
      wishes[number].is_covered(@anchors[number][i], bits)
    }
}

pub spec fn Families.has(self, wishes: [Spacing], bits: u32) -> Bool {
  any i in 0..@size { @is_of(i, wishes, bits) }
}

type FamilyCount = Int where 0 <= it <= most_families
type FamilyColumn = [u16; most_families + lanes]
type Column = [u16; brood_size + lanes]
type PairColumn = [u16; region_count * brood_size + lanes]

// Some prefixes and their children, with the scratch space to test them in.
pub type Brood {
  pub readonly size: Size = 0,
  lows: Column = [0; brood_size + lanes],
  middles: Column = [0; brood_size + lanes],
  children: [Children; brood_size] = [0; brood_size],

  // Each child's anchors, by wish and then by prefix. If a wish has only one, it has no list.
  anchors: List<List<[Regions; notches]>>,
  tries: Tries = Tries {},
  pairs: Pairs = Pairs {},
}

// The prefixes in which one anchor is being tried. Sets of its children are kept by its notches.
data Tries {
  size: Size = 0,
  prefixes: Column = [0; brood_size + lanes],
  lows: Column = [0; brood_size + lanes],
  middles: Column = [0; brood_size + lanes],
  boxes: Column = [0; brood_size + lanes],
  phases: Column = [0; brood_size + lanes],
  passing: [Children; brood_size + lanes] = [0; brood_size + lanes],
  // Where it has more than so many neighbors, by try and then count.
  more_than: List<Children> = [],
}

// The neighbors whose boxes are near a try's.
data Pairs {
  size: Size = 0,
  tries: PairColumn = [0; region_count * brood_size + lanes],
  turns: PairColumn = [0; region_count * brood_size + lanes],  // Its site, and its lead in phase.
  // From the first near tile to its box.
  gaps: PairColumn = [0; region_count * brood_size + lanes],
}

pub fn Brood.new(wishes: [Spacing]) -> Brood {
  claim result.size == 0

  anchors = wishes.map(
    wished => List.filled<[Regions; notches]>(
      if wished.anchors.is_power_of_two() { 0 } else { brood_size },
      [0; notches],
    )
  )
  Brood { anchors }
}

// The prefix has a child with these bits, with all of the anchors that the wishes allow.
pub spec fn Brood.leads_to(self, prefix: Int, wishes: [Spacing], bits: u32) -> Bool {
  0 <= prefix < brood_size and any child in 0..notches {
    bits == fine_child(joined(@lows[prefix], @middles[prefix]), child)
      and has_bit(@children[prefix], child)
      and every number in 0..min(wishes.size, @anchors.size) {
        has_anchors(@anchors[number], prefix, child, wishes[number], bits)
      }
  }
}

pub spec fn Brood.has(self, first: Int, wishes: [Spacing], bits: u32) -> Bool {
  any prefix in first..@size { @leads_to(prefix, wishes, bits) }
}

// Takes the last of the survivors, and finds their children that have an anchor for every wish.
pub simd fn Brood.sift(edit self, wishes: [Spacing], edit survivors: Survivors, among: Children) {
  require wishes.size <= most_wishes, wishes.size == @anchors.size
  require wishes.all(wished => wished.needs.all(need => need.within <= furthest))
  claim survivors.firsts == (old survivors).firsts and survivors.anchors == (old survivors).anchors
  claim survivors.size + @size == (old survivors).size
    and @size == min((old survivors).size, brood_size)
  claim every base: u32 {
    every bits: u32 {
      if (old survivors).has(wishes, base, bits)
          and all_allow(wishes, bits)
          and has_bit(among, (bits -% base) >> fine_bit) {
        survivors.has(wishes, base, bits) or @has(0, wishes, bits)
      }
    }
  }

  simd512.enable()
  size = min(survivors.size, brood_size)
  first = survivors.size - size
  (@size, survivors.size) = (size, first)
  firsts = survivors.firsts[first..first + size]
  for i in 0..size {
    (@lows[i], @middles[i], @children[i]) = (u16.wrap(firsts[i]), u16(firsts[i] >> 16), among)
  }

  for number, wished in wishes {
    var anchors: Column = [0; brood_size + lanes], at_any_anchor = [u64(0); brood_size]
    left = survivors.anchors[number][first..first + size]
    for i in 0..size {
      anchors[i] = if @children[i] == 0 { 0 } else { left[i] }
    }

    spec (had_children, had_anchors) = (@children, @anchors)
    @anchors[number].first_items(size).fill([0; notches])
    try_anchors(
      wished,
      @lows,
      @middles,
      size,
      anchors,
      edit @tries,
      edit @pairs,
      edit @anchors[number],
      edit at_any_anchor,
    )
    for i in 0..size { @children[i] &= at_any_anchor[i] }
    proof one_more_is_sifted(
      had_children, had_anchors, self, survivors, wishes, number, among, anchors, at_any_anchor,
    )
  }

  proof survivors_go_on(old survivors, survivors, self, wishes, among)
}

// Tries each prefix's anchors, and records the children in which they have enough neighbors.
inline fn try_anchors(
  wished: Spacing,
  lows: Column,
  middles: Column,
  size: Size,
  anchors: Column,
  edit tries: Tries,
  edit pairs: Pairs,
  edit by_child: List<[Regions; notches]>,
  edit at_any_anchor: [Children; brood_size],
) {
  proved require size <= brood_size, can_test(wished)
  claim every region in 0..region_count {
    has_recorded(by_child, at_any_anchor, wished, region, lows, middles, size, anchors)
  }

  for region in members(wished.anchors) {
    invariant every done in 0..region_count {
      has_bit(_rest.left, done)
        or has_recorded(by_child, at_any_anchor, wished, done, lows, middles, size, anchors)
    }

    site = sites.id(wished.kind, region)
    tries.choose(lows, middles, size, anchors, region)
    tries.place(site)
    for need in wished.needs {
      pairs.find(tries, wished.kind, region, need)
      tries.keep_enough(site, pairs, need)
    }

    spec (had_anchors, had_children) = (by_child, at_any_anchor)
    tries.record(region, edit by_child, edit at_any_anchor)
    proof tries_are_recorded(
      tries, had_anchors, had_children, by_child, at_any_anchor, wished, region, lows, middles,
      size, anchors,
    )
  }
}

const lane_numbers = row_of(lane => u16(lane))

inline fn numbers_from(first: Int) -> Row {
  require 0 <= first <= brood_size
  claim every lane in 0..lanes { result[lane] == first + lane }

  row_of(lane => u16(first) +% lane_numbers[lane])
}

// Where a site is in a row of prefixes: the packed corner of its box, and its phase.
data Spots { boxes: Row, phases: Row }

inline fn spots_of(site: SiteId, placer: Placer, lows: Row, middles: Row) -> Spots {
  proved require placer == Placer(sites.all[site])
  claim every lane in 0..lanes {
    is_spot(result.boxes[lane], result.phases[lane], site, joined(lows[lane], middles[lane]))
  } by {
    spot_is_right(site, lows[lane], middles[lane])
  }

  tops = row_of(lane => placer.draw_top(lows[lane], middles[lane]))
  Spots {
    boxes: row_of(lane => placer.tile_of(tops[lane] & 0x03ff)),
    phases: row_of(lane => wheel.phase(site, tops[lane], fine_bit)),
  }
}

// Starts again with the prefixes that have this anchor.
inline fn Tries.choose(
  edit self,
  lows: Column,
  middles: Column,
  count: Size,
  anchors: Column,
  region: Region,
) {
  proved require count <= brood_size
  claim @size <= brood_size
  claim every prefix in 0..count {
    if has_bit(anchors[prefix], region) { @has(@size, prefix, lows, middles) }
  }

  var size: Size = 0, at: Size = 0
  while at < count {
    invariant size <= at <= brood_size and at % lanes == 0
    invariant every prefix in 0..at {
      if has_bit(anchors[prefix], region) { @has(size, prefix, lows, middles) }
    }

    spec (before, begin) = (self, size)
    chosen = lanes_where(lane => anchors[at + lane] & (u16(1) << region) != 0)
    _ = append_chosen(row_at(lows, at), chosen, edit @lows, size)
    _ = append_chosen(row_at(middles, at), chosen, edit @middles, size)
    size = append_chosen(numbers_from(at), chosen, edit @prefixes, size)
    proof chosen_are_tried(before, self, begin, at, chosen, lows, middles)

    at += lanes
  }

  @size = size
}

// Finds where the anchor is in each try. All of its notches pass so far.
inline fn Tries.place(edit self, site: SiteId) {
  proved require @size <= brood_size
  claim every i in 0..@size {
    is_spot(@boxes[i], @phases[i], site, @first(i)) and @passing[i] == u64.max_value()
  }

  placer = Placer(sites.all[site])
  var at: Size = 0
  while at < @size {
    spots = spots_of(site, placer, row_at(@lows, at), row_at(@middles, at))
    for lane in 0..lanes { @boxes[at + lane] = spots.boxes[lane] }
    for lane in 0..lanes { @phases[at + lane] = spots.phases[lane] }
    for lane in 0..lanes { @passing[at + lane] = u64.max_value() }

    at += lanes
  }
}

const box_slack: u16 = 7

inline fn Pairs.find(edit self, tries: Tries, subject: Kind, region: Region, need: Need) {
  spec anchor = sites.id(subject, region)
  proved require need.within <= furthest, tries.are_placed(anchor)
  claim every i in 0..tries.size {
    every child in 0..notches {
      @tally(@size, anchor, need.within, i, tries.notch(i, child))
        >= need.sites_near(subject, region, tries.child(i, child))
    }
  }

  var size: Size = 0
  for other in members(need.neighbors[region]) {
    invariant every i in 0..tries.size {
      every child in 0..notches {
        @tally(size, anchor, need.within, i, tries.notch(i, child)) + _rest.remaining()
            .count(each => need.is_near(subject, region, each, tries.child(i, child)))
          >= listed(need.neighbors[region])
            .count(each => need.is_near(subject, region, each, tries.child(i, child)))
      }
    }

    size = @add(size, tries, proof_only(anchor), sites.id(need.kind, other), need.within)
    prove every bits: u32 {
      if need.is_near(subject, region, other, bits) {
        are_near(anchor, sites.id(need.kind, other), need.within, bits)
      }
    } by {
      unfold meaning.tile_of(subject, region, bits)
      unfold meaning.tile_of(need.kind, other, bits)
    }
  }

  spec listed_pairs = self
  @size = size
  prove every i in 0..tries.size {
    every child in 0..notches {
      @tally(size, anchor, need.within, i, tries.notch(i, child))
        >= need.sites_near(subject, region, tries.child(i, child))
    }
  } by {
    unfold need.sites_near(subject, region, tries.child(i, child))
    tally_stays(listed_pairs, self, size, anchor, need.within, i, tries.notch(i, child))
  }
}

// Adds one neighbor's pairs from `first` on, and returns where they end.
inline fn Pairs.add(
  edit self,
  first: Size,
  tries: Tries,
  anchor: ProofOnly<SiteId>,
  site: SiteId,
  within: wish.Steps,
) -> Size {
  proved require within <= furthest, tries.are_placed(anchor)
  claim @has_added(result, old self, first, tries, tries.size, anchor, site, within)

  (reach, width) = (u16(within), u16(2 * within) + 2 * box_slack)
  placer = Placer(sites.all[site])
  var size = first, at: Size = 0
  while at < tries.size {
    (ours, our_phases) = (row_at(tries.boxes, at), row_at(tries.phases, at))
    theirs = spots_of(site, placer, row_at(tries.lows, at), row_at(tries.middles, at))
    across = row_of(lane => (theirs.boxes[lane] & 255) -% (ours[lane] & 255) +% reach)
    down = row_of(lane => (theirs.boxes[lane] >> 8) -% (ours[lane] >> 8) +% reach)
    near = first_lanes(tries.size - at) & lanes_where(
      lane => (across[lane] +% box_slack <= width) & (down[lane] +% box_slack <= width)
    )
    gaps = row_of(lane => (across[lane] & 255) | (down[lane] <<% 8))
    turns = row_of(lane => u16(site << 8) | ((theirs.phases[lane] -% our_phases[lane]) % notches))
    prove every lane in 0..lanes {
      every child in 0..notches {
        if at + lane < tries.size
            and are_near(anchor, site, within, tries.child(at + lane, child)) {
          has_bit(near, lane)
            and is_near_at(anchor, within, turns[lane], gaps[lane], tries.notch(at + lane, child))
        }
      }
    } by {
      near_pair_passes(
        anchor,
        site,
        within,
        tries.first(at + lane),
        child,
        ours[lane],
        our_phases[lane],
        theirs.boxes[lane],
        theirs.phases[lane],
      )
    }

    spec (before, begin) = (self, size)
    _ = append_chosen(gaps, near, edit @gaps, size)
    _ = append_chosen(turns, near, edit @turns, size)
    size = append_chosen(numbers_from(at), near, edit @tries, size)
    proof row_is_added(
      old self,
      first,
      before,
      begin,
      self,
      tries,
      at,
      anchor,
      site,
      within,
      near,
      turns,
      gaps,
    )
    at += lanes
  }

  size
}

// Keeps the notches at which enough of a try's pairs are near.
inline fn Tries.keep_enough(edit self, site: SiteId, pairs: Pairs, need: Need) {
  proved require @size <= brood_size, need.within <= furthest
  claim keeps_tallied(@passing, old @passing, @size, need.wanted, site, pairs, need.within)

  // The usual counts get code of their own.
  match need.wanted {
    1 => @keep_at_least(1, site, pairs, need.within)
    2 => @keep_at_least(2, site, pairs, need.within)
    else => @keep_at_least(need.wanted, site, pairs, need.within)
  }
}

inline fn Tries.keep_at_least(
  edit self,
  wanted: wish.Count,
  site: SiteId,
  pairs: Pairs,
  within: wish.Steps,
) {
  proved require @size <= brood_size, within <= furthest
  claim keeps_tallied(@passing, old @passing, @size, wanted, site, pairs, within)

  @more_than.clear()
  @more_than.grow_by(wanted * @size, 0)
  width = u8(2 * within)
  var our_xs = [u8(0); notches], our_ys = [u8(0); notches]
  for notch in 0..notches { our_xs[notch] = wheel.all.fine[site].xs[notch] }
  for notch in 0..notches { our_ys[notch] = wheel.all.fine[site].ys[notch] }
  edit counts = @more_than[..]
  for i in 0..pairs.size {
    invariant pairs.are_counted(i, counts, wanted, site, within)

    (theirs, lead) = (wheel.all.fine[pairs.turns[i] >> 8], Int(pairs.turns[i] % notches))
    (across, down) = (u8.wrap(pairs.gaps[i]), u8(pairs.gaps[i] >> 8))
    near = masks.bitmask_x64(notch => {
      (theirs.xs[lead + notch] -% our_xs[notch] +% across <= width)
        & (theirs.ys[lead + notch] -% our_ys[notch] +% down <= width)
    })

    prove every notch in 0..notches {
      has_bit(near, notch) == is_near_at(site, within, pairs.turns[i], pairs.gaps[i], notch)
    }

    spec before = counts
    count_one_more(edit counts, wanted * Int(pairs.tries[i]), wanted, near)
    proof pair_is_counted(pairs, i, before, counts, wanted, site, within, near)
  }

  for i in 0..@size { @passing[i] &= counts[wanted * i + wanted - 1] }
}

// `counts[first + n]` has the notches at which over n of a try's pairs so far are near.
inline fn count_one_more(edit counts: [Children], first: Size, wanted: wish.Count, near: Children) {
  claim first + wanted <= counts.size
    and are_raised(counts, old counts, first, first + wanted, first, near)

  for count in reverse 1..wanted {
    invariant count == wanted or first + wanted <= counts.size

    counts[first + count] |= counts[first + count - 1] & near
  }

  counts[first] |= near
}

// Adds the anchor's region to the children in which it passed.
inline fn Tries.record(
  self,
  region: Region,
  edit anchors: [[Regions; notches]],
  edit at_any_anchor: [Children; brood_size],
) {
  proved require @size <= brood_size
  claim have_grown(anchors, at_any_anchor, old anchors, old at_any_anchor)
  claim @are_recorded(@size, region, anchors, at_any_anchor)

  bit = u16(1) << region
  for i in 0..@size {
    (prefix, children) = (Int(@prefixes[i]), wheel.children_at(@passing[i], @phases[i]))
    at_any_anchor[prefix] |= children
    if prefix < anchors.size { add_region(edit anchors[prefix], bit, children) }
  }
}

inline fn add_region(edit by_child: [Regions; notches], bit: Regions, children: Children) {
  claim every child in 0..notches {
    by_child[child]
      == if has_bit(children, child) { (old by_child)[child] | bit } else { (old by_child)[child] }
  }

  for child in 0..notches {
    by_child[child] = if (children >> child) & 1 != 0 {
      by_child[child] | bit
    } else {
      by_child[child]
    }
  }
}

// Adds the children of the prefixes from `first` on, while there's room, and returns where it
// stopped.
pub simd fn Brood.add_families(
  self,
  wishes: [Spacing],
  first: Size,
  edit families: Families,
) -> Size {
  require wishes.size <= most_wishes, wishes.size == @anchors.size
  claim every bits: u32 {
    if (old families).has(wishes, bits) or @has(first, wishes, bits) {
      families.has(wishes, bits) or @has(result, wishes, bits)
    }
  }

  simd512.enable()
  var prefix = first
  while prefix < @size and families.size <= most_families - notches {
    spec before = families
    @add_children(wishes, prefix, edit families)
    proof children_are_families(self, wishes, prefix, before, families)
    prefix += 1
  }

  prefix
}

inline fn Brood.add_children(self, wishes: [Spacing], prefix: Size, edit families: Families) {
  require prefix < brood_size
  proved require wishes.size <= most_wishes,
    wishes.size == @anchors.size,
    families.size <= most_families - notches
  claim @are_added(wishes, prefix, old families, families)

  (size, children) = (families.size, @children[prefix])
  for number, wished in wishes {
    invariant every done in 0..number {
      @has_column(wishes[done], done, prefix, families.anchors[done], size)
    }

    edit column = families.anchors[number]
    if @anchors[number].get(prefix) is some(anchors) {
      _ = append_children(row_at(anchors, 0), row_at(anchors, lanes), children, edit column, size)
    } else {
      for child in 0..notches { column[size + child] = wished.anchors }
    }
  }

  for child in 0..notches { families.lows[size + child] = @lows[prefix] }
  middles = row_of(lane => @middles[prefix] +% (u16(lane) << (fine_bit - 16)))
  later_middles = row_of(lane => middles[lane] +% (u16(lanes) << (fine_bit - 16)))
  families.size = append_children(middles, later_middles, children, edit families.middles, size)
}

// Packs the chosen of 64 children's numbers into a column, and returns where they end.
inline fn append_children(
  earlier: Row,
  later: Row,
  chosen: Children,
  edit column: FamilyColumn,
  at: Size,
) -> Size {
  proved require at <= most_families - notches
  claim result == at + children_in(chosen) and agree_before(column, old column, at)
  claim every child in 0..notches {
    if has_bit(chosen, child) {
      column[at + place_of(chosen, child)]
        == if child < lanes { earlier[child] } else { later[child - lanes] }
    }
  } by {
    child_has_a_place(chosen, child)
  }

  middle = append_chosen(earlier, u32.wrap(chosen), edit column, at)
  append_chosen(later, u32(chosen >> lanes), edit column, middle)
}
