part of fine

spec fn are_near(anchor: SiteId, neighbor: SiteId, within: Int, bits: u32) -> Bool {
  sites.are_near(world.tile_at(bits, anchor), world.tile_at(bits, neighbor), within)
}

spec fn is_spot(box: u16, phase: u16, site: SiteId, first: u32) -> Bool {
  unpacked(box) == wheel.box_of(site, first) and phase == wheel.phase_of(site, first, fine_bit)
}

proof fn spot_is_right(site: SiteId, low: u16, middle: u16) {
  spec (placer, top) = (Placer(sites.all[site]), Placer(sites.all[site]).draw_top(low, middle))
  claim is_spot(
    placer.tile_of(top & 0x03ff),
    wheel.phase(site, top, fine_bit),
    site,
    joined(low, middle),
  )

  spec draw = sites.all[site].jump.from(joined(low, middle))
  sites.placer_finds_draw(sites.all[site], low, middle)
  prove top & 0x03ff == u16((draw & 0x03ff_ffff) >> 16)
  sites.draw_top_decides_tile(sites.all[site], draw & 0x03ff_ffff)
  unfold wheel.box_of(site, joined(low, middle))
}

spec fn Tries.first(self, i: Int) -> u32 {
  if 0 <= i < brood_size + lanes { joined(@lows[i], @middles[i]) } else { 0 }
}

spec fn Tries.child(self, i: Int, child: Int) -> u32 { fine_child(@first(i), child) }

spec fn Tries.notch(self, i: Int, child: Int) -> Int {
  claim 0 <= result < notches

  if 0 <= i < brood_size + lanes { (@phases[i] + child).floor_mod(notches) } else { 0 }
}

spec fn Tries.are_placed(self, site: SiteId) -> Bool {
  @size <= brood_size and every i in 0..@size { is_spot(@boxes[i], @phases[i], site, @first(i)) }
}

spec fn Tries.has(self, end: Int, prefix: Int, lows: Column, middles: Column) -> Bool {
  0 <= prefix < brood_size + lanes and any i in 0..min(end, brood_size + lanes) {
    @prefixes[i] == prefix and @lows[i] == lows[prefix] and @middles[i] == middles[prefix]
  }
}

// Each try still has every child in which the anchor is allowed.
spec fn Tries.keep_allowed(self, wished: Spacing, region: Int) -> Bool {
  @size <= brood_size and every i in 0..@size {
    every child in 0..notches {
      if wished.allows(region, @child(i, child)) { has_bit(@passing[i], @notch(i, child)) }
    }
  }
}

proof fn chosen_are_tried(
  before: Tries,
  after: Tries,
  begin: Int,
  at: Int,
  chosen: Lanes,
  lows: Column,
  middles: Column,
) {
  spec end = begin + rows.size_of(chosen)

  require 0 <= begin <= at < brood_size
  require every i in 0..begin {
    after.prefixes[i] == before.prefixes[i]
      and after.lows[i] == before.lows[i]
      and after.middles[i] == before.middles[i]
  }

  require every i in begin..end {
    after.prefixes[i] == at + rows.nth_lane(chosen, i - begin)
      and after.lows[i] == lows[at + rows.nth_lane(chosen, i - begin)]
      and after.middles[i] == middles[at + rows.nth_lane(chosen, i - begin)]
  }

  claim every prefix in 0..at {
    if before.has(begin, prefix, lows, middles) { after.has(end, prefix, lows, middles) }
  }

  claim every prefix in at..at + lanes {
    if has_bit(chosen, prefix - at) { after.has(end, prefix, lows, middles) }
  } by {
    rows.just_the_chosen_are_packed(chosen)
  }
}

// The test that a pair is given at one of the anchor's notches.
spec fn is_near_at(anchor: SiteId, within: Int, turn: u16, gap: u16, notch: Int) -> Bool {
  opaque

  if turn >> 8 >= world.site_count or notch < 0 or notch >= notches { return false }
  (ours, theirs) =
    (wheel.all.fine[anchor].at(notch), wheel.all.fine[turn >> 8].at(turn % notches + notch))
  theirs.x -% ours.x +% u8.wrap(gap) <= 2 * within
    and theirs.y -% ours.y +% u8(gap >> 8) <= 2 * within
}

// Two sites that are near in a child have boxes that are near, and pass at that child's notch.
proof fn near_pair_passes(
  anchor: SiteId,
  site: SiteId,
  within: wish.Steps,
  first: u32,
  child: Int,
  ours: u16,
  our_phase: u16,
  theirs: u16,
  their_phase: u16,
) {
  spec across = (theirs & 255) -% (ours & 255) +% u16(within)
  spec down = (theirs >> 8) -% (ours >> 8) +% u16(within)
  spec turn = u16(site << 8) | ((their_phase -% our_phase) % notches)
  spec gap = (across & 255) | (down <<% 8)
  spec notch = (our_phase + child) % notches

  require within <= furthest,
    0 <= child < notches,
    are_near(anchor, site, within, fine_child(first, child))
  require is_spot(ours, our_phase, anchor, first), is_spot(theirs, their_phase, site, first)

  claim across +% box_slack <= 2 * within + 2 * box_slack
    and down +% box_slack <= 2 * within + 2 * box_slack
  claim is_near_at(anchor, within, turn, gap, notch)

  spec lead = (their_phase -% our_phase) % notches
  prove turn >> 8 == site and turn % notches == lead
  prove u8.wrap(gap) == across % 256 and gap >> 8 == down % 256
  wheel.fine_wheel_places_site(anchor, first, child, notch)
  wheel.fine_wheel_places_site(site, first, child, lead + notch)
  unfold is_near_at(anchor, within, turn, gap, notch)
}

const pair_room = region_count * brood_size + lanes

spec fn Pairs.counts(self, k: Int, anchor: SiteId, within: Int, i: Int, notch: Int) -> Bool {
  0 <= k < pair_room and @tries[k] == i and is_near_at(anchor, within, @turns[k], @gaps[k], notch)
}

// How many of the first pairs are a try's, and near at this notch.
spec fn Pairs.tally(self, end: Int, anchor: SiteId, within: Int, i: Int, notch: Int) -> Int {
  opaque

  decreases end
  claim result >= 0

  if end <= 0 {
    0
  } else {
    @tally(end - 1, anchor, within, i, notch) + Int(@counts(end - 1, anchor, within, i, notch))
  }
}

spec fn Pairs.agree_before(self, other: Pairs, end: Int) -> Bool {
  every k in 0..min(end, pair_room) {
    @tries[k] == other.tries[k] and @turns[k] == other.turns[k] and @gaps[k] == other.gaps[k]
  }
}

proof fn tally_stays(
  before: Pairs,
  after: Pairs,
  end: Int,
  anchor: SiteId,
  within: Int,
  i: Int,
  notch: Int,
) {
  require after.agree_before(before, end)
  decreases end
  claim after.tally(end, anchor, within, i, notch) == before.tally(end, anchor, within, i, notch)

  if end > 0 {
    tally_stays(before, after, end - 1, anchor, within, i, notch)
  }
}

proof fn tally_grows(
  pairs: Pairs,
  begin: Int,
  end: Int,
  anchor: SiteId,
  within: Int,
  i: Int,
  notch: Int,
) {
  require 0 <= begin <= end
  decreases end
  claim pairs.tally(end, anchor, within, i, notch)
    >= pairs.tally(begin, anchor, within, i, notch)
      + Int(any k in begin..end { pairs.counts(k, anchor, within, i, notch) })

  if end > begin { tally_grows(pairs, begin, end - 1, anchor, within, i, notch) }
}

// Each of the first tries has one more pair, wherever the site is near its anchor.
spec fn Pairs.has_added(
  self,
  end: Int,
  before: Pairs,
  begin: Int,
  tries: Tries,
  count: Int,
  anchor: SiteId,
  site: SiteId,
  within: Int,
) -> Bool {
  every i in 0..tries.size {
    every child in 0..notches {
      @tally(end, anchor, within, i, tries.notch(i, child))
        >= before.tally(begin, anchor, within, i, tries.notch(i, child))
          + Int(i < count and are_near(anchor, site, within, tries.child(i, child)))
    }
  }
}

proof fn row_is_added(
  given: Pairs,
  first: Int,
  before: Pairs,
  begin: Int,
  after: Pairs,
  tries: Tries,
  at: Int,
  anchor: SiteId,
  site: SiteId,
  within: Int,
  near: Lanes,
  turns: Row,
  gaps: Row,
) {
  spec end = begin + rows.size_of(near)

  require 0 <= begin <= pair_room - lanes, after.agree_before(before, begin)
  require before.has_added(begin, given, first, tries, at, anchor, site, within)
  require every k in begin..end {
    after.tries[k] == at + rows.nth_lane(near, k - begin)
      and after.turns[k] == turns[rows.nth_lane(near, k - begin)]
      and after.gaps[k] == gaps[rows.nth_lane(near, k - begin)]
  }

  require every lane in 0..lanes {
    every child in 0..notches {
      if at + lane < tries.size and are_near(anchor, site, within, tries.child(at + lane, child)) {
        has_bit(near, lane)
          and is_near_at(anchor, within, turns[lane], gaps[lane], tries.notch(at + lane, child))
      }
    }
  }

  claim after.has_added(end, given, first, tries, at + lanes, anchor, site, within)

  rows.just_the_chosen_are_packed(near)
  prove every i in 0..tries.size {
    every child in 0..notches {
      after.tally(end, anchor, within, i, tries.notch(i, child))
        >= before.tally(begin, anchor, within, i, tries.notch(i, child))
          + Int(at <= i < at + lanes and are_near(anchor, site, within, tries.child(i, child)))
    }
  } by {
    tally_grows(after, begin, end, anchor, within, i, tries.notch(i, child))
  }
}

spec fn keeps_tallied(
  passing: [Children],
  before: [Children],
  size: Int,
  wanted: Int,
  anchor: SiteId,
  pairs: Pairs,
  within: Int,
) -> Bool {
  size <= passing.size and size <= before.size and every i in 0..size {
    every notch in 0..notches {
      if has_bit(before[i], notch) and pairs.tally(pairs.size, anchor, within, i, notch) >= wanted {
        has_bit(passing[i], notch)
      }
    }
  }
}

spec fn is_over(counts: [Children], wanted: Int, i: Int, count: Int, notch: Int) -> Bool {
  0 <= wanted * i + count < counts.size and has_bit(counts[wanted * i + count], notch)
}

spec fn Pairs.are_counted(
  self,
  end: Int,
  counts: [Children],
  wanted: Int,
  anchor: SiteId,
  within: Int,
) -> Bool {
  every i in 0..brood_size {
    every notch in 0..notches {
      every count in 0..wanted {
        if @tally(end, anchor, within, i, notch) > count {
          is_over(counts, wanted, i, count, notch)
        }
      }
    }
  }
}

spec fn are_raised(
  counts: [Children],
  before: [Children],
  begin: Int,
  end: Int,
  first: Size,
  near: Children,
) -> Bool {
  counts.size == before.size and every k in 0..counts.size {
    counts[k]
      == if k < begin or k >= end {
        before[k]
      } else if k <= first {
        before[k] | near
      } else {
        before[k] | (before[k - 1] & near)
      }
  }
}

proof fn pair_is_counted(
  pairs: Pairs,
  k: Int,
  before: [Children],
  counts: [Children],
  wanted: wish.Count,
  anchor: SiteId,
  within: Int,
  near: Children,
) {
  require 0 <= k < pair_room, pairs.are_counted(k, before, wanted, anchor, within)

  spec first = wanted * pairs.tries[k]

  require first + wanted <= counts.size,
    are_raised(counts, before, first, first + wanted, first, near)
  require every notch in 0..notches {
    has_bit(near, notch) == is_near_at(anchor, within, pairs.turns[k], pairs.gaps[k], notch)
  }

  claim pairs.are_counted(k + 1, counts, wanted, anchor, within)
}

// The child is listed, with this anchor if its wish has a list.
spec fn is_marked(
  anchors: [[Regions; notches]],
  children: [Children; brood_size],
  prefix: Int,
  child: Int,
  region: Int,
) -> Bool {
  0 <= prefix < brood_size
    and 0 <= child < notches
    and has_bit(children[prefix], child)
    and (prefix >= anchors.size or has_bit(anchors[prefix][child], region))
}

spec fn have_grown(
  anchors: [[Regions; notches]],
  children: [Children; brood_size],
  had_anchors: [[Regions; notches]],
  had_children: [Children; brood_size],
) -> Bool {
  every prefix in 0..brood_size {
    every child in 0..notches {
      every region in 0..region_count {
        if is_marked(had_anchors, had_children, prefix, child, region) {
          is_marked(anchors, children, prefix, child, region)
        }
      }
    }
  }
}

spec fn Tries.are_recorded(
  self,
  end: Int,
  region: Int,
  anchors: [[Regions; notches]],
  children: [Children; brood_size],
) -> Bool {
  every i in 0..min(end, brood_size) {
    every child in 0..notches {
      if has_bit(@passing[i], @notch(i, child)) {
        is_marked(anchors, children, @prefixes[i], child, region)
      }
    }
  }
}

// Each prefix that had this anchor to try has it in every child that allows it.
spec fn has_recorded(
  by_child: [[Regions; notches]],
  children: [Children; brood_size],
  wished: Spacing,
  region: Int,
  lows: Column,
  middles: Column,
  size: Int,
  anchors: Column,
) -> Bool {
  every prefix in 0..min(size, brood_size) {
    every child in 0..notches {
      if has_bit(anchors[prefix], region)
          and wished.allows(region, fine_child(joined(lows[prefix], middles[prefix]), child)) {
        is_marked(by_child, children, prefix, child, region)
      }
    }
  }
}

proof fn tries_are_recorded(
  tries: Tries,
  had_anchors: [[Regions; notches]],
  had_children: [Children; brood_size],
  by_child: [[Regions; notches]],
  children: [Children; brood_size],
  wished: Spacing,
  region: Region,
  lows: Column,
  middles: Column,
  size: Int,
  anchors: Column,
) {
  require size <= brood_size, have_grown(by_child, children, had_anchors, had_children)
  require tries.keep_allowed(wished, region),
    tries.are_recorded(tries.size, region, by_child, children)
  require every prefix in 0..size {
    if has_bit(anchors[prefix], region) { tries.has(tries.size, prefix, lows, middles) }
  }

  claim has_recorded(by_child, children, wished, region, lows, middles, size, anchors)
  claim every other in 0..region_count {
    if has_recorded(had_anchors, had_children, wished, other, lows, middles, size, anchors) {
      has_recorded(by_child, children, wished, other, lows, middles, size, anchors)
    }
  }
}

// A wish that has no list for a prefix gives its children all of its anchors.
spec fn has_anchors(
  by_child: [[Regions; notches]],
  prefix: Int,
  child: Int,
  wished: Spacing,
  bits: u32,
) -> Bool {
  prefix < 0
    or prefix >= by_child.size
    or 0 <= child < notches and wished.is_covered(by_child[prefix][child], bits)
}

// The child of a survivor that's in the brood has to be kept, and that survivor had its anchors.
spec fn is_wanted(
  survivors: Survivors,
  prefix: Int,
  child: Int,
  wishes: [Spacing],
  among: Children,
) -> Bool {
  at = survivors.size + prefix
  0 <= at < coarse.survivor_room
    and has_bit(among, child)
    and all_allow(wishes, fine_child(survivors.firsts[at], child))
    and every number in 0..min(wishes.size, most_wishes) {
      wishes[number].is_covered(
        survivors.anchors[number][at],
        fine_child(survivors.firsts[at], child),
      )
    }
}

spec fn has_sifted(
  children: [Children; brood_size],
  anchors: [List<[Regions; notches]>],
  survivors: Survivors,
  size: Int,
  wishes: [Spacing],
  count: Int,
  among: Children,
) -> Bool {
  count <= wishes.size and count <= anchors.size and every prefix in 0..min(size, brood_size) {
    every child in 0..notches {
      if is_wanted(survivors, prefix, child, wishes, among) {
        has_bit(children[prefix], child) and every number in 0..count {
          has_anchors(
            anchors[number],
            prefix,
            child,
            wishes[number],
            fine_child(survivors.firsts[survivors.size + prefix], child),
          )
        }
      }
    }
  }
}

spec fn Brood.is_from(self, survivors: Survivors) -> Bool {
  @size <= brood_size
    and survivors.size + @size <= coarse.survivor_room
    and every prefix in 0..@size {
      joined(@lows[prefix], @middles[prefix]) == survivors.firsts[survivors.size + prefix]
    }
}

proof fn one_more_is_sifted(
  had_children: [Children; brood_size],
  had_anchors: [List<[Regions; notches]>],
  brood: Brood,
  survivors: Survivors,
  wishes: [Spacing],
  number: Int,
  among: Children,
  tried: Column,
  passed: [Children; brood_size],
) {
  require 0 <= number < wishes.size <= most_wishes,
    brood.anchors.size == wishes.size,
    brood.is_from(survivors)
  require has_sifted(had_children, had_anchors, survivors, brood.size, wishes, number, among)
  require every done in 0..number { brood.anchors[done] == had_anchors[done] }
  require every prefix in 0..brood.size {
    brood.children[prefix] == had_children[prefix] & passed[prefix]
      and (had_children[prefix] == 0
        or tried[prefix] == survivors.anchors[number][survivors.size + prefix])
  }

  require every region in 0..region_count {
    has_recorded(
      brood.anchors[number],
      passed,
      wishes[number],
      region,
      brood.lows,
      brood.middles,
      brood.size,
      tried,
    )
  }

  claim has_sifted(brood.children, brood.anchors, survivors, brood.size, wishes, number + 1, among)

  prove every prefix in 0..brood.size {
    every child in 0..notches {
      if is_wanted(survivors, prefix, child, wishes, among) {
        has_bit(passed[prefix], child)
          and has_anchors(
            brood.anchors[number],
            prefix,
            child,
            wishes[number],
            fine_child(survivors.firsts[survivors.size + prefix], child),
          )
      }
    }
  } by {
    spec bits = fine_child(survivors.firsts[survivors.size + prefix], child)
    prove had_children[prefix] != 0 and wishes[number].is_covered(tried[prefix], bits)
    prove every region in 0..region_count {
      if wishes[number].allows(region, bits) {
        is_marked(brood.anchors[number], passed, prefix, child, region)
      }
    }
  }
}

proof fn survivors_go_on(
  before: Survivors,
  survivors: Survivors,
  brood: Brood,
  wishes: [Spacing],
  among: Children,
) {
  require survivors.firsts == before.firsts,
    survivors.anchors == before.anchors,
    survivors.size + brood.size == before.size
  require brood.is_from(survivors),
    has_sifted(brood.children, brood.anchors, survivors, brood.size, wishes, wishes.size, among)
  claim every base: u32 {
    every bits: u32 {
      if before.has(wishes, base, bits)
          and all_allow(wishes, bits)
          and has_bit(among, (bits -% base) >> fine_bit) {
        survivors.has(wishes, base, bits) or brood.has(0, wishes, bits)
      }
    }
  }
}

spec fn agree_before(column: FamilyColumn, other: FamilyColumn, end: Int) -> Bool {
  every i in 0..min(end, most_families) { column[i] == other[i] }
}

spec fn children_in(chosen: Children) -> Int {
  rows.size_of(u32.wrap(chosen)) + rows.size_of(u32(chosen >> lanes))
}

// Which place a chosen child is packed into.
spec fn place_of(chosen: Children, child: Int) -> Int {
  opaque

  require 0 <= child < notches
  claim 0 <= result < notches
  claim if has_bit(chosen, child) { result < children_in(chosen) } by {
    halves_have_places(chosen, child)
  }

  place = if child < lanes {
    rows.place_of(u32.wrap(chosen), child)
  } else {
    rows.size_of(u32.wrap(chosen)) + rows.place_of(u32(chosen >> lanes), child - lanes)
  }

  place.clamp(0, notches - 1)
}

proof fn halves_have_places(chosen: Children, child: Int) {
  require 0 <= child < notches

  spec (half, lane) =
    (if child < lanes { u32.wrap(chosen) } else { u32(chosen >> lanes) }, child % lanes)
  claim if has_bit(chosen, child) {
    0 <= rows.place_of(half, lane) < rows.size_of(half)
      and rows.nth_lane(half, rows.place_of(half, lane)) == lane
  }

  prove has_bit(half, lane) == has_bit(chosen, child)
  rows.just_the_chosen_are_packed(half)
}

proof fn child_has_a_place(chosen: Children, child: Int) {
  require 0 <= child < notches, has_bit(chosen, child)

  spec (place, middle) = (place_of(chosen, child), rows.size_of(u32.wrap(chosen)))
  claim if child < lanes {
    place < middle and rows.nth_lane(u32.wrap(chosen), place) == child
  } else {
    middle <= place and rows.nth_lane(u32(chosen >> lanes), place - middle) == child - lanes
  }

  halves_have_places(chosen, child)
}

// The column has the anchors of each of the prefix's children, from `at` on.
spec fn Brood.has_column(
  self,
  wished: Spacing,
  number: Int,
  prefix: Int,
  column: FamilyColumn,
  at: Int,
) -> Bool {
  0 <= number < @anchors.size
    and 0 <= prefix < brood_size
    and 0 <= at <= most_families - notches
    and every child in 0..notches {
      if has_bit(@children[prefix], child) {
        column[at + place_of(@children[prefix], child)]
          == if prefix < @anchors[number].size {
            @anchors[number][prefix][child]
          } else {
            wished.anchors
          }
      }
    }
}

spec fn Brood.are_added(
  self,
  wishes: [Spacing],
  prefix: Int,
  before: Families,
  after: Families,
) -> Bool {
  at = before.size
  0 <= prefix < brood_size
    and wishes.size <= most_wishes
    and at <= most_families - notches
    and after.size == at + children_in(@children[prefix])
    and agree_before(after.lows, before.lows, at)
    and agree_before(after.middles, before.middles, at)
    and (every number in 0..most_wishes {
      agree_before(after.anchors[number], before.anchors[number], at)
    })
    and (every number in 0..wishes.size {
      @has_column(wishes[number], number, prefix, after.anchors[number], at)
    })
    and every child in 0..notches {
      if has_bit(@children[prefix], child) {
        joined(
          after.lows[at + place_of(@children[prefix], child)],
          after.middles[at + place_of(@children[prefix], child)],
        ) == fine_child(joined(@lows[prefix], @middles[prefix]), child)
      }
    }
}

proof fn children_are_families(
  brood: Brood,
  wishes: [Spacing],
  prefix: Int,
  before: Families,
  after: Families,
) {
  require brood.are_added(wishes, prefix, before, after), wishes.size == brood.anchors.size
  claim every bits: u32 {
    if before.has(wishes, bits) { after.has(wishes, bits) }
  }

  claim every bits: u32 {
    if brood.leads_to(prefix, wishes, bits) { after.has(wishes, bits) }
  } by {
    prove every child in 0..notches {
      if bits == fine_child(joined(brood.lows[prefix], brood.middles[prefix]), child)
          and has_bit(brood.children[prefix], child)
          and (every number in 0..wishes.size {
            has_anchors(brood.anchors[number], prefix, child, wishes[number], bits)
          }) {
        after.is_of(before.size + place_of(brood.children[prefix], child), wishes, bits)
      }
    }
  }
}
