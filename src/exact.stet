// The exact test of a wish, which never generates a world.
//
// Terrain costs the most, so it's only looked at where a site's place leaves a chance. Each lane
// has its own set of anchors to try, and then of neighbors to count, and works through it from the
// lowest region up. So different lanes look at different sites in the same step.
part proofs/exact

import cpu/simd512
import ./bit_sets { listed }
import ./candidates { Block, Candidates, Count, Entry, Item, room }
import ./clause_order
import ./grounds { Grounds }
import ./meaning { Origin, has_site, is_there, meets, meets_at, tile_of }
import ./rows { Lane, Lanes, Row, first_lanes, lanes, lanes_where, look_up, row_at, row_of }
import ./sites { Placers, Regions, are_near, unpacked }
import ./spacing { Places, Spacing }
import ./terrain { Tile }
import ./wish { Clause, Wish }
import ./world { Kind, region_count }

pub type Probe {
  pub readonly wished: ProofOnly<Wish>,
  pub readonly spacing: Spacing,
  grounds: Grounds,
  rules: List<Rule>,
}
  claim @spacing.is_for(@wished) and @grounds.are_for(@wished.subject)
  claim every rule in @rules { @wished.clauses.has(rule.clause) }
  claim every clause in @wished.clauses {
    (any rule in @rules { rule.clause == clause })
      or (clause.amount is :no and Grounds.of(clause.thing) is none)
  }

// A clause. It counts landmarks until it has `enough`, which is a failure if it wants none.
type Rule {
  clause: ProofOnly<Clause>,
  kind: Kind,
  grounds: Grounds,
  within: u16,
  enough: u16,
  wants_none: Bool,
  side: Int,  // The landmarks that it can count are in a square of this many regions each way.
}
  claim @kind == @clause.thing.kind
    and @grounds.are_for(@clause.thing)
    and @within == @clause.within
  claim @wants_none == (@clause.amount is :no)
  claim @enough == if @clause.amount is :at_least(wanted) { wanted } else { 1 }
  claim 1 <= @side <= 4 and (@side == 4 or 2 * @within <= (@side - 1) * world.region_side)

// Returns none if the ground or the regions rule the wish out in every world.
pub fn Probe.of(wished: Wish) -> Probe? {
  claim if result is some(probe) { probe.wished == wished }
  claim result is not none or every origin: Origin { not meets(wished, origin) }

  spacing = Spacing(wished)
  if spacing.anchors == 0 { return none }

  rules = rules_of(wished.clauses)
    .sorted_by(rule => clause_order.reach_for_each(rule.within, rule.enough))
  Probe { wished: proof_only(wished), spacing, grounds: try Grounds.of(wished.subject), rules }
}

// Leaves out a clause whose thing can't stand anywhere.
fn rules_of(clauses: [Clause]) -> List<Rule> {
  claim are_from(result, clauses, clauses.size)

  var rules = List<Rule>()
  for clause in clauses {
    grounds = Grounds.of(clause.thing) else continue
    rules.push(Rule {
      clause: proof_only(clause),
      kind: clause.thing.kind,
      grounds,
      within: u16(clause.within),
      enough: if clause.amount is :at_least(wanted) { u16(wanted) } else { 1 },
      wants_none: clause.amount is :no,
      side: min((2 * clause.within).ceil_div(world.region_side) + 1, 4),
    })
  }

  rules
}

// Each candidate has every anchor that the spacing allows.
pub spec fn are_anchored(found: Candidates, wished: Spacing, end: Int) -> Bool {
  every i in 0..min(end, room) {
    wished.is_covered(found.anchors[i], found.entry(i).origin.bits)
  }
}

pub spec fn has_anchor(wished: Spacing, bits: u32) -> Bool { not wished.is_covered(0, bits) }

// Gives each candidate the anchors that its sites allow, and drops those that have none.
pub simd fn find_anchors(wished: Spacing, edit found: Candidates) {
  claim are_anchored(found, wished, found.size)
  claim every entry: Entry {
    if found.has(entry) { (old found).has(entry) }
  }

  claim every entry: Entry {
    if (old found).has(entry) and has_anchor(wished, entry.origin.bits) { found.has(entry) }
  }

  simd512.enable()
  var ours = Places(), theirs = Places(), kept: Count = 0, at: Size = 0
  size = found.size
  while at < size {
    invariant kept <= at and every i in at..room { found.entry(i) == (old found).entry(i) }
    invariant are_anchored(found, wished, kept)
    invariant every i in 0..kept { (old found).has(found.entry(i)) }
    invariant every i in 0..min(at, size) {
      if has_anchor(wished, (old found).entry(i).origin.bits) {
        found.has_before((old found).entry(i), kept)
      }
    }

    block = found.block_at(at)
    anchors = wished.anchors_for(block.seed_lows, block.seed_middles, edit ours, edit theirs)
    chosen = first_lanes(size - at) & lanes_where(lane => anchors[lane] != 0)
    prove every lane in 0..lanes {
      has_bit(chosen, lane) == (at + lane < size and anchors[lane] != 0)
    }

    spec (before, begin) = (found, kept)
    kept = found.put_anchored(kept, block, anchors, chosen)
    proof candidates.packed_entries(before, found, begin, block, chosen)
    prove every i in at..min(at + lanes, size) { block.entry(i - at) == (old found).entry(i) }
    at += lanes
  }

  found.size = kept
}

// One of the candidate's anchors meets the wish.
pub spec fn is_hopeful(wished: Wish, item: Item) -> Bool {
  opaque

  any anchor in 0..region_count {
    has_bit(item.anchors, anchor) and meets_at(wished, anchor, item.entry.origin)
  }
}

// Moves the candidates that meet the wish to `met`, in any order, and drops the rest. It tries only
// the anchors that they have.
pub fn Probe.move_matching(self, edit waiting: Candidates, edit met: Candidates) {
  claim every entry: Entry {
    if met.has(entry) { (old waiting).has(entry) and meets(@wished, entry.origin) }
  }

  claim every i in 0..(old waiting).size {
    if is_hopeful(@wished, (old waiting).item(i)) { met.has((old waiting).entry(i)) }
  }

  met.size = 0
  while waiting.size > 0 {
    invariant is_under_way(@wished, old waiting, waiting, met, met.size)

    settled = met.size
    while waiting.size > 0 {
      invariant @have_passed(met, settled, 0)

      spec (was_waiting, was_met) = (waiting, met)
      @move_standing(edit waiting, edit met)
      proof standing_keeps_going(self, old waiting, was_waiting, was_met, waiting, met, settled)
    }

    for done, rule in @rules {
      invariant is_under_way(@wished, old waiting, waiting, met, settled)
      invariant @have_passed(met, settled, done)

      spec (was_waiting, was_met) = (waiting, met)
      rule.apply(@spacing.kind, edit met, settled, edit waiting)
      proof rule_keeps_going(self, done, old waiting, was_waiting, was_met, waiting, met, settled)
    }

    proof all_are_settled(self, old waiting, waiting, met, settled)
  }
}

// Moves on the candidates whose first anchor stands. The others wait to try their next.
simd fn Probe.move_standing(self, edit waiting: Candidates, edit standing: Candidates) {
  claim are_split(
    :stands(@wished.subject),
    Part { found: old waiting, first: 0, end: (old waiting).size },
    Part { found: standing, first: (old standing).size, end: standing.size },
    Part { found: waiting, first: 0, end: waiting.size },
  )
  claim every i in 0..(old standing).size { standing.item(i) == (old standing).item(i) }

  simd512.enable()
  (kind, grounds, size) = (@spacing.kind, @grounds, waiting.size)
  (placers, with_sites) = (sites.placers[Int(kind)], sites.regions_with(kind))

  // Each step of finding a tile waits for the last, so that's done a row ahead.
  var kept: Count = 0, moved = standing.size, at: Size = 0
  var next_tiles =
    first_tiles(placers, proof_only(kind), row_at(waiting.anchors, 0), waiting.block_at(0))
  while at < size {
    invariant kept <= at <= room - lanes
      and every i in at..room { waiting.item(i) == (old waiting).item(i) }
    invariant every lane in 0..lanes {
      is_first_tile(next_tiles[lane], kind, (old waiting).item(at + lane))
    }

    tiles = next_tiles
    next_tiles = first_tiles(
      placers,
      proof_only(kind),
      row_at(waiting.anchors, at + lanes),
      waiting.block_at(at + lanes),
    )
    (block, anchors) = (waiting.block_at(at), row_at(waiting.anchors, at))
    present = first_lanes(size - at)
    stands = lanes_where(lane => first_bit(anchors[lane]) & with_sites != 0)
      & grounds.lanes_on(block.key_lows, block.key_highs, tiles)
    prove every lane in 0..lanes { block.item(anchors, lane) == (old waiting).item(at + lane) }
    prove every lane in 0..lanes {
      has_bit(stands, lane) == passes(:stands(@wished.subject), block.item(anchors, lane))
    } by {
      first_is_a_site(anchors[lane], kind, with_sites)
    }

    spec passed = Part { found: standing, first: (old standing).size, end: moved }
    spec retried = Part { found: waiting, first: 0, end: kept }
    moved = standing.put_anchored(moved, block, anchors, present & stands)
    kept = retry(edit waiting, kept, block, anchors, present & ~stands)
    proof row_is_split(
      :stands(@wished.subject),
      Part { found: old waiting, first: 0, end: at },
      passed,
      retried,
      Row32 { block, anchors, count: min(size - at, lanes), present, passing: stands },
      Part { found: standing, first: passed.first, end: moved },
      Part { found: waiting, first: 0, end: kept },
    )
    at += lanes
  }

  (waiting.size, standing.size) = (kept, moved)
}

// Tests the candidates from `first` on at their first anchor. Those that fail go back to wait.
simd fn Rule.apply(
  self,
  subject: Kind,
  edit tried: Candidates,
  first: Count,
  edit waiting: Candidates,
) {
  proved require first <= tried.size
  proved require every i in first..tried.size { has_site(subject, first_anchor(tried.item(i))) }
  claim are_split(
    :holds(@clause, subject),
    Part { found: old tried, first, end: (old tried).size },
    Part { found: tried, first, end: tried.size },
    Part { found: waiting, first: (old waiting).size, end: waiting.size },
  )
  claim every i in 0..first { tried.item(i) == (old tried).item(i) }
  claim every i in 0..(old waiting).size { waiting.item(i) == (old waiting).item(i) }

  simd512.enable()
  size = tried.size
  var kept = first, returned = waiting.size, at: Size = first
  while at < size {
    invariant kept <= at and every i in at..room { tried.item(i) == (old tried).item(i) }
    invariant are_split(
      :holds(@clause, subject),
      Part { found: old tried, first, end: min(at, size) },
      Part { found: tried, first, end: kept },
      Part { found: waiting, first: (old waiting).size, end: returned },
    )

    (block, anchors) = (tried.block_at(at), row_at(tried.anchors, at))
    present = first_lanes(size - at)
    prove every lane in 0..lanes { block.item(anchors, lane) == (old tried).item(at + lane) }
    passing = @lanes_holding(subject, block, anchors, present)
    spec passed = Part { found: tried, first, end: kept }
    spec retried = Part { found: waiting, first: (old waiting).size, end: returned }
    kept = tried.put_anchored(kept, block, anchors, present & passing)
    returned = retry(edit waiting, returned, block, anchors, present & ~passing)
    proof row_is_split(
      :holds(@clause, subject),
      Part { found: old tried, first, end: at },
      passed,
      retried,
      Row32 { block, anchors, count: min(size - at, lanes), present, passing },
      Part { found: tried, first, end: kept },
      Part { found: waiting, first: retried.first, end: returned },
    )
    at += lanes
  }

  (tried.size, waiting.size) = (kept, returned)
}

// Returns the lanes in which the clause holds at the first anchor.
inline fn Rule.lanes_holding(
  self,
  subject: Kind,
  block: Block,
  anchors: Row,
  among: Lanes,
) -> Lanes {
  proved require every lane in 0..lanes {
    if has_bit(among, lane) { has_site(subject, first_anchor(block.item(anchors, lane))) }
  }

  claim every lane in 0..lanes {
    if has_bit(among, lane) {
      has_bit(result, lane) == passes(:holds(@clause, subject), block.item(anchors, lane))
    }
  }

  tiles = first_tiles(sites.placers[Int(subject)], proof_only(subject), anchors, block)
  all_near = @regions_near(tiles, block)
  near = if @kind == subject {
    row_of(lane => all_near[lane] & ~first_bit(anchors[lane]))
  } else {
    all_near
  }

  prove every lane in 0..lanes {
    if has_bit(among, lane) {
      @standing_in(near[lane], block.entry(lane).origin) == meaning.company(
        @clause,
        subject,
        first_anchor(block.item(anchors, lane)),
        block.entry(lane).origin,
      )
    }
  } by {
    standing_is_company(self, subject, block.item(anchors, lane), all_near[lane], near[lane])
  }

  has_enough = @lanes_with_enough(near, block, among)
  if @wants_none { ~has_enough } else { has_enough }
}

// Puts back those of the failed lanes that have another anchor to try.
inline fn retry(
  edit waiting: Candidates,
  at: Count,
  block: Block,
  anchors: Row,
  failed: Lanes,
) -> Count {
  claim at <= result <= at + lanes and waiting.size == (old waiting).size
  claim every i in 0..room {
    at <= i < at + lanes or waiting.item(i) == (old waiting).item(i)
  }

  claim are_retried(Part { found: waiting, first: at, end: result }, block, anchors, failed)

  others = row_of(lane => without_first(anchors[lane]))
  chosen = failed & lanes_where(lane => others[lane] != 0)
  end = waiting.put_anchored(at, block, others, chosen)
  proof packed_items(Part { found: waiting, first: at, end }, block, others, chosen)
  prove every lane in 0..lanes {
    block.item(others, lane) == at_next_anchor(block.item(anchors, lane))
  }

  prove every lane in 0..lanes {
    has_bit(chosen, lane) == (has_bit(failed, lane) and others[lane] != 0)
  }

  end
}

// Returns the regions whose sites are near each lane's tile.
inline fn Rule.regions_near(self, tiles: Row, block: Block) -> Row {
  claim every lane in 0..lanes {
    every region in 0..region_count {
      has_bit(result[lane], region)
        == (has_site(@kind, region) and @is_near(tiles[lane], region, block.entry(lane).origin))
    }
  }

  (placers, last) = (sites.placers[Int(@kind)], u16(4 - @side))
  north_west = row_of(lane => {
    column = min((tiles[lane] & 255).saturating_sub(@within) >> 6, last)
    row = min((tiles[lane] >> 8).saturating_sub(@within) >> 6, last)
    (row <<% 2) | column
  })

  var near = [u16(0); lanes]
  for down in 0..@side {
    for across in 0..@side {
      step = u16(4 * down + across)
      spec before = near
      for lane in 0..lanes {
        invariant every done in 0..lanes {
          near[done]
            == if done < lane {
              @with_region(
                before[done],
                tiles[done],
                north_west[done] + step,
                block.entry(done).origin,
              )
            } else {
              before[done]
            }
        }

        region = north_west[lane] +% step
        prove region == north_west[lane] + step and region < region_count
        near[lane] |= @bit_if_near(
          placers,
          region,
          tiles[lane],
          block.seed_lows[lane],
          block.seed_middles[lane],
        )
      }

      proof one_more_region(self, before, near, tiles, block, step)
    }
  }

  with_sites = sites.regions_with(@kind)
  prove every lane in 0..lanes {
    every region in 0..region_count {
      if has_site(@kind, region) and @is_near(tiles[lane], region, block.entry(lane).origin) {
        @is_in_square(unpacked(tiles[lane]), region, 4 * @side)
      }
    }
  } by {
    meaning.tile_is_in_region(@kind, region, block.entry(lane).origin.bits)
  }

  row_of(lane => near[lane] & with_sites)
}

inline fn Rule.bit_if_near(
  self,
  placers: Placers,
  region: u16,
  tile: u16,
  low: u16,
  middle: u16,
) -> Regions {
  proved require placers == sites.placers[Int(@kind)], region < region_count
  claim result
    == if are_near(unpacked(tile), tile_of(@kind, region, sites.joined(low, middle)), @within) {
      1 << region
    } else {
      0
    }

  proof meaning.placer_finds(@kind, region, low, middle)
  if sites.is_near(tile, placers.at(region).tile(low, middle), @within) {
    look_up(region_bits, region)
  } else {
    0
  }
}

// Looks at the terrain of one site after another, until that has settled every lane.
inline fn Rule.lanes_with_enough(self, regions: Row, block: Block, among: Lanes) -> Lanes {
  claim every lane in 0..lanes {
    if has_bit(among, lane) {
      has_bit(result, lane) == (@standing_in(regions[lane], block.entry(lane).origin) >= @enough)
    }
  }

  placers = sites.placers[Int(@kind)]
  var left = regions, missing = [@enough; lanes]
  var unsettled = among & lanes_where(lane => left[lane] != 0), has_enough: Lanes = 0
  while unsettled != 0 {
    invariant every lane in 0..lanes { has_bit(has_enough, lane) == (missing[lane] == 0) }
    invariant every lane in 0..lanes {
      if has_bit(among, lane) {
        @is_counting(
          regions[lane],
          block.entry(lane).origin,
          left[lane],
          missing[lane],
          has_bit(unsettled, lane),
        )
      }
    }

    spec (was_left, was_missing, was_unsettled) = (left, missing, unsettled)
    tiles = first_tiles(placers, proof_only(@kind), left, block)
    stands = unsettled & @grounds.lanes_on(block.key_lows, block.key_highs, tiles)
    prove every lane in 0..lanes {
      if has_bit(among, lane) {
        has_bit(stands, lane)
          == (has_bit(unsettled, lane)
            and @stands(left[lane].trailing_zeros(), block.entry(lane).origin))
      }
    }

    missing =
      row_of(lane => if (stands >> lane) & 1 != 0 { missing[lane] -% 1 } else { missing[lane] })
    left = row_of(lane => without_first(left[lane]))
    has_enough = lanes_where(lane => missing[lane] == 0)
    unsettled &= ~has_enough & lanes_where(lane => u16(left[lane].count_ones()) >= missing[lane])

    prove every lane in 0..lanes {
      if has_bit(among, lane) {
        @is_counting(
          regions[lane],
          block.entry(lane).origin,
          left[lane],
          missing[lane],
          has_bit(unsettled, lane),
        )
      }
    } by {
      first_is_counted(self, was_left[lane], block.entry(lane).origin)
    }
  }

  has_enough
}

// Returns the tile of the site in each lane's first region.
inline fn first_tiles(placers: Placers, kind: ProofOnly<Kind>, regions: Row, block: Block) -> Row {
  proved require placers == sites.placers[Int(kind)]
  claim every lane in 0..lanes { is_first_tile(result[lane], kind, block.item(regions, lane)) } by {
    if regions[lane] != 0 {
      meaning.placer_finds(
        kind,
        regions[lane].trailing_zeros(),
        block.seed_lows[lane],
        block.seed_middles[lane],
      )
    }
  }

  row_of(
    lane => placers.at(first_region(regions[lane]))
      .tile(block.seed_lows[lane], block.seed_middles[lane])
  )
}

const region_bits = row_of(region => u16(1) <<% (region % 16))

// Each shift of this number has different top bits, so those say which bit it was multiplied by.
const de_bruijn: u16 = 0x09af

const shifts =
  row_of(top => u16(region_bits.find_where(bit => (bit *% de_bruijn) >> 12 == top) else 0))

inline fn first_region(regions: Regions) -> u16 {
  claim regions == 0 or result == regions.trailing_zeros()

  look_up(shifts, (first_bit(regions) *% de_bruijn) >> 12)
}

inline fn first_bit(regions: Regions) -> Regions { regions & (0 -% regions) }
inline fn without_first(regions: Regions) -> Regions { regions & (regions -% 1) }
