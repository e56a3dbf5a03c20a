// The exact test of a wish, which never generates a world.
//
// Terrain costs the most, so it's only looked at where a site's place leaves a chance. Each lane
// has its own set of anchors to try, and then of neighbors to count, and works through it from the
// lowest region up. So different lanes look at different sites in the same step.
import cpu/simd512
import ./candidates { Block, Candidates, Count, row_at }
import ./grounds { Grounds }
import ./layout { Layout, Places }
import ./rows { Lanes, Row, first_lanes, lanes, lanes_where, look_up, row_of }
import ./sites { Placers, Regions }
import ./wish { Clause, Wish }
import ./world { Kind }

pub type Probe { pub readonly layout: Layout, grounds: Grounds, rules: List<Rule> }

// A clause. It counts landmarks until it has `enough`, which is a failure if it wants none.
type Rule {
  kind: Kind,
  grounds: Grounds,
  within: u16,
  enough: u16,
  wants_none: Bool,
  side: Int,  // The landmarks that it can count are in a square of this many regions each way.
}

// Returns none if the ground or the regions rule the wish out in every world.
pub fn Probe.of(wished: Wish) -> Probe? {
  layout = Layout(wished)
  if layout.anchors == 0 { return none }

  // The anchors already have enough sites nearby, so the terrain decides. A wish for more of them
  // is likelier to fail, and a close clause has fewer to look at.
  rules = wished.clauses
    .filter_map(clause => Rule.of(clause))
    .sorted_by(rule => rule.within / rule.enough)
  Probe { layout, grounds: try Grounds.of(wished.subject), rules }
}

// Returns none if the clause's thing can't stand anywhere.
fn Rule.of(clause: Clause) -> Rule? {
  Rule {
    kind: clause.thing.kind,
    grounds: try Grounds.of(clause.thing),
    within: u16(clause.within),
    enough: if clause.amount is :at_least(wanted) { u16(wanted) } else { 1 },
    wants_none: clause.amount is :no,
    side: min((2 * clause.within).ceil_div(world.region_side) + 1, 4),
  }
}

// Gives each candidate the anchors that its sites allow, and drops those that have none.
pub simd fn find_anchors(wished: Layout, edit found: Candidates) {
  simd512.enable()
  var ours = Places(), theirs = Places(), kept: Count = 0
  size = found.size
  for at in 0..size by lanes {
    block = found.block_at(at)
    anchors = wished.anchors_for(block.seed_lows, block.seed_middles, edit ours, edit theirs)
    chosen = first_lanes(size - at) & lanes_where(lane => anchors[lane] != 0)
    kept = found.put_anchored(kept, block, anchors, chosen)
  }

  found.size = kept
}

// Moves the candidates that meet the wish at one of their anchors to `met`, in any order, and drops
// the rest. Each has to have an anchor.
pub fn Probe.move_matching(self, edit waiting: Candidates, edit met: Candidates) {
  met.size = 0
  while waiting.size > 0 {
    settled = met.size
    while waiting.size > 0 { @move_standing(edit waiting, edit met) }
    for rule in @rules { rule.apply(@layout.kind, edit met, settled, edit waiting) }
  }
}

// Moves on the candidates whose first anchor stands. The others wait to try their next.
simd fn Probe.move_standing(self, edit waiting: Candidates, edit standing: Candidates) {
  simd512.enable()
  (placers, grounds, size) = (sites.placers[Int(@layout.kind)], @grounds, waiting.size)

  // Each step of finding a tile waits for the last, so that's done a row ahead.
  var kept: Count = 0, moved = standing.size
  var next_tiles = first_tiles(placers, row_at(waiting.anchors, 0), waiting.block_at(0))
  for at in 0..size by lanes {
    tiles = next_tiles
    next_tiles =
      first_tiles(placers, row_at(waiting.anchors, at + lanes), waiting.block_at(at + lanes))
    (block, anchors) = (waiting.block_at(at), row_at(waiting.anchors, at))
    present = first_lanes(size - at)
    stands = grounds.lanes_on(block.key_lows, block.key_highs, tiles)
    moved = standing.put_anchored(moved, block, anchors, present & stands)
    kept = retry(edit waiting, kept, block, anchors, present & ~stands)
  }

  (waiting.size, standing.size) = (kept, moved)
}

// Tests the candidates from `first` on at their first anchor. Those that fail go back to wait.
simd fn Rule.apply(
  self,
  subject: Kind,
  edit tried: Candidates,
  first: Count,
  edit waiting: Candidates,
) {
  simd512.enable()
  size = tried.size
  var kept = first, returned = waiting.size
  for at in first..size by lanes {
    (block, anchors) = (tried.block_at(at), row_at(tried.anchors, at))
    present = first_lanes(size - at)
    var near = @regions_near(first_tiles(sites.placers[Int(subject)], anchors, block), block)
    if @kind == subject {
      near = row_of(lane => near[lane] & ~first_bit(anchors[lane]))
    }

    has_enough = @lanes_with_enough(near, block, present)
    passing = if @wants_none { ~has_enough } else { has_enough }
    kept = tried.put_anchored(kept, block, anchors, present & passing)
    returned = retry(edit waiting, returned, block, anchors, present & ~passing)
  }

  (tried.size, waiting.size) = (kept, returned)
}

// Puts back those of the failed lanes that have another anchor to try.
inline fn retry(
  edit waiting: Candidates,
  at: Count,
  block: Block,
  anchors: Row,
  failed: Lanes,
) -> Count {
  others = row_of(lane => without_first(anchors[lane]))
  waiting.put_anchored(at, block, others, failed & lanes_where(lane => others[lane] != 0))
}

// Returns the regions whose sites are near each lane's tile.
inline fn Rule.regions_near(self, tiles: Row, block: Block) -> Row {
  (placers, last) = (sites.placers[Int(@kind)], u16(4 - @side))
  north_west = row_of(lane => {
    column = min((tiles[lane] & 255).saturating_sub(@within) >> 6, last)
    row = min((tiles[lane] >> 8).saturating_sub(@within) >> 6, last)
    (row <<% 2) | column
  })

  var near = [u16(0); lanes]
  for down in 0..@side {
    for across in 0..@side {
      step = u16(4 * down + across)
      for lane in 0..lanes {
        region = north_west[lane] +% step
        tile = placers.at(region).tile(block.seed_lows[lane], block.seed_middles[lane])
        near[lane] |= if sites.is_near(tiles[lane], tile, @within) {
          look_up(region_bits, region)
        } else {
          0
        }
      }
    }
  }

  with_sites = sites.regions_with(@kind)
  row_of(lane => near[lane] & with_sites)
}

// Looks at the terrain of one site after another, until that has settled every lane.
inline fn Rule.lanes_with_enough(self, regions: Row, block: Block, among: Lanes) -> Lanes {
  placers = sites.placers[Int(@kind)]
  var left = regions, missing = [@enough; lanes]
  var unsettled = among & lanes_where(lane => left[lane] != 0), has_enough: Lanes = 0
  while unsettled != 0 {
    tiles = first_tiles(placers, left, block)
    stands = unsettled & @grounds.lanes_on(block.key_lows, block.key_highs, tiles)
    missing =
      row_of(lane => if (stands >> lane) & 1 != 0 { missing[lane] -% 1 } else { missing[lane] })
    left = row_of(lane => without_first(left[lane]))
    has_enough = lanes_where(lane => missing[lane] == 0)
    unsettled &= ~has_enough & lanes_where(lane => u16(left[lane].count_ones()) >= missing[lane])
  }

  has_enough
}

// Returns the tile of the site in each lane's first region.
inline fn first_tiles(placers: Placers, regions: Row, block: Block) -> Row {
  row_of(
    lane => placers.at(first_region(regions[lane]))
      .tile(block.seed_lows[lane], block.seed_middles[lane])
  )
}

const region_bits = row_of(region => u16(1) <<% (region % 16))

// Each shift of this number has different top bits, so those say which bit it was multiplied by.
const de_bruijn: u16 = 0x09af

const shifts =
  row_of(top => u16(region_bits.find_where(bit => (bit *% de_bruijn) >> 12 == top) else 0))

inline fn first_region(regions: Regions) -> u16 {
  claim regions == 0 or result == regions.trailing_zeros()

  look_up(shifts, (first_bit(regions) *% de_bruijn) >> 12)
}

inline fn first_bit(regions: Regions) -> Regions { regions & (0 -% regions) }
inline fn without_first(regions: Regions) -> Regions { regions & (regions -% 1) }
