// A wish's spacing is what it asks of where sites are, leaving terrain aside. It supposes that
// every site has its landmark, so it allows every anchor at which the wish is met.
part proofs/spacing

import masks
import ./bit_sets { listed, members }
import ./clause_order
import ./grounds { Grounds }
import ./meaning { Origin, has_site, tile_of }
import ./rows { Lane, Lanes, Row, lanes, lanes_where, row_of }
import ./sites { Reach, Region, Regions, are_near, joined }
import ./terrain { Tile }
import ./wish { Clause, Count, Steps, Wish }
import ./world { Kind, region_count }

// `anchors` are the regions whose site of this kind could be the wish's anchor.
pub data Spacing { kind: Kind, anchors: Regions, needs: List<Need> }

// A clause that asks for some landmarks. `neighbors` has the regions that are close enough to
// count, for an anchor in each region.
pub data Need { kind: Kind, wanted: Count, within: Steps, neighbors: [Regions; region_count] }

// With these 32 bits, the anchor has enough sites near it.
pub spec fn Spacing.allows(self, anchor: Int, bits: u32) -> Bool {
  has_site(@kind, anchor)
    and has_bit(@anchors, anchor)
    and every need in @needs { need.sites_near(@kind, anchor, bits) >= need.wanted }
}

pub spec fn Need.sites_near(self, subject: Kind, anchor: Region, bits: u32) -> Int {
  opaque

  listed(@neighbors[anchor]).count(other => @is_near(subject, anchor, other, bits))
}

pub spec fn Need.is_near(self, subject: Kind, anchor: Int, other: Int, bits: u32) -> Bool {
  has_site(@kind, other)
    and are_near(tile_of(subject, anchor, bits), tile_of(@kind, other, bits), @within)
}

// It allows every anchor at which the wish is met, in any world.
pub spec fn Spacing.is_for(self, wished: Wish) -> Bool {
  @kind == wished.subject.kind and every origin: Origin {
    every anchor in 0..region_count {
      if meaning.meets_at(wished, anchor, origin) { @allows(anchor, origin.bits) }
    }
  }
}

pub fn Spacing.new(wished: Wish) -> Spacing {
  claim result.is_for(wished)
  claim every anchor in 0..region_count {
    if has_bit(result.anchors, anchor) { has_site(result.kind, anchor) }
  }

  claim result.anchors == 0 or every clause in wished.clauses {
    clause.amount is :no or Grounds.of(clause.thing) is not none
  }

  var spacing = Spacing {
    kind: wished.subject.kind,
    anchors: regions_for(wished.subject),
    needs: [],
  }

  for done, clause in wished.clauses {
    invariant keeps_anchors(spacing.anchors, wished)
    invariant every need in spacing.needs { need.follows_from(wished) }
    invariant spacing.anchors == 0 or every i in 0..done {
      wished.clauses[i].amount is :no or Grounds.of(wished.clauses[i].thing) is not none
    }

    if clause.amount is :no { continue }
    need = Need(spacing.kind, clause)
    proof need_follows(need, clause, wished)
    spacing.anchors &= need.roomy_anchors()
    proof roomy_anchors_are_kept(need, wished)
    spacing.needs.push(need)
  }

  spacing.needs.sort_by(need => clause_order.room_for_each(need.within, need.wanted))
  spacing
}

// Returns the regions that have enough neighbors.
fn Need.roomy_anchors(self) -> Regions {
  claim every anchor in 0..region_count {
    has_bit(result, anchor) == (@neighbors[anchor].count_ones() >= @wanted)
  }

  masks.bitmask_x16(anchor => @neighbors[anchor].count_ones() >= @wanted)
}

// A clause that says "no" gives the need that breaks it.
pub fn Need.new(subject: Kind, clause: Clause) -> Need {
  claim result.is_for(subject, clause)

  var neighbors: [Regions; region_count] = [0; region_count]
  for anchor in 0..region_count { neighbors[anchor] = neighbors_of(subject, anchor, clause) }
  wanted = if clause.amount is :at_least(count) { count } else { 1 }
  Need { kind: clause.thing.kind, wanted, within: clause.within, neighbors }
}

pub spec fn Need.is_for(self, subject: Kind, clause: Clause) -> Bool {
  @kind == clause.thing.kind
    and @within == clause.within
    and @wanted == (if clause.amount is :at_least(count) { count } else { 1 })
    and every anchor in 0..region_count {
      are_neighbors(@neighbors[anchor], subject, anchor, clause)
    }
}

fn regions_for(thing: wish.Thing) -> Regions {
  claim every region in 0..64 {
    has_bit(result, region) == (has_site(thing.kind, region) and Grounds.of(thing) is not none)
  }

  if Grounds.of(thing) is none { 0 } else { sites.regions_with(thing.kind) }
}

// Returns the regions whose sites the clause might count, for an anchor of this kind in this
// region.
pub fn neighbors_of(kind: Kind, region: Region, clause: Clause) -> Regions {
  claim are_neighbors(result, kind, region, clause)

  in_reach =
    masks.bitmask_x16(other => is_in_reach(kind, region, clause.thing.kind, other, clause.within))
  found = regions_for(clause.thing) & in_reach
  proof neighbors_are_in_reach(found, kind, region, clause)
  found
}

// With no bits known, a site's box is its whole region.
fn is_in_reach(kind: Kind, region: Region, other_kind: Kind, other: Region, within: Steps) -> Bool {
  (anchor, site) = (sites.at(kind, region), sites.at(other_kind, other))
  reach = Reach(within, anchor.slack(0).x, site.slack(0).x)
  (from, to) = (anchor.box_corner(0, 0), site.box_corner(0, 0))
  sites.id(kind, region) != sites.id(other_kind, other)
    and reach.allows(from.x, to.x)
    and reach.allows(from.y, to.y)
}

// The set has every site that the clause counts in some world, and doesn't have the anchor's own.
pub spec fn are_neighbors(set: Regions, kind: Kind, anchor: Int, clause: Clause) -> Bool {
  (set == 0 or Grounds.of(clause.thing) is not none)
    and if has_site(kind, anchor) {
      every other in 0..region_count {
        if has_bit(set, other) {
          has_site(clause.thing.kind, other) and (clause.thing.kind != kind or other != anchor)
        } else {
          every origin: Origin { not meaning.is_counted(clause, kind, anchor, other, origin) }
        }
      }
    }
}

// Where the sites of one kind are, by region, for a seed in each lane.
pub type Places {
  pub readonly xs: [Row; region_count] = [[0; lanes]; region_count],
  pub readonly ys: [Row; region_count] = [[0; lanes]; region_count],
}

pub inline fn Places.new() -> Places { Places {} }

pub spec fn Places.has(self, region: Region, lane: Lane, tile: Tile) -> Bool {
  @xs[region][lane] == tile.x and @ys[region][lane] == tile.y
}

pub spec fn Places.are_of(self, kind: Kind, seed_lows: Row, seed_middles: Row) -> Bool {
  every region in 0..region_count {
    every lane in 0..lanes {
      if has_site(kind, region) {
        @has(region, lane, tile_of(kind, region, joined(seed_lows[lane], seed_middles[lane])))
      }
    }
  }
}

pub inline fn Places.find(edit self, kind: Kind, seed_lows: Row, seed_middles: Row) {
  claim @are_of(kind, seed_lows, seed_middles)

  for region in members(sites.regions_with(kind)) {
    invariant every k in 0..64 {
      if has_bit(_rest.left, k) { has_site(kind, k) }
    }

    invariant every done in 0..region_count {
      every lane in 0..lanes {
        if has_site(kind, done) and not has_bit(_rest.left, done) {
          @has(done, lane, tile_of(kind, done, joined(seed_lows[lane], seed_middles[lane])))
        }
      }
    }

    placer = sites.placers[Int(kind)].at(u16(region))
    tiles = row_of(lane => placer.tile(seed_lows[lane], seed_middles[lane]))
    prove every lane in 0..lanes {
      sites.unpacked(tiles[lane])
        == tile_of(kind, region, joined(seed_lows[lane], seed_middles[lane]))
    } by {
      meaning.placer_finds(kind, region, seed_lows[lane], seed_middles[lane])
    }

    @xs[region] = row_of(lane => tiles[lane] & 255)
    @ys[region] = row_of(lane => tiles[lane] >> 8)
  }
}

pub inline fn Places.tiles(self, region: Region) -> Row {
  claim every lane in 0..lanes {
    every tile: Tile {
      if @has(region, lane, tile) { sites.unpacked(result[lane]) == tile }
    }
  }

  row_of(lane => @xs[region][lane] | (@ys[region][lane] <<% 8))
}

pub const far_off: u16 = 0x8000

// In the other lanes, the region's site is moved too far off to be near anything.
pub inline fn Places.keep(edit self, region: Region, kept: Lanes) {
  claim @ys == old @ys
  claim every other in 0..region_count { other == region or @xs[other] == (old @xs)[other] }
  claim every lane in 0..lanes {
    @xs[region][lane] == if has_bit(kept, lane) { (old @xs)[region][lane] } else { far_off }
  }

  @xs[region] = row_of(lane => if (kept >> lane) & 1 != 0 { @xs[region][lane] } else { far_off })
}

// The set has every anchor that the spacing allows with these bits.
pub spec fn Spacing.is_covered(self, anchors: Regions, bits: u32) -> Bool {
  every anchor in 0..region_count {
    if @allows(anchor, bits) { has_bit(anchors, anchor) }
  }
}

// Each wish has an anchor with these bits. Early rejection mustn't discard such a seed.
pub spec fn all_allow(wishes: [Spacing], bits: u32) -> Bool {
  every wished in wishes {
    any anchor in 0..region_count { wished.allows(anchor, bits) }
  }
}

// Returns the anchors that have enough neighbors, for a seed in each lane. `ours` and `theirs` are
// scratch space.
pub inline fn Spacing.anchors_for(
  self,
  seed_lows: Row,
  seed_middles: Row,
  edit ours: Places,
  edit theirs: Places,
) -> Row {
  claim @are_covered(result, seed_lows, seed_middles)

  var anchors = [@anchors; lanes], in_any_lane = @anchors
  if @needs.is_empty() { return anchors }

  ours.find(@kind, seed_lows, seed_middles)
  for need in @needs {
    if in_any_lane == 0 { break }
    if need.kind != @kind { theirs.find(need.kind, seed_lows, seed_middles) }
    places = if need.kind == @kind { ours } else { theirs }
    for region in members(in_any_lane) {
      counts = need.count_near(ours, region, places)
      prove every lane in 0..lanes {
        if @allows(region, joined(seed_lows[lane], seed_middles[lane])) {
          counts[lane] >= need.wanted
        }
      } by {
        count_has_sites_near(need, @kind, region, ours, places, seed_lows, seed_middles, lane)
      }

      bit = u16(1) << region
      anchors = row_of(lane => if counts[lane] < u16(need.wanted) {
        anchors[lane] & ~bit
      } else {
        anchors[lane]
      })

      in_any_lane &= ~(u16(lanes_where(lane => anchors[lane] & bit != 0) == 0) << region)
    }
  }

  anchors
}

pub spec fn Spacing.are_covered(self, anchors: Row, seed_lows: Row, seed_middles: Row) -> Bool {
  every lane in 0..lanes {
    @is_covered(anchors[lane], joined(seed_lows[lane], seed_middles[lane]))
  }
}

// Returns how many of `places` are near the anchor in this region.
pub inline fn Need.count_near(self, anchors: Places, region: Region, places: Places) -> Row {
  claim every lane in 0..lanes {
    result[lane]
      == listed(@neighbors[region]).count(other => @sees(anchors, region, places, other, lane))
  }

  (within, width) = (u16(@within), u16(2 * @within))
  wests = row_of(lane => anchors.xs[region][lane] -% within)
  norths = row_of(lane => anchors.ys[region][lane] -% within)
  var counts = [u16(0); lanes]
  proof bit_sets.listed_are_the_members(@neighbors[region])
  for other in members(@neighbors[region]) {
    invariant every lane in 0..lanes { counts[lane] + _rest.remaining().size <= region_count }
    invariant every lane in 0..lanes {
      counts[lane] + _rest.remaining().count(each => @sees(anchors, region, places, each, lane))
        == listed(@neighbors[region]).count(each => @sees(anchors, region, places, each, lane))
    }

    for lane in 0..lanes {
      is_near = (places.xs[other][lane] -% wests[lane] <= width)
        & (places.ys[other][lane] -% norths[lane] <= width)
      counts[lane] = if is_near { counts[lane] +% 1 } else { counts[lane] }
    }
  }

  counts
}

pub spec fn Need.sees(
  self,
  anchors: Places,
  region: Region,
  places: Places,
  other: Int,
  lane: Lane,
) -> Bool {
  0 <= other < region_count
    and places.xs[other][lane] -% (anchors.xs[region][lane] -% u16(@within)) <= 2 * @within
    and places.ys[other][lane] -% (anchors.ys[region][lane] -% u16(@within)) <= 2 * @within
}
