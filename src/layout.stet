// What a wish asks of where sites are, leaving terrain aside. It supposes that every site has its
// landmark, so it allows every anchor at which the wish is met.
import ./grounds { Grounds }
import ./rows { Lanes, Row, lanes, lanes_where, row_of }
import ./sites { Reach, Region, Regions, for_each_region }
import ./wish { Clause, Count, Steps, Wish }
import ./world { Kind, region_count }

// `anchors` are the regions whose site of this kind could be the wish's anchor.
pub data Layout { kind: Kind, anchors: Regions, needs: List<Need> }

// A clause that asks for some landmarks. `neighbors` has the regions that are close enough to
// count, for an anchor in each region.
pub data Need { kind: Kind, wanted: Count, within: Steps, neighbors: [Regions; region_count] }

pub fn Layout.new(wished: Wish) -> Layout {
  var layout = Layout { kind: wished.subject.kind, anchors: regions_for(wished.subject), needs: [] }
  for clause in wished.clauses {
    if clause.amount is :no { continue }
    need = Need(layout.kind, clause)
    for anchor, neighbors in need.neighbors {
      if neighbors.count_ones() < need.wanted { layout.anchors &= ~(u16(1) << anchor) }
    }

    layout.needs.push(need)
  }

  // The need with the least room for each landmark is the likeliest to fail.
  layout.needs.sort_by(
    need => (need.within + 1) * (need.within + 1) * 256 / (need.wanted * need.wanted)
  )
  layout
}

// A clause that says "no" gives the need that breaks it.
pub fn Need.new(subject: Kind, clause: Clause) -> Need {
  var neighbors: [Regions; region_count] = [0; region_count]
  for anchor in 0..region_count { neighbors[anchor] = neighbors_of(subject, anchor, clause) }
  wanted = if clause.amount is :at_least(count) { count } else { 1 }
  Need { kind: clause.thing.kind, wanted, within: clause.within, neighbors }
}

fn regions_for(thing: wish.Thing) -> Regions {
  if Grounds.of(thing) is none { 0 } else { sites.regions_with(thing.kind) }
}

// Returns the regions whose sites the clause might count, for an anchor of this kind in this
// region.
pub fn neighbors_of(kind: Kind, region: Region, clause: Clause) -> Regions {
  var found: Regions = 0
  anchor = sites.at(kind, region)
  for_each_region(regions_for(clause.thing), other => {
    // With no bits known, a site's box is its whole region.
    site = sites.at(clause.thing.kind, other)
    reach = Reach(clause.within, anchor.slack(0).x, site.slack(0).x)
    (from, to) = (anchor.box_corner(0, 0), site.box_corner(0, 0))
    if site != anchor and reach.allows(from.x, to.x) and reach.allows(from.y, to.y) {
      found |= u16(1) << other
    }
  })

  found
}

// Where the sites of one kind are, by region, for a seed in each lane.
pub type Places {
  xs: [Row; region_count] = [[0; lanes]; region_count],
  ys: [Row; region_count] = [[0; lanes]; region_count],
}

pub inline fn Places.new() -> Places { Places {} }

pub inline fn Places.find(edit self, kind: Kind, seed_lows: Row, seed_middles: Row) {
  for_each_region(sites.regions_with(kind), region => {
    placer = sites.placers[Int(kind)].at(u16(region))
    tiles = row_of(lane => placer.tile(seed_lows[lane], seed_middles[lane]))
    @xs[region] = row_of(lane => tiles[lane] & 255)
    @ys[region] = row_of(lane => tiles[lane] >> 8)
  })
}

pub inline fn Places.tiles(self, region: Region) -> Row {
  row_of(lane => @xs[region][lane] | (@ys[region][lane] <<% 8))
}

// In the other lanes, the region's site is moved too far off to be near anything.
pub inline fn Places.keep(edit self, region: Region, kept: Lanes) {
  @xs[region] = row_of(lane => if (kept >> lane) & 1 != 0 { @xs[region][lane] } else { 0x8000 })
}

// Returns the anchors that have enough neighbors, for a seed in each lane. `ours` and `theirs` are
// scratch space.
pub inline fn Layout.anchors_for(
  self,
  seed_lows: Row,
  seed_middles: Row,
  edit ours: Places,
  edit theirs: Places,
) -> Row {
  var anchors = [@anchors; lanes], in_any_lane = @anchors
  if @needs.is_empty() { return anchors }

  ours.find(@kind, seed_lows, seed_middles)
  for need in @needs {
    if in_any_lane == 0 { break }
    if need.kind != @kind { theirs.find(need.kind, seed_lows, seed_middles) }
    places = if need.kind == @kind { ours } else { theirs }
    for_each_region(in_any_lane, region => {
      counts = need.count_near(ours, region, places)
      bit = u16(1) << region
      anchors = row_of(lane => if counts[lane] < u16(need.wanted) {
        anchors[lane] & ~bit
      } else {
        anchors[lane]
      })

      in_any_lane &= ~(u16(lanes_where(lane => anchors[lane] & bit != 0) == 0) << region)
    })
  }

  anchors
}

// Returns how many of `places` are near the anchor in this region.
pub inline fn Need.count_near(self, anchors: Places, region: Region, places: Places) -> Row {
  (within, width) = (u16(@within), u16(2 * @within))
  wests = row_of(lane => anchors.xs[region][lane] -% within)
  norths = row_of(lane => anchors.ys[region][lane] -% within)
  var counts = [u16(0); lanes]
  for_each_region(@neighbors[region], other => {
    for lane in 0..lanes {
      is_near = (places.xs[other][lane] -% wests[lane] <= width)
        & (places.ys[other][lane] -% norths[lane] <= width)
      counts[lane] = if is_near { counts[lane] +% 1 } else { counts[lane] }
    }
  })

  counts
}
