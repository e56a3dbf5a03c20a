part of coarse

spec fn has_notch(slices: Slices, lane: Int, notch: Int) -> Bool {
  0 <= lane < 64 and 0 <= notch < notches and has_bit(slices[notch / 8][lane], notch % 8)
}

spec fn kind_number(site: SiteId) -> Int { (site + region_count - 1) / region_count }

spec fn phase_in(site: SiteId, first: u32, lane: Int) -> Int {
  claim 0 <= result < notches

  wheel.phase_of(site, first +% u32.wrap(lane.clamp(0, group_size)), coarse_bit)
}

spec fn are_phases(phases: [u8; group_size], site: SiteId, first: u32) -> Bool {
  every lane in 0..group_size { phases[lane] == phase_in(site, first, lane) }
}

spec fn Phases.keeps(self, before: Phases) -> Bool {
  @first == before.first and every kind in 0..6 {
    if before.has_kind[kind] { @has_kind[kind] }
  }
}

// The set has the notch at which the site is in this child of this prefix.
spec fn has_child(slices: Slices, site: SiteId, first: u32, lane: Int, child: Int) -> Bool {
  has_notch(slices, lane, (phase_in(site, first, lane) + child) % notches)
}

spec fn has_seed(slices: Slices, site: SiteId, first: u32, bits: u32) -> Bool {
  has_child(slices, site, first, lane_of(first, bits), child_of(first, bits))
}

// The test on two sites' boxes from which the tables are made.
spec fn may_be_near(
  anchor: SiteId,
  neighbor: SiteId,
  within: Steps,
  notch: Int,
  lead: Int,
) -> Bool {
  opaque

  require 0 <= notch < notches, 0 <= lead < notches

  (from, to) = (sites.all[anchor], sites.all[neighbor])
  (ours, theirs) = (wheel.all.coarse[anchor].at(notch), wheel.all.coarse[neighbor].at(notch + lead))
  (our_slack, their_slack) = (from.slack(low_mask(fine_bit)), to.slack(low_mask(fine_bit)))
  (here, there) = (from.box_corner(0, 0), to.box_corner(0, 0))
  Reach(within, our_slack.x, their_slack.x).allows(here.x +% ours.x, there.x +% theirs.x)
    and Reach(within, our_slack.y, their_slack.y).allows(here.y +% ours.y, there.y +% theirs.y)
}

spec fn is_table(table: Slices, anchor: SiteId, neighbor: SiteId, within: Steps) -> Bool {
  every lead in 0..notches {
    every notch in 0..notches {
      has_notch(table, lead, notch) == may_be_near(anchor, neighbor, within, notch, lead)
    }
  }
}

spec fn are_near(anchor: SiteId, neighbor: SiteId, within: Steps, bits: u32) -> Bool {
  sites.are_near(world.tile_at(bits, anchor), world.tile_at(bits, neighbor), within)
}

// Two sites that are near in a seed's world are near in the table, where that seed's prefix reads
// it.
proof fn near_sites_are_in_table(
  anchor: SiteId,
  neighbor: SiteId,
  within: Steps,
  first: u32,
  bits: u32,
) {
  spec (lane, child) = (lane_of(first, bits), child_of(first, bits))
  spec notch = (phase_in(anchor, first, lane) + child) % notches
  spec lead = (phase_in(neighbor, first, lane) - phase_in(anchor, first, lane) + notches) % notches

  require lane < group_size, are_near(anchor, neighbor, within, bits)

  claim may_be_near(anchor, neighbor, within, notch, lead)

  wheel.coarse_wheel_holds_site(anchor, first +% u32(lane), child, bits, notch)
  wheel.coarse_wheel_holds_site(neighbor, first +% u32(lane), child, bits, notch + lead)
}

spec fn Need.has_tables(self, anchor: SiteId) -> Bool {
  @tables.size == @neighbors.size and every i in 0..@neighbors.size {
    kind_number(@neighbors[i]) == Int(@kind)
      and is_table(@tables[i], anchor, @neighbors[i], @within)
  }
}

// How many of the first neighbors are near, in the world of a seed with these bits.
spec fn Need.count_near(self, anchor: SiteId, bits: u32, end: Int) -> Int {
  require 0 <= end <= @neighbors.size

  @neighbors[..end].count(neighbor => are_near(anchor, neighbor, @within, bits))
}

spec fn Need.is_for(self, need: spacing.Need, subject: Kind, region: Region) -> Bool {
  @wanted == need.wanted and @has_tables(sites.id(subject, region)) and every bits: u32 {
    @count_near(sites.id(subject, region), bits, @neighbors.size)
      >= need.sites_near(subject, region, bits)
  }
}

spec fn Anchor.is_for(self, wished: Spacing) -> Bool {
  @site == sites.id(wished.kind, @region)
    and @needs.size == wished.needs.size
    and every i in 0..@needs.size { @needs[i].is_for(wished.needs[i], wished.kind, @region) }
}

proof fn neighbor_is_counted(
  before: Need,
  after: Need,
  need: spacing.Need,
  subject: Kind,
  region: Region,
  other: Region,
) {
  spec anchor = sites.id(subject, region)

  require after.neighbors == before.neighbors + [sites.id(need.kind, other)],
    after.within == need.within,
    before.within == need.within

  claim every bits: u32 {
    after.count_near(anchor, bits, after.neighbors.size)
      >= before.count_near(anchor, bits, before.neighbors.size)
        + Int(need.is_near(subject, region, other, bits))
  }
}

spec fn counted(
  before: [Slices],
  table: Slices,
  leads: [u8; 64],
  count: Int,
  slice: Int,
  lane: Int,
) -> u8 {
  require 0 <= count < before.size, 0 <= slice < 8, 0 <= lane < 64

  near = table[slice][leads[lane] % 64]
  before[count][slice][lane] | if count == 0 { near } else { before[count - 1][slice][lane] & near }
}

spec fn Need.has_counted(
  self,
  more_than: [Slices],
  wanted: Int,
  anchor: SiteId,
  first: u32,
  end: Int,
) -> Bool {
  wanted <= more_than.size and 0 <= end <= @neighbors.size and every bits: u32 {
    every count in 0..wanted {
      if lane_of(first, bits) < group_size and @count_near(anchor, bits, end) > count {
        has_seed(more_than[count], anchor, first, bits)
      }
    }
  }
}

proof fn one_more_is_counted(
  need: Need,
  before: [Slices],
  after: [Slices],
  wanted: Count,
  anchor: SiteId,
  phases: Phases,
  i: Int,
  leads: [u8; 64],
) {
  require 0 <= i < need.neighbors.size, after.size == before.size, need.has_tables(anchor)
  require phases.has_kind[Int(need.kind)], phases.has_kind[kind_number(anchor)]
  require need.has_counted(before, wanted, anchor, phases.first, i)
  require every lane in 0..64 {
    leads[lane] == phases.by_site[need.neighbors[i]][lane] -% phases.by_site[anchor][lane]
  }

  require every count in 0..wanted {
    every slice in 0..8 {
      every lane in 0..64 {
        after[count][slice][lane] == counted(before, need.tables[i], leads, count, slice, lane)
      }
    }
  }

  claim need.has_counted(after, wanted, anchor, phases.first, i + 1)

  spec (first, neighbor) = (phases.first, need.neighbors[i])
  prove every count in 0..wanted {
    every lane in 0..64 {
      every notch in 0..notches {
        has_notch(after[count], lane, notch)
          == (has_notch(before[count], lane, notch)
            or has_notch(need.tables[i], leads[lane] % 64, notch)
              and (count == 0 or has_notch(before[count - 1], lane, notch)))
      }
    }
  }

  prove every bits: u32 {
    if lane_of(first, bits) < group_size and are_near(anchor, neighbor, need.within, bits) {
      has_notch(
        need.tables[i],
        leads[lane_of(first, bits)] % 64,
        (phase_in(anchor, first, lane_of(first, bits)) + child_of(first, bits)) % notches,
      )
    }
  } by {
    near_sites_are_in_table(anchor, neighbor, need.within, first, bits)
  }

  prove every bits: u32 {
    need.count_near(anchor, bits, i + 1)
      == need.count_near(anchor, bits, i) + Int(are_near(anchor, neighbor, need.within, bits))
  }
}

// Every seed of the group in which the anchor is allowed has its notch and its child.
spec fn is_recorded(
  passed: Slices,
  has_children: Bool,
  children: [Children; group_size],
  wished: Spacing,
  region: Region,
  first: u32,
) -> Bool {
  every bits: u32 {
    if lane_of(first, bits) < group_size and wished.allows(region, bits) {
      has_children
        and has_seed(passed, sites.id(wished.kind, region), first, bits)
        and has_bit(children[lane_of(first, bits)], child_of(first, bits))
    }
  }
}

spec fn has_passed(passed: Passed, regions: Regions, wished: Spacing, first: u32) -> Bool {
  every bits: u32 {
    every region in 0..region_count {
      if lane_of(first, bits) < group_size and wished.allows(region, bits) {
        has_bit(regions, region)
          and has_seed(passed[region], sites.id(wished.kind, region), first, bits)
      }
    }
  }
}

spec fn has_allowed(children: [Children; group_size], wished: Spacing, first: u32) -> Bool {
  every bits: u32 {
    every region in 0..region_count {
      if lane_of(first, bits) < group_size and wished.allows(region, bits) {
        has_bit(children[lane_of(first, bits)], child_of(first, bits))
      }
    }
  }
}

spec fn has_wanted(
  children: [Children; group_size],
  wishes: [Spacing],
  first: u32,
  among: Children,
) -> Bool {
  every bits: u32 {
    if lane_of(first, bits) < group_size
        and has_bit(among, child_of(first, bits))
        and all_allow(wishes, bits) {
      has_bit(children[lane_of(first, bits)], child_of(first, bits))
    }
  }
}

spec fn Listed.has(self, count: Int, lane: Int, child: Int) -> Bool {
  any k in 0..min(count, group_size * notches) { @lanes[k] == lane and @children[k] == child }
}

// The anchors have all that the wish allows in any seed of this child.
spec fn covers_child(anchors: Regions, wished: Spacing, first: u32, lane: Int, child: Int) -> Bool {
  opaque

  every bits: u32 {
    if lane_of(first, bits) == lane and lane < group_size and child_of(first, bits) == child {
      wished.is_covered(anchors, bits)
    }
  }
}

spec fn Survivors.is_child(
  self,
  i: Int,
  wishes: [Spacing],
  first: u32,
  lane: u8,
  child: u8,
) -> Bool {
  0 <= i < survivor_room
    and @firsts[i] == first +% u32(lane) +% (u32(child) << coarse_bit)
    and every number in 0..min(wishes.size, most_wishes) {
      covers_child(@anchors[number][i], wishes[number], first, lane, child)
    }
}

proof fn listed_survive(
  written: Survivors,
  survivors: Survivors,
  listed_children: Listed,
  count: Int,
  passing: [Children; group_size],
  wishes: [Spacing],
  first: u32,
  among: Children,
) {
  require 0 <= count <= group_size * notches, has_wanted(passing, wishes, first, among)
  require survivors.size == written.size + count,
    survivors.firsts == written.firsts,
    survivors.anchors == written.anchors
  require every lane in 0..group_size {
    every child in 0..notches {
      if has_bit(passing[lane], child) { listed_children.has(count, lane, child) }
    }
  }

  require every k in 0..count {
    written.is_child(
      written.size + k,
      wishes,
      first,
      listed_children.lanes[k],
      listed_children.children[k],
    )
  }

  claim every bits: u32 {
    if lane_of(first, bits) < group_size
        and has_bit(among, child_of(first, bits))
        and all_allow(wishes, bits) {
      survivors.has(wishes, first, bits)
    }
  } by {
    prove listed_children.has(count, lane_of(first, bits), child_of(first, bits))
  }
}
