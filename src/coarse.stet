// The sieve's first stage, which extends prefixes from 20 bits to 26. That puts each site in a box
// of 8 by 8 tiles, and a child survives if each wish has an anchor whose box has enough others
// near.
//
// It works on 64 consecutive prefixes at once, with one in each byte of a vector. For a pair of
// sites, a table gives the notches at which they're near, by the difference between their phases.
import masks
import cpu/simd512
import ./layout { Layout }
import ./rows { for_each_bit }
import ./sequence { low_mask }
import ./sites { Reach, Region, Regions, for_each_region }
import ./wheel { Children, coarse_bit, fine_bit, notches }
import ./wish { Count, Steps }
import ./world { Kind, SiteId, region_count, site_count }

pub const group_size = 64
pub const group_count = (1 << coarse_bit) / group_size
pub const most_wishes = 4

// A set of notches for each prefix of a group, or for each difference of phase. It's cut into
// bytes, with notches 0 to 7 in the first row, since a vector can look 64 bytes up at once.
type Slices = [[u8; 64]; 8]

pub type Test { kind: Kind, anchors: List<Anchor> }
type Anchor { region: Region, site: SiteId, needs: List<Need> }
type Need { kind: Kind, wanted: Count, neighbors: List<SiteId>, tables: List<Slices> }

pub fn Test.new(wished: Layout) -> Test {
  var anchors = List<Anchor>()
  for_each_region(wished.anchors, region => {
    site = sites.id(wished.kind, region)
    needs = wished.needs.map(need => {
      var neighbors = List<SiteId>()
      for_each_region(need.neighbors[region], other => neighbors.push(sites.id(need.kind, other)))
      tables = neighbors.map(neighbor => near_notches(site, neighbor, need.within))
      Need { kind: need.kind, wanted: need.wanted, neighbors, tables }
    })

    anchors.push(Anchor { region, site, needs })
  })

  Test { kind: wished.kind, anchors }
}

// Returns the anchor's notches at which the two may be near, by the neighbor's lead in phase.
simd fn near_notches(anchor: SiteId, neighbor: SiteId, within: Steps) -> Slices {
  (from, to) = (sites.all[anchor], sites.all[neighbor])
  (ours, theirs) = (wheel.all.coarse[anchor], wheel.all.coarse[neighbor])
  (our_slack, their_slack) = (from.slack(low_mask(fine_bit)), to.slack(low_mask(fine_bit)))
  (across, down) =
    (Reach(within, our_slack.x, their_slack.x), Reach(within, our_slack.y, their_slack.y))
  (here, there) = (from.box_corner(0, 0), to.box_corner(0, 0))
  var near: Slices = [[0; 64]; 8]
  for lead in 0..notches {
    at_notches = masks.bitmask_x64(notch => {
      across.allows(here.x +% ours.xs[notch], there.x +% theirs.xs[notch + lead])
        & down.allows(here.y +% ours.ys[notch], there.y +% theirs.ys[notch + lead])
    })

    for slice in 0..8 { near[slice][lead] = u8.wrap(at_notches >> (8 * slice)) }
  }

  near
}

// The prefixes that have survived. Each is held as the low 32 bits of its first seed, with the
// anchors that are left for each wish.
pub data Survivors {
  size: Size = 0,
  firsts: [u32; survivor_room] = [0; survivor_room],
  anchors: [[Regions; survivor_room]; most_wishes] = [[0; survivor_room]; most_wishes],
}

// That's all the children of a group, and some that were there before.
pub const survivor_room = group_size * notches + 1024

// Scratch space for a group.
pub type Group {
  first: u32 = 0,
  phases: [[u8; group_size]; site_count] = [[0; group_size]; site_count],
  has_phases: [Bool; 6] = [false; 6],  // By kind.

  // The notches at which each anchor passed, by wish and then by region.
  passed: [[Slices; region_count]; most_wishes] = [[[[0; 64]; 8]; region_count]; most_wishes],

  // The children that survived.
  listed_lanes: [u8; group_size * notches] = [0; group_size * notches],
  listed_children: [u8; group_size * notches] = [0; group_size * notches],
}

pub fn Group.new() -> Group { Group {} }

// Extends the 64 prefixes of the seeds from `first` on, and adds the children that pass every test.
pub simd fn Group.sift(
  edit self,
  tests: [Test],
  first: u32,
  among: Children,
  edit survivors: Survivors,
) {
  require tests.size <= most_wishes

  simd512.enable()
  (@first, @has_phases) = (first, [false; 6])
  var passing = [among; group_size], with_children: [Regions; most_wishes] = [0; most_wishes]
  for number, test in tests {
    var at_any_anchor = [u64(0); group_size]
    @find_phases(test.kind)
    for anchor in test.anchors {
      if not @try_anchor(anchor, number, edit at_any_anchor) { continue }
      with_children[number] |= u16(1) << anchor.region
    }

    for lane in 0..group_size { passing[lane] &= at_any_anchor[lane] }
    if masks.bitmask_x64(lane => passing[lane] != 0) == 0 { return }
  }

  var count: Size = 0
  for_each_bit(masks.bitmask_x64(lane => passing[lane] != 0), lane => {
    for_each_bit(passing[lane], child => {
      (@listed_lanes[count], @listed_children[count]) = (u8(lane), u8(child))
      count += 1
    })
  })

  for at in 0..count by 64 {
    var lanes = [u8(0); 64], children = [u8(0); 64]
    for i in 0..64 { lanes[i] = @listed_lanes[at + i] }
    for i in 0..64 { children[i] = @listed_children[at + i] }
    edit firsts = survivors.firsts[survivors.size + at..][..64]
    for i in 0..64 {
      firsts[i] = first +% u32(lanes[i]) +% (u32(children[i]) << coarse_bit)
    }

    for number, test in tests {
      anchors = @anchors_of(test.kind, number, with_children[number], lanes, children)
      edit listed = survivors.anchors[number][survivors.size + at..][..64]
      for i in 0..64 { listed[i] = anchors[i] }
    }
  }

  survivors.size += count
}

const bits_of_byte: [u8; 8] = [1, 2, 4, 8, 16, 32, 64, 128]

// Returns which of the regions have a wish's anchor, for 64 children of any of the prefixes.
inline fn Group.anchors_of(
  self,
  kind: Kind,
  number: Int,
  regions: Regions,
  lanes: [u8; 64],
  children: [u8; 64],
) -> [Regions; 64] {
  var anchors = [u16(0); 64]
  for_each_region(regions, region => {
    phases = @phases[sites.id(kind, region)]
    passed = @passed[number][region]
    var notches_at = [u8(0); 64], bytes = [u8(0); 64]
    for i in 0..64 {
      notches_at[i] = (children[i] +% phases[Int(lanes[i] & 63)]) & 63
    }

    for slice in 0..8 {
      for i in 0..64 {
        byte = passed[slice][Int(lanes[i] & 63)]
        bytes[i] = if notches_at[i] >= u8(8 * slice) { byte } else { bytes[i] }
      }
    }

    chosen = masks.bitmask_x64(i => bytes[i] & bits_of_byte[Int(notches_at[i] & 7)] != 0)
    bit = u16(1) << region
    for i in 0..64 {
      anchors[i] = if (chosen >> i) & 1 != 0 { anchors[i] | bit } else { anchors[i] }
    }
  })

  anchors
}

inline fn Group.find_phases(edit self, kind: Kind) {
  if @has_phases[Int(kind)] { return }

  @has_phases[Int(kind)] = true
  var firsts = [u32(0); group_size]
  for lane in 0..group_size { firsts[lane] = @first +% u32(lane) }
  for_each_region(sites.regions_with(kind), region => {
    site = sites.id(kind, region)
    jump = sites.all[site].jump
    var tops = [u16(0); group_size]
    for lane in 0..group_size { tops[lane] = u16(jump.from(firsts[lane]) >> 16) }
    for lane in 0..group_size {
      @phases[site][lane] = u8(wheel.phase(site, tops[lane], coarse_bit))
    }
  })
}

// Adds the children in which the anchor has enough neighbors, or returns false if there are none.
inline fn Group.try_anchor(
  edit self,
  anchor: Anchor,
  number: Int,
  edit children: [Children; group_size],
) -> Bool {
  var passing: Slices = [[255; 64]; 8]
  for need in anchor.needs {
    @find_phases(need.kind)

    // The usual counts get code of their own, which keeps them in registers.
    match need.wanted {
      1 => @keep_enough<1>(edit passing, anchor.site, need, 1)
      2 => @keep_enough<2>(edit passing, anchor.site, need, 2)
      else => @keep_enough<region_count>(edit passing, anchor.site, need, need.wanted)
    }

    var in_any_slice = [u8(0); 64]
    for slice in 0..8 {
      for lane in 0..64 { in_any_slice[lane] |= passing[slice][lane] }
    }

    if masks.bitmask_x64(lane => in_any_slice[lane] != 0) == 0 { return false }
  }

  @passed[number][anchor.region] = passing
  whole = joined(passing)
  var phases = [u64(0); group_size]
  for lane in 0..group_size { phases[lane] = @phases[anchor.site][lane] }
  for lane in 0..group_size {
    children[lane] |= wheel.children_at(whole[lane], phases[lane])
  }

  true
}

// Keeps the notches at which at least `wanted` of the neighbors are near.
inline fn Group.keep_enough<room>(
  self,
  edit passing: Slices,
  anchor: SiteId,
  need: Need,
  wanted: Count,
) {
  var more_than: [Slices; room] = [[[0; 64]; 8]; room]
  for i, neighbor in need.neighbors {
    table = need.tables[i]
    var leads = [u8(0); 64]
    for lane in 0..64 {
      leads[lane] = @phases[neighbor][lane] -% @phases[anchor][lane]
    }

    for slice in 0..8 {
      var near = [u8(0); 64]
      for lane in 0..64 { near[lane] = table[slice][Int(leads[lane] & 63)] }
      for count in reverse 1..wanted {
        for lane in 0..64 {
          more_than[count][slice][lane] |= more_than[count - 1][slice][lane] & near[lane]
        }
      }

      for lane in 0..64 { more_than[0][slice][lane] |= near[lane] }
    }
  }

  for slice in 0..8 {
    for lane in 0..64 { passing[slice][lane] &= more_than[wanted - 1][slice][lane] }
  }
}

// Puts each lane's eight bytes together.
inline fn joined(slices: Slices) -> [u64; 64] {
  var pairs = [[u16(0); 64]; 4], fours = [[u32(0); 64]; 2], whole = [u64(0); 64]
  for i in 0..4 {
    for lane in 0..64 {
      pairs[i][lane] = u16(slices[2 * i][lane]) | (u16(slices[2 * i + 1][lane]) << 8)
    }
  }

  for i in 0..2 {
    for lane in 0..64 {
      fours[i][lane] = u32(pairs[2 * i][lane]) | (u32(pairs[2 * i + 1][lane]) << 16)
    }
  }

  for lane in 0..64 {
    whole[lane] = u64(fours[0][lane]) | (u64(fours[1][lane]) << 32)
  }

  whole
}
