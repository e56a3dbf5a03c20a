// The sieve's first stage, which extends prefixes from 20 bits to 26. That puts each site in a box
// of 8 by 8 tiles, and a child survives if each wish has an anchor whose box has enough others
// near.
//
// It works on 64 consecutive prefixes at once, with one in each byte of a vector. For a pair of
// sites, a table gives the notches at which they're near, by the difference between their phases.
part proofs/coarse

import masks
import cpu/simd512
import ./bit_sets { listed, members }
import ./meaning
import ./sequence { low_mask }
import ./sites { Reach, Region, Regions }
import ./spacing { Spacing, all_allow }
import ./wheel { Children, coarse_bit, fine_bit, notches }
import ./wish { Count, Steps }
import ./world { Kind, SiteId, region_count, site_count }

pub const group_size = 64
pub const group_count = (1 << coarse_bit) / group_size
pub const most_wishes = 4

// A set of notches for each prefix of a group, or for each difference of phase. It's cut into
// bytes, with notches 0 to 7 in the first row, since a vector can look 64 bytes up at once.
type Slices = [[u8; 64]; 8]

pub type Test { pub readonly wished: ProofOnly<Spacing>, kind: Kind, anchors: List<Anchor> }
  claim @kind == @wished.kind
  claim every anchor in @anchors { anchor.is_for(@wished) }
  claim every region in 0..region_count {
    if has_bit(@wished.anchors, region) {
      any anchor in @anchors { anchor.region == region }
    }
  }

type Anchor { region: Region, site: SiteId, needs: List<Need> }

type Need {
  kind: Kind,
  wanted: Count,
  within: ProofOnly<Steps>,
  neighbors: List<SiteId>,
  tables: List<Slices>,
}

pub fn Test.new(wished: Spacing) -> Test {
  claim result.wished == wished

  var anchors = List<Anchor>()
  for region in members(wished.anchors) {
    invariant every done in 0..region_count {
      if has_bit(wished.anchors, done) and not has_bit(_rest.left, done) {
        any anchor in anchors { anchor.region == done }
      }
    }

    anchors.push(Anchor(wished, region))
  }

  Test { wished: proof_only(wished), kind: wished.kind, anchors }
}

fn Anchor.new(wished: Spacing, region: Region) -> Anchor {
  claim result.region == region and result.is_for(wished)

  site = sites.id(wished.kind, region)
  needs = wished.needs.map(need => Need(need, wished.kind, region))
  Anchor { region, site, needs }
}

fn Need.new(need: spacing.Need, subject: Kind, region: Region) -> Need {
  claim result.is_for(need, subject, region)

  anchor = sites.id(subject, region)
  var made = Need {
    kind: need.kind,
    wanted: need.wanted,
    within: proof_only(need.within),
    neighbors: [],
    tables: [],
  }

  for other in members(need.neighbors[region]) {
    invariant every bits: u32 {
      made.count_near(anchor, bits, made.neighbors.size)
          + _rest.remaining().count(each => need.is_near(subject, region, each, bits))
        >= listed(need.neighbors[region]).count(each => need.is_near(subject, region, each, bits))
    }

    neighbor = sites.id(need.kind, other)
    spec before = made
    made.neighbors.push(neighbor)
    made.tables.push(near_notches(anchor, neighbor, need.within))
    proof neighbor_is_counted(before, made, need, subject, region, other)
  }

  made
}

// Returns the anchor's notches at which the two may be near, by the neighbor's lead in phase.
simd fn near_notches(anchor: SiteId, neighbor: SiteId, within: Steps) -> Slices {
  claim is_table(result, anchor, neighbor, within)

  (from, to) = (sites.all[anchor], sites.all[neighbor])
  (ours, theirs) = (wheel.all.coarse[anchor], wheel.all.coarse[neighbor])
  (our_slack, their_slack) = (from.slack(low_mask(fine_bit)), to.slack(low_mask(fine_bit)))
  (across, down) =
    (Reach(within, our_slack.x, their_slack.x), Reach(within, our_slack.y, their_slack.y))
  (here, there) = (from.box_corner(0, 0), to.box_corner(0, 0))
  var near: Slices = [[0; 64]; 8]
  for lead in 0..notches {
    invariant every done in 0..lead {
      every notch in 0..notches {
        has_notch(near, done, notch) == may_be_near(anchor, neighbor, within, notch, done)
      }
    }

    at_notches = masks.bitmask_x64(notch => {
      across.allows(here.x +% ours.xs[notch], there.x +% theirs.xs[notch + lead])
        & down.allows(here.y +% ours.ys[notch], there.y +% theirs.ys[notch + lead])
    })

    set_lane(edit near, lead, at_notches)
  }

  near
}

inline fn set_lane(edit slices: Slices, lane: Int, set: u64) {
  require 0 <= lane < 64
  claim every each in 0..64 {
    every notch in 0..notches {
      has_notch(slices, each, notch)
        == if each == lane { has_bit(set, notch) } else { has_notch(old slices, each, notch) }
    }
  }

  for slice in 0..8 { slices[slice][lane] = u8.wrap(set >> (8 * slice)) }
}

// The prefixes that have survived. Each is held as the low 32 bits of its first seed, with the
// anchors that are left for each wish.
pub data Survivors {
  size: Size = 0,
  firsts: [u32; survivor_room] = [0; survivor_room],
  anchors: [[Regions; survivor_room]; most_wishes] = [[0; survivor_room]; most_wishes],
}

// That's all the children of a group, and some that were there before.
pub const survivor_room = group_size * notches + 1024

// The survivor is the 26-bit prefix of these bits, counting from `base`, and has all of the anchors
// that the wishes allow with them.
pub spec fn Survivors.leads_to(self, i: Int, wishes: [Spacing], base: u32, bits: u32) -> Bool {
  0 <= i < survivor_room
    and @firsts[i] == base +% ((bits -% base) % (1 << fine_bit))
    and every number in 0..min(wishes.size, most_wishes) {
      wishes[number].is_covered(@anchors[number][i], bits)
    }
}

pub spec fn Survivors.has(self, wishes: [Spacing], base: u32, bits: u32) -> Bool {
  any i in 0..@size { @leads_to(i, wishes, base, bits) }
}

// Which of the prefixes from `first` on these bits begin with, and which child of it.
pub spec fn lane_of(first: u32, bits: u32) -> Int { (bits -% first) % (1 << coarse_bit) }
pub spec fn child_of(first: u32, bits: u32) -> Int { (bits -% first) / (1 << coarse_bit) % notches }

pub spec fn are_for(tests: [Test], wishes: [Spacing]) -> Bool {
  tests.size == wishes.size
    and every number in 0..tests.size { tests[number].wished == wishes[number] }
}

// Scratch space for a group.
pub type Group {
  phases: Phases = Phases {},

  // The notches at which each anchor passed, by wish and then by region.
  passed: [Passed; most_wishes] = [[[[0; 64]; 8]; region_count]; most_wishes],

  // The children that survived.
  listed: Listed = Listed {},
}

type Passed = [Slices; region_count]

// Each site's phase in each of the prefixes from `first` on, for the kinds that have been needed.
type Phases {
  by_site: [[u8; group_size]; site_count] = [[0; group_size]; site_count],
  first: u32 = 0,
  has_kind: [Bool; 6] = [false; 6],
}
  claim every site in 0..site_count {
    if @has_kind[kind_number(site)] { are_phases(@by_site[site], site, @first) }
  }

data Listed {
  lanes: [u8; group_size * notches] = [0; group_size * notches],
  children: [u8; group_size * notches] = [0; group_size * notches],
}

pub fn Group.new() -> Group { Group {} }

// Extends the 64 prefixes of the seeds from `first` on, and adds the children that pass every test.
pub simd fn Group.sift(
  edit self,
  tests: [Test],
  first: u32,
  among: Children,
  edit survivors: Survivors,
) {
  require tests.size <= most_wishes
  spec wishes = tests.map(test => test.wished)
  claim survivors.extends(old survivors)
  claim every bits: u32 {
    if lane_of(first, bits) < group_size
        and has_bit(among, child_of(first, bits))
        and all_allow(wishes, bits) {
      survivors.has(wishes, first, bits)
    }
  }

  simd512.enable()
  @phases.begin(first)
  var passing = [among; group_size], with_children: [Regions; most_wishes] = [0; most_wishes]
  for number, test in tests {
    // No child that the wishes allow has been dropped so far.
    invariant has_wanted(passing, wishes, first, among)

    var at_any_anchor = [u64(0); group_size]
    with_children[number] = test.try_anchors(edit @phases, edit @passed[number], edit at_any_anchor)
    for lane in 0..group_size { passing[lane] &= at_any_anchor[lane] }
    if masks.bitmask_x64(lane => passing[lane] != 0) == 0 { return }
  }

  count = @listed.set(passing)
  var at: Size = 0
  while at < count {
    var lanes = [u8(0); 64], children = [u8(0); 64]
    for i in 0..64 { lanes[i] = @listed.lanes[at + i] }
    for i in 0..64 { children[i] = @listed.children[at + i] }
    @write_children(tests, with_children, lanes, children, edit survivors, survivors.size + at)

    at += 64
  }

  spec written = survivors
  survivors.size += count
  proof listed_survive(written, survivors, @listed, count, passing, wishes, first, among)
}

// The survivors that it had before are still there.
pub spec fn Survivors.extends(self, before: Survivors) -> Bool {
  @size >= before.size and @is_same_before(before, before.size)
}

pub spec fn Survivors.is_same_before(self, other: Survivors, end: Int) -> Bool {
  every i in 0..min(end, survivor_room) {
    @firsts[i] == other.firsts[i]
      and every number in 0..most_wishes { @anchors[number][i] == other.anchors[number][i] }
  }
}

// Lists each prefix's children, and returns how many there are.
inline fn Listed.set(edit self, passing: [Children; group_size]) -> Size {
  claim result <= group_size * notches
  claim every lane in 0..group_size {
    every child in 0..notches {
      if has_bit(passing[lane], child) { @has(result, lane, child) }
    }
  }

  var count: Size = 0
  for lane in members(masks.bitmask_x64(lane => passing[lane] != 0)) {
    invariant every done in 0..group_size {
      every child in 0..notches {
        if has_bit(passing[done], child) and not has_bit(_rest.left, done) {
          @has(count, done, child)
        }
      }
    }

    count = @add(count, lane, passing[lane])
  }

  count
}

inline fn Listed.add(edit self, at: Size, lane: bit_sets.Member, children: Children) -> Size {
  proved require at <= group_size * notches
  claim at <= result <= group_size * notches
  claim every k in 0..at {
    @lanes[k] == (old @lanes)[k] and @children[k] == (old @children)[k]
  }

  claim every child in 0..notches {
    if has_bit(children, child) { @has(result, lane, child) }
  }

  var count = at
  for child in members(children) {
    invariant every done in 0..notches {
      if has_bit(children, done) and not has_bit(_rest.left, done) { @has(count, lane, done) }
    }

    (@lanes[count], @children[count]) = (u8(lane), u8(child))
    count += 1
  }

  count
}

// Writes 64 children of any of the prefixes, with their anchors, from `at` on.
inline fn Group.write_children(
  self,
  tests: [Test],
  with_children: [Regions; most_wishes],
  lanes: [u8; 64],
  children: [u8; 64],
  edit survivors: Survivors,
  at: Size,
) {
  require tests.size <= most_wishes
  spec wishes = tests.map(test => test.wished)
  proved require every number in 0..tests.size {
    @phases.has_kind[Int(tests[number].kind)]
      and has_passed(@passed[number], with_children[number], wishes[number], @phases.first)
  }

  claim survivors.size == (old survivors).size and survivors.is_same_before(old survivors, at)
  claim every k in at..at + 64 {
    survivors.is_child(k, wishes, @phases.first, lanes[k - at], children[k - at])
  }

  first = @phases.first
  edit firsts = survivors.firsts[at..][..64]
  for i in 0..64 {
    firsts[i] = first +% u32(lanes[i]) +% (u32(children[i]) << coarse_bit)
  }

  for number, test in tests {
    invariant survivors.is_same_before(old survivors, at)

    anchors =
      anchors_of(@phases, @passed[number], test.kind, with_children[number], lanes, children)
    prove every i in 0..64 {
      covers_child(anchors[i], wishes[number], first, lanes[i], children[i])
    }

    edit listed = survivors.anchors[number][at..][..64]
    for i in 0..64 { listed[i] = anchors[i] }
  }
}

const bits_of_byte: [u8; 8] = [1, 2, 4, 8, 16, 32, 64, 128]

// Returns which of the regions have a wish's anchor, for 64 children of any of the prefixes.
inline fn anchors_of(
  phases: Phases,
  passed: Passed,
  kind: Kind,
  regions: Regions,
  lanes: [u8; 64],
  children: [u8; 64],
) -> [Regions; 64] {
  proved require phases.has_kind[Int(kind)]
  claim every i in 0..64 {
    every region in 0..region_count {
      if has_bit(regions, region)
          and has_child(
            passed[region],
            sites.id(kind, region),
            phases.first,
            lanes[i] % 64,
            children[i],
          ) {
        has_bit(result[i], region)
      }
    }
  }

  var anchors = [u16(0); 64]
  for region in members(regions) {
    invariant every i in 0..64 {
      every done in 0..region_count {
        if has_bit(regions, done)
            and not has_bit(_rest.left, done)
            and has_child(
              passed[done],
              sites.id(kind, done),
              phases.first,
              lanes[i] % 64,
              children[i],
            ) {
          has_bit(anchors[i], done)
        }
      }
    }

    site = sites.id(kind, region)
    chosen = children_in(passed[region], phases.by_site[site], lanes, children)

    bit = u16(1) << region
    for i in 0..64 {
      anchors[i] = if (chosen >> i) & 1 != 0 { anchors[i] | bit } else { anchors[i] }
    }
  }

  anchors
}

// Returns which of 64 children are at one of their prefixes' notches.
inline fn children_in(
  slices: Slices,
  phases: [u8; group_size],
  lanes: [u8; 64],
  children: [u8; 64],
) -> u64 {
  claim every i in 0..64 {
    has_bit(result, i)
      == has_notch(slices, lanes[i] % 64, (phases[lanes[i] % 64] + children[i]) % notches)
  }

  var notches_at = [u8(0); 64], bytes = [u8(0); 64]
  for i in 0..64 {
    notches_at[i] = (children[i] +% phases[Int(lanes[i] & 63)]) & 63
  }

  for slice in 0..8 {
    invariant every i in 0..64 {
      slice == 0 or bytes[i] == slices[min(notches_at[i] / 8, slice - 1)][lanes[i] % 64]
    }

    for i in 0..64 {
      byte = slices[slice][Int(lanes[i] & 63)]
      bytes[i] = if notches_at[i] >= u8(8 * slice) { byte } else { bytes[i] }
    }
  }

  masks.bitmask_x64(i => bytes[i] & bits_of_byte[Int(notches_at[i] & 7)] != 0)
}

inline fn Phases.begin(edit self, first: u32) {
  claim @first == first

  (@first, @has_kind) = (first, [false; 6])
}

inline fn Phases.find(edit self, kind: Kind) {
  claim @has_kind[Int(kind)] and @keeps(old self)

  if @has_kind[Int(kind)] { return }

  var firsts = [u32(0); group_size]
  for lane in 0..group_size { firsts[lane] = @first +% u32(lane) }
  for region in members(sites.regions_with(kind)) {
    invariant every site in 0..site_count {
      if @has_kind[kind_number(site)]
          or kind_number(site) == Int(kind) and not has_bit(_rest.left, world.region_of(site)) {
        are_phases(@by_site[site], site, @first)
      }
    }

    site = sites.id(kind, region)
    find_phases(edit @by_site[site], site, firsts, proof_only(@first))
  }

  @has_kind[Int(kind)] = true
}

inline fn find_phases(
  edit phases: [u8; group_size],
  site: SiteId,
  firsts: [u32; group_size],
  first: ProofOnly<u32>,
) {
  proved require every lane in 0..group_size { firsts[lane] == first +% u32(lane) }
  claim are_phases(phases, site, first)

  jump = sites.all[site].jump
  var tops = [u16(0); group_size]
  for lane in 0..group_size { tops[lane] = u16(jump.from(firsts[lane]) >> 16) }
  for lane in 0..group_size { phases[lane] = u8(wheel.phase(site, tops[lane], coarse_bit)) }
  prove every lane in 0..group_size {
    phases[lane] == wheel.phase_of(site, firsts[lane], coarse_bit)
  }
}

// Adds the children in which an anchor has enough neighbors, and returns the anchors that have any.
inline fn Test.try_anchors(
  self,
  edit phases: Phases,
  edit passed: Passed,
  edit children: [Children; group_size],
) -> Regions {
  claim phases.keeps(old phases) and phases.has_kind[Int(@kind)]
  claim has_passed(passed, result, @wished, phases.first)
  claim has_allowed(children, @wished, phases.first)

  var with_children: Regions = 0
  phases.find(@kind)
  for done, anchor in @anchors {
    invariant every i in 0..done {
      is_recorded(
        passed[@anchors[i].region],
        has_bit(with_children, @anchors[i].region),
        children,
        @wished,
        @anchors[i].region,
        phases.first,
      )
    }

    has_children = anchor.add_children(
      edit phases,
      edit passed[anchor.region],
      edit children,
      proof_only(@wished),
    )
    if has_children { with_children |= u16(1) << anchor.region }
  }

  with_children
}

// Adds the children in which the anchor has enough neighbors, or returns false if there are none.
inline fn Anchor.add_children(
  self,
  edit phases: Phases,
  edit passed: Slices,
  edit children: [Children; group_size],
  wished: ProofOnly<Spacing>,
) -> Bool {
  proved require @is_for(wished), phases.has_kind[Int(wished.kind)]
  claim phases.keeps(old phases)
  claim every lane in 0..group_size {
    every child in 0..notches {
      if has_bit((old children)[lane], child) { has_bit(children[lane], child) }
    }
  }

  claim is_recorded(passed, result, children, wished, @region, phases.first)

  var passing: Slices = [[255; 64]; 8]
  for need in @needs {
    invariant every bits: u32 {
      if lane_of(phases.first, bits) < group_size and wished.allows(@region, bits) {
        has_seed(passing, @site, phases.first, bits)
      }
    }

    phases.find(need.kind)

    // The usual counts get code of their own, which keeps them in registers.
    match need.wanted {
      1 => need.keep_enough<1>(edit passing, phases, @site, 1)
      2 => need.keep_enough<2>(edit passing, phases, @site, 2)
      else => need.keep_enough<region_count>(edit passing, phases, @site, need.wanted)
    }

    if is_empty(passing) { return false }
  }

  passed = passing
  add_at_notches(edit children, passing, phases.by_site[@site])
  true
}

inline fn is_empty(slices: Slices) -> Bool {
  claim if result {
    every lane in 0..64 {
      every notch in 0..notches { not has_notch(slices, lane, notch) }
    }
  }

  var in_any_slice = [u8(0); 64]
  for slice in 0..8 {
    invariant every lane in 0..64 {
      if in_any_slice[lane] == 0 {
        every done in 0..slice { slices[done][lane] == 0 }
      }
    }

    for lane in 0..64 { in_any_slice[lane] |= slices[slice][lane] }
  }

  masks.bitmask_x64(lane => in_any_slice[lane] != 0) == 0
}

// Adds the children that are at these notches.
inline fn add_at_notches(
  edit children: [Children; group_size],
  slices: Slices,
  phases: [u8; group_size],
) {
  claim every lane in 0..group_size {
    every child in 0..notches {
      has_bit(children[lane], child)
        == (has_bit((old children)[lane], child)
          or has_notch(slices, lane, (phases[lane] + child) % notches))
    }
  }

  whole = joined(slices)
  var wide_phases = [u64(0); group_size]
  for lane in 0..group_size { wide_phases[lane] = phases[lane] }
  for lane in 0..group_size {
    children[lane] |= wheel.children_at(whole[lane], wide_phases[lane])
  }
}

// Keeps the notches at which at least `wanted` of the neighbors are near.
inline fn Need.keep_enough<room>(
  self,
  edit passing: Slices,
  phases: Phases,
  anchor: SiteId,
  wanted: Count,
) {
  proved require wanted <= room,
    @has_tables(anchor),
    phases.has_kind[Int(@kind)],
    phases.has_kind[kind_number(anchor)]
  claim every bits: u32 {
    if has_seed(old passing, anchor, phases.first, bits)
        and @count_near(anchor, bits, @neighbors.size) >= wanted {
      has_seed(passing, anchor, phases.first, bits)
    }
  }

  var more_than: [Slices; room] = [[[0; 64]; 8]; room]
  for i, neighbor in @neighbors {
    var leads = [u8(0); 64]
    for lane in 0..64 {
      leads[lane] = phases.by_site[neighbor][lane] -% phases.by_site[anchor][lane]
    }

    spec before = more_than
    count_one_more<room>(edit more_than, wanted, @tables[i], leads)
    proof one_more_is_counted(self, before, more_than, wanted, anchor, phases, i, leads)
  }

  keep_common(edit passing, more_than[wanted - 1])
}

// `more_than[n]` has the notches at which over n of the neighbors so far are near.
inline fn count_one_more<room>(
  edit more_than: [Slices; room],
  wanted: Count,
  table: Slices,
  leads: [u8; 64],
) {
  proved require wanted <= room
  claim every count in 0..wanted {
    every slice in 0..8 {
      every lane in 0..64 {
        more_than[count][slice][lane] == counted(old more_than, table, leads, count, slice, lane)
      }
    }
  }

  for slice in 0..8 {
    invariant every count in 0..wanted {
      every each in 0..8 {
        every lane in 0..64 {
          more_than[count][each][lane]
            == if each < slice {
              counted(old more_than, table, leads, count, each, lane)
            } else {
              (old more_than)[count][each][lane]
            }
        }
      }
    }

    var near = [u8(0); 64]
    for lane in 0..64 { near[lane] = table[slice][Int(leads[lane] & 63)] }
    for count in reverse 1..wanted {
      invariant every other in 0..wanted {
        every each in 0..8 {
          every lane in 0..64 {
            more_than[other][each][lane]
              == if each < slice or each == slice and other >= count {
                counted(old more_than, table, leads, other, each, lane)
              } else {
                (old more_than)[other][each][lane]
              }
          }
        }
      }

      more_than[count][slice] =
        either(more_than[count][slice], both(more_than[count - 1][slice], near))
    }

    more_than[0][slice] = either(more_than[0][slice], near)
  }
}

inline fn keep_common(edit slices: Slices, others: Slices) {
  claim every lane in 0..64 {
    every notch in 0..notches {
      has_notch(slices, lane, notch)
        == (has_notch(old slices, lane, notch) and has_notch(others, lane, notch))
    }
  }

  for slice in 0..8 {
    invariant every each in 0..8 {
      every lane in 0..64 {
        slices[each][lane]
          == if each < slice {
            (old slices)[each][lane] & others[each][lane]
          } else {
            (old slices)[each][lane]
          }
      }
    }

    slices[slice] = both(slices[slice], others[slice])
  }
}

inline fn both(a: [u8; 64], b: [u8; 64]) -> [u8; 64] {
  claim every lane in 0..64 { result[lane] == a[lane] & b[lane] }

  var row = [u8(0); 64]
  for lane in 0..64 { row[lane] = a[lane] & b[lane] }
  row
}

inline fn either(a: [u8; 64], b: [u8; 64]) -> [u8; 64] {
  claim every lane in 0..64 { result[lane] == a[lane] | b[lane] }

  var row = [u8(0); 64]
  for lane in 0..64 { row[lane] = a[lane] | b[lane] }
  row
}

// Puts each lane's eight bytes together.
inline fn joined(slices: Slices) -> [u64; 64] {
  claim every lane in 0..64 {
    every notch in 0..notches {
      has_bit(result[lane], notch) == has_notch(slices, lane, notch)
    }
  }

  var pairs = [[u16(0); 64]; 4], fours = [[u32(0); 64]; 2], whole = [u64(0); 64]
  for i in 0..4 {
    for lane in 0..64 {
      pairs[i][lane] = u16(slices[2 * i][lane]) | (u16(slices[2 * i + 1][lane]) << 8)
    }
  }

  for i in 0..2 {
    for lane in 0..64 {
      fours[i][lane] = u32(pairs[2 * i][lane]) | (u32(pairs[2 * i + 1][lane]) << 16)
    }
  }

  for lane in 0..64 {
    whole[lane] = u64(fours[0][lane]) | (u64(fours[1][lane]) << 32)
  }

  whole
}
