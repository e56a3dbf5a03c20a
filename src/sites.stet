// What a seed's low bits say about where landmarks can be.
//
// A draw's lowest used bits choose the largest halves of a region. So a prefix, which is a seed's
// lowest bits, puts each site in a box, and each further bit halves that box.
import ./meaning
import ./rows { Row, lanes, look_up, row_of }
import ./sequence { Depth, Jump, low_mask }
import ./terrain { Seed, Tile }
import ./wish { Steps }
import ./world { Kind, SiteId, drawn_kinds, first_used_bit, region_count, region_side, site_count }

// A place where a landmark may stand. `jump` leads from the seed straight to its draw.
pub data Site { kind: Kind, corner: Tile, jump: Jump }
  where corner.x <= 256 - region_side and corner.y <= 256 - region_side

pub const all: List<Site> = list_sites()

fn list_sites() -> List<Site> {
  // The start's draw is always 0, which leaves it at its corner.
  start = Site { kind: :start, corner: world.start_tile, jump: Jump { multiplier: 0 } }
  var sites: List<Site> = [start], jump = Jump {}
  for kind in drawn_kinds {
    for region in 0..region_count {
      jump = jump.one_further()
      sites.push(Site { kind, corner: world.region_corner(region), jump })
    }
  }

  sites
}

// Each site has the draw and the tile that the generator gives it.
pub proof fn site_is_the_generators(site: SiteId, seed_bits: u32) {
  claim world.site_tile(all[site].corner, all[site].jump.from(seed_bits))
    == world.tile_at(seed_bits, site)

  corner_is_its_regions(site)
  if site > 0 { jump_reaches_its_draw(site, seed_bits) }
}

pub proof fn site_has_its_kind(seed: Seed, site: SiteId) {
  claim all[site].kind == world.landmark_at(seed, site).kind
}

proof fn corner_is_its_regions(site: SiteId) {
  claim if site > 0 {
    all[site].corner == world.region_corner((site - 1) % region_count)
  }
}

proof fn jump_reaches_its_draw(site: SiteId, seed_bits: u32) {
  require site > 0
  claim all[site].jump.from(seed_bits) == world.nth_draw(seed_bits, site)

  if site > 1 {
    jump_reaches_its_draw(site - 1, seed_bits)
    jumps_follow_on(site)
  }
}

proof fn jumps_follow_on(site: SiteId) {
  claim if site > 1 { all[site].jump == all[site - 1].jump.one_further() }
}

pub type Region = Int where 0 <= it < region_count
pub type Regions = u16  // A set of them, with a bit for each.

pub inline fn regions_with(kind: Kind) -> Regions {
  claim every region in 0..64 { has_bit(result, region) == meaning.has_site(kind, region) }

  if kind is :start { 1 << world.start_region } else { u16.max_value() }
}

// Returns a kind's site in a region. There's only one start, whatever the region.
pub inline fn id(kind: Kind, region: Region) -> SiteId {
  if kind is :start { 0 } else { 1 + (Int(kind) - 1) * region_count + region }
}

pub fn at(kind: Kind, region: Region) -> Site { all[id(kind, region)] }

// A tile, or a distance along each axis, in bytes, so that a vector holds many.
pub data Point { x: u8, y: u8 }

// Returns the north-west tile of the site's box. `known` masks the bits that are known, and if
// that's all of them, the box is one tile.
pub inline fn Site.box_corner(self, prefix: u32, known: u32) -> Point {
  offset = offset_of(@jump.from(prefix) & known)
  Point { x: u8(@corner.x) +% offset.x, y: u8(@corner.y) +% offset.y }
}

// Returns how far east and south of its box's corner the site may turn out to be.
pub fn Site.slack(self, known: u32) -> Point {
  // A draw that's always 0, as the start's is, has no unknown bits.
  if @jump.multiplier == 0 and @jump.increment == 0 {
    Point { x: 0, y: 0 }
  } else {
    offset_of(~known)
  }
}

pub inline fn Site.tile(self, seed_bits: u32) -> Tile {
  claim result == world.site_tile(@corner, @jump.from(seed_bits))

  point = @box_corner(seed_bits, u32.max_value())
  Tile { x: point.x, y: point.y }
}

// Does what world.site_tile does, with no loop and no branch.
pub inline fn offset_of(draw: u32) -> Point {
  choices = u16.wrap(draw >> first_used_bit)
  Point { x: even_bits_reversed(choices), y: even_bits_reversed(choices >> 1) }
}

inline fn even_bits_reversed(bits: u16) -> u8 {
  u8.wrap(
    ((bits & 0x001) << 5)
      | ((bits & 0x004) << 2)
      | ((bits & 0x010) >> 1)
      | ((bits & 0x040) >> 4)
      | ((bits & 0x100) >> 7)
      | ((bits & 0x400) >> 10)
  )
}

// Returns a tile as one number, with x in its low byte and y in its high one.
pub fn packed(tile: Tile) -> u16 { u16(tile.y << 8) | u16(tile.x) }

pub spec fn unpacked(tile: u16) -> Tile { Tile { x: tile & 255, y: tile >> 8 } }

pub spec fn are_near(a: Tile, b: Tile, within: Int) -> Bool {
  -within <= b.x - a.x <= within and -within <= b.y - a.y <= within
}

// Returns a site's packed offset in its region, from the top half of its draw.
pub inline fn packed_offset(draw_top: u16) -> u16 {
  claim result == packed(world.site_tile(Tile { x: 0, y: 0 }, u32(draw_top) << 16))

  look_up(offsets[0], draw_top >> 4)
    | look_up(offsets[1], draw_top >> 9)
    | look_up(offsets[2], draw_top >> 14)
}

// Whether two packed tiles are within this many steps of each other.
pub inline fn is_near(a: u16, b: u16, within: u16) -> Bool {
  claim if within < 256 { result == are_near(unpacked(a), unpacked(b), within) }

  width = within +% within
  ((b & 255) -% ((a & 255) -% within) <= width) & ((b >> 8) -% ((a >> 8) -% within) <= width)
}

// A site with its numbers in 16-bit halves, which is the size of a vector's lanes.
pub data Placer {
  multiplier_low: u16,
  multiplier_high: u16,
  increment_low: u16,
  increment_high: u16,
  corner: u16,
}

pub fn Placer.new(site: Site) -> Placer {
  Jump { multiplier, increment } = site.jump
  Placer {
    multiplier_low: u16.wrap(multiplier),
    multiplier_high: u16(multiplier >> 16),
    increment_low: u16.wrap(increment),
    increment_high: u16(increment >> 16),
    corner: packed(site.corner),
  }
}

// Returns the site's packed tile, from a seed's lowest 16 bits and the 16 above them.
pub inline fn Placer.tile(self, low: u16, middle: u16) -> u16 { @tile_of(@draw_top(low, middle)) }

pub inline fn Placer.tile_of(self, draw_top: u16) -> u16 { packed_offset(draw_top) +% @corner }

// Returns the top half of the site's draw.
pub inline fn Placer.draw_top(self, low: u16, middle: u16) -> u16 {
  claim result == @jump().from(joined(low, middle)) >> 16

  product_top = u16((u32(low) * u32(@multiplier_low)) >> 16)
  top = product_top +% low *% @multiplier_high +% middle *% @multiplier_low +% @increment_high
  has_carry = low *% @multiplier_low > ~@increment_low
  if has_carry { top +% 1 } else { top }
}

spec fn Placer.jump(self) -> Jump {
  Jump {
    multiplier: joined(@multiplier_low, @multiplier_high),
    increment: joined(@increment_low, @increment_high),
  }
}

pub spec fn joined(low: u16, high: u16) -> u32 { u32(65_536 * high + low) }

// A placer puts its site where the generator does.
pub proof fn placer_is_right(site: SiteId, low: u16, middle: u16) {
  claim unpacked(Placer(all[site]).tile(low, middle)) == world.tile_at(joined(low, middle), site)

  placer_finds_tile(all[site], low, middle)
  site_is_the_generators(site, joined(low, middle))
}

proof fn placer_finds_tile(site: Site, low: u16, middle: u16) {
  spec draw = site.jump.from(joined(low, middle))
  claim unpacked(Placer(site).tile(low, middle)) == world.site_tile(site.corner, draw)

  draw_top_decides_tile(site, draw)
}

pub proof fn placer_finds_draw(site: Site, low: u16, middle: u16) {
  claim Placer(site).draw_top(low, middle) == site.jump.from(joined(low, middle)) >> 16
}

// The tile that a placer finds from the top half of a draw.
pub proof fn draw_top_decides_tile(site: Site, draw: u32) {
  spec tile = unpacked(Placer(site).tile_of(u16(draw >> 16)))
  claim tile == world.site_tile(site.corner, draw)

  spec offset = offset_of(draw)
  packed_offset_is_offset(u16(draw >> 16))
  prove offset_of(u32(draw >> 16) << 16) == offset by bits
  site_tile_adds_offset(site, draw)
}

proof fn packed_offset_is_offset(draw_top: u16) {
  spec offset = offset_of(u32(draw_top) << 16)
  claim packed_offset(draw_top) == offset.x + 256 * offset.y
}

pub proof fn site_tile_adds_offset(site: Site, draw: u32) {
  claim world.site_tile(site.corner, draw).x == site.corner.x + offset_of(draw).x
  claim world.site_tile(site.corner, draw).y == site.corner.y + offset_of(draw).y
}

// A kind's placers, with a row for each field, so that each lane can pick its own region.
pub type Placers {
  multiplier_lows: Row,
  multiplier_highs: Row,
  increment_lows: Row,
  increment_highs: Row,
  corners: Row,
}

pub const placers: List<Placers> = Kind.all.map(kind => Placers(kind))

fn Placers.new(kind: Kind) -> Placers {
  each_lane = List.filled_by(lanes, lane => Placer(at(kind, lane % region_count)))
  Placers {
    multiplier_lows: row_of(lane => each_lane[lane].multiplier_low),
    multiplier_highs: row_of(lane => each_lane[lane].multiplier_high),
    increment_lows: row_of(lane => each_lane[lane].increment_low),
    increment_highs: row_of(lane => each_lane[lane].increment_high),
    corners: row_of(lane => each_lane[lane].corner),
  }
}

pub inline fn Placers.at(self, region: u16) -> Placer {
  Placer {
    multiplier_low: look_up(@multiplier_lows, region),
    multiplier_high: look_up(@multiplier_highs, region),
    increment_low: look_up(@increment_lows, region),
    increment_high: look_up(@increment_highs, region),
    corner: look_up(@corners, region),
  }
}

pub proof fn placers_are_by_region(kind: Kind, region: Region) {
  claim placers[Int(kind)].at(u16(region)) == Placer(at(kind, region))
}

// What each five bits of a draw add to its packed offset.
const offsets: [Row; 3] = [offsets_from(20), offsets_from(25), offsets_from(30)]

fn offsets_from(bit: Int) -> Row {
  row_of(bits => {
    offset = offset_of(u32(bits) <<% bit)
    packed(Tile { x: offset.x, y: offset.y })
  })
}

// Along one axis, how far a neighbor's box may begin before or after an anchor's, if the two sites
// are to have any chance of being near.
pub data Reach { back: u8, forward: u8 }

pub fn Reach.new(within: Steps, anchor_slack: u8, neighbor_slack: u8) -> Reach {
  Reach {
    back: u8(min(within + neighbor_slack, 255)),
    forward: u8(min(within + anchor_slack, 255)),
  }
}

pub inline fn Reach.allows(self, anchor: u8, neighbor: u8) -> Bool {
  // The window ends at the world's edges. A neighbor before `low` wraps around to beyond it.
  (low, high) = (anchor.saturating_sub(@back), anchor.saturating_add(@forward))
  neighbor -% low <= high -% low
}

// Whatever a seed's higher bits are, each site is in the box that its prefix gives.
pub proof fn box_holds_site(site: Site, seed_bits: u32, depth: Depth) {
  spec known = low_mask(depth)
  spec corner = site.box_corner(seed_bits & known, known)
  spec tile = world.site_tile(site.corner, site.jump.from(seed_bits))
  claim corner.x <= tile.x <= Int(corner.x) + site.slack(known).x
  claim corner.y <= tile.y <= Int(corner.y) + site.slack(known).y

  spec draw = site.jump.from(seed_bits)
  sequence.low_bits_decide_low_bits(site.jump, seed_bits, depth)
  offsets_add_up(draw, known)
  prove tile == site.tile(seed_bits)
  prove tile.x == site.corner.x + offset_of(draw).x and tile.y == site.corner.y + offset_of(draw).y
}

// The unknown bits only add to the known bits' offset, and add most when they're all set.
proof fn offsets_add_up(draw: u32, known: u32) {
  spec (whole, part, rest) = (offset_of(draw), offset_of(draw & known), offset_of(~known))
  claim part.x <= whole.x <= Int(part.x) + rest.x and whole.x < region_side by bits
  claim part.y <= whole.y <= Int(part.y) + rest.y and whole.y < region_side by bits
}

// If two sites are near each other in a seed's world, no prefix of that seed says that they can't
// be.
//
// The sieve's proof doesn't go by these boxes. It rests on `coarse_wheel_holds_site` and
// `fine_wheel_places_site`, in src/wheel.stet. The program only needs depth 0, at which a box is a
// whole region, for `spacing.neighbors_of`. The other depths vouch for the tests' `plain_anchors`,
// which the sieve is compared with.
pub proof fn near_sites_are_allowed(a: Site, b: Site, within: Steps, seed_bits: u32, depth: Depth) {
  require wish.steps_between(
    world.site_tile(a.corner, a.jump.from(seed_bits)),
    world.site_tile(b.corner, b.jump.from(seed_bits)),
  ) <= within

  spec known = low_mask(depth)
  spec from = a.box_corner(seed_bits & known, known)
  spec to = b.box_corner(seed_bits & known, known)
  claim Reach(within, a.slack(known).x, b.slack(known).x).allows(from.x, to.x)
  claim Reach(within, a.slack(known).y, b.slack(known).y).allows(from.y, to.y)

  box_holds_site(a, seed_bits, depth)
  box_holds_site(b, seed_bits, depth)
}
