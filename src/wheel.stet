// How a site moves as a prefix is extended by six bits.
//
// A prefix has 64 children. From one child to the next, six bits of a site's draw go up by its
// multiplier, which is odd. So the site visits the same 64 boxes in the same circular order,
// whatever the prefix is. That order is its wheel, and the prefix only sets the phase: the notch at
// which child 0 is. Whether two sites are near, in all 64 children, then turns on the difference
// between their phases.
part proofs/wheel

import ./sequence { low_mask }
import ./sites { Point, Site }
import ./terrain
import ./world { SiteId, site_count }

pub const notches = 64

// A set of a prefix's children, or of a wheel's notches, with a bit for each.
pub type Children = u64

// Bits below the first of these don't move a site. The next six choose its box of 8 by 8 tiles, and
// the last six choose its tile.
pub const coarse_bit = world.first_used_bit
pub const fine_bit = coarse_bit + 6

// What six bits add to a site's place at each notch. It goes round twice, so that a whole turn can
// be read from any notch.
pub data Wheel { xs: [u8; 2 * notches], ys: [u8; 2 * notches] }

// These are by SiteId.
pub type Wheels { pub readonly coarse: List<Wheel>, pub readonly fine: List<Wheel> }
  claim @coarse.size == site_count and @fine.size == site_count
  claim every site in 0..site_count {
    @coarse[site].is_of(sites.all[site], coarse_bit)
      and @fine[site].is_of(sites.all[site], fine_bit)
  }

pub const all = Wheels()

fn Wheels.new() -> Wheels {
  Wheels {
    coarse: sites.all.map(site => Wheel(site, coarse_bit)),
    fine: sites.all.map(site => Wheel(site, fine_bit)),
  }
}

const inverses: List<u16> = sites.all.map(site => inverse_of(site.jump.multiplier))

fn Wheel.new(site: Site, first_bit: Int) -> Wheel {
  require first_bit == coarse_bit or first_bit == fine_bit
  claim result.is_of(site, first_bit)

  var made = Wheel { xs: [0; 2 * notches], ys: [0; 2 * notches] }
  for notch in 0..2 * notches {
    invariant every done in 0..notch {
      made.at(done) == offset_at(site.jump.multiplier, first_bit, done % notches)
    }

    draw = (site.jump.multiplier *% (u32(notch % notches) << first_bit)) & low_mask(first_bit + 6)
    offset = sites.offset_of(draw)
    (made.xs[notch], made.ys[notch]) = (offset.x, offset.y)
  }

  made
}

// The start's multiplier is 0, and has no inverse. But it never moves, so any phase will do.
fn inverse_of(multiplier: u32) -> u16 {
  for inverse in 0..notches {
    if (multiplier *% u32(inverse)) % notches == 1 { return u16(inverse) }
  }

  0
}

// Returns the notch at which a site is in child 0, from the top half of that child's draw.
pub inline fn phase(site: SiteId, draw_top: u16, first_bit: Int) -> u16 {
  ((draw_top >> (first_bit - 16)) *% inverses[site]) % notches
}

// Turns a set of the notches of a wheel into the children that are at them.
pub inline fn children_at(chosen: Children, its_phase: u64) -> Children {
  claim every child in 0..notches {
    has_bit(result, child) == has_bit(chosen, (its_phase + child) % notches)
  }

  chosen.rotate_left(Int((0 -% its_phase) & (notches - 1)))
}

// Returns the children whose added bits, from `first_bit` up, may leave them below `span`.
pub fn children_below(span: Int, first_bit: Int) -> Children {
  require span >= 1, first_bit == coarse_bit or first_bit == fine_bit
  claim every child in 0..notches { has_bit(result, child) == (child << first_bit < span) }

  u64.max_value() >> (notches - min(span.ceil_div(1 << first_bit), notches))
}

pub spec fn Wheel.at(self, notch: Int) -> Point {
  require 0 <= notch < 2 * notches

  Point { x: @xs[notch], y: @ys[notch] }
}

// The phase of a site in the prefix whose first seed has these bits.
pub spec fn phase_of(site: SiteId, first: u32, first_bit: Int) -> Int {
  opaque

  require first_bit == coarse_bit or first_bit == fine_bit
  claim 0 <= result < notches

  phase(site, u16(sites.all[site].jump.from(first) >> 16), first_bit)
}

// A site is in the box of 8 by 8 tiles that its coarse wheel gives, whatever the last six bits are.
pub proof fn coarse_wheel_holds_site(site: SiteId, first: u32, child: Int, bits: u32, notch: Int) {
  require 0 <= child < notches, (bits - first - (child << coarse_bit)) % (1 << fine_bit) == 0
  require 0 <= notch < 2 * notches,
    notch % notches == (phase_of(site, first, coarse_bit) + child) % notches

  spec (tile, corner) = (world.tile_at(bits, site), sites.all[site].corner)
  spec (offset, slack) = (all.coarse[site].at(notch), sites.all[site].slack(low_mask(fine_bit)))
  claim 0 <= tile.x - corner.x - offset.x <= slack.x
    and 0 <= tile.y - corner.y - offset.y <= slack.y

  spec jump = sites.all[site].jump
  coarse_bits_step(jump, first, child, bits)
  phase_turns(site, first, coarse_bit, child, notch % notches)
  offset_is_of_six_bits(jump.multiplier, coarse_bit, notch % notches, jump.from(bits))
  offset_in_parts(jump.from(bits))
  sites.site_is_the_generators(site, bits)
  sites.site_tile_adds_offset(sites.all[site], jump.from(bits))
}

// The north-west tile of a site's box, in the 26-bit prefix whose first seed has these bits.
pub spec fn box_of(site: SiteId, first: u32) -> terrain.Tile {
  opaque

  world.site_tile(sites.all[site].corner, sites.all[site].jump.from(first) & 0x03ff_ffff)
}

// A site is at the tile of its box that its fine wheel gives.
pub proof fn fine_wheel_places_site(site: SiteId, first: u32, child: Int, notch: Int) {
  require 0 <= child < notches
  require 0 <= notch < 2 * notches,
    notch % notches == (phase_of(site, first, fine_bit) + child) % notches

  spec (tile, offset) = (world.tile_at(fine_child(first, child), site), all.fine[site].at(notch))
  claim tile.x == box_of(site, first).x + offset.x and tile.y == box_of(site, first).y + offset.y
  claim offset.x < 8 and offset.y < 8

  spec (jump, bits) = (sites.all[site].jump, fine_child(first, child))
  fine_bits_step(jump, first, child)
  phase_turns(site, first, fine_bit, child, notch % notches)
  offset_is_of_six_bits(jump.multiplier, fine_bit, notch % notches, jump.from(bits))
  offset_in_parts(jump.from(bits))
  sites.site_is_the_generators(site, bits)
  sites.site_tile_adds_offset(sites.all[site], jump.from(bits))
  sites.site_tile_adds_offset(sites.all[site], jump.from(first) & 0x03ff_ffff)
}

pub spec fn fine_child(first: u32, child: Int) -> u32 {
  u32((first + (1 << fine_bit) * child).floor_mod(1 << 32))
}
