// How a site moves as a prefix is extended by six bits.
//
// A prefix has 64 children. From one child to the next, six bits of a site's draw go up by its
// multiplier, which is odd. So the site visits the same 64 boxes in the same circular order,
// whatever the prefix is. That order is its wheel, and the prefix only sets the phase: the notch at
// which child 0 is. Whether two sites are near, in all 64 children, then turns on the difference
// between their phases.
import ./sequence { low_mask }
import ./sites { Site }
import ./world { SiteId }

pub const notches = 64

// A set of a prefix's children, or of a wheel's notches, with a bit for each.
pub type Children = u64

// Bits below the first of these don't move a site. The next six choose its box of 8 by 8 tiles, and
// the last six choose its tile.
pub const coarse_bit = world.first_used_bit
pub const fine_bit = coarse_bit + 6

// What six bits add to a site's place at each notch. It goes round twice, so that a whole turn can
// be read from any notch.
pub data Wheel { xs: [u8; 2 * notches], ys: [u8; 2 * notches] }

// These are by SiteId.
pub const coarse: List<Wheel> = sites.all.map(site => Wheel(site, coarse_bit))
pub const fine: List<Wheel> = sites.all.map(site => Wheel(site, fine_bit))
const inverses: List<u16> = sites.all.map(site => inverse_of(site.jump.multiplier))

fn Wheel.new(site: Site, first_bit: Int) -> Wheel {
  var made = Wheel { xs: [0; 2 * notches], ys: [0; 2 * notches] }
  for notch in 0..2 * notches {
    draw = (site.jump.multiplier *% (u32(notch % notches) << first_bit)) & low_mask(first_bit + 6)
    offset = sites.offset_of(draw)
    (made.xs[notch], made.ys[notch]) = (offset.x, offset.y)
  }

  made
}

// The start's multiplier is 0, and has no inverse. But it never moves, so any phase will do.
fn inverse_of(multiplier: u32) -> u16 {
  for inverse in 0..notches {
    if (multiplier *% u32(inverse)) % notches == 1 { return u16(inverse) }
  }

  0
}

// Returns the notch at which a site is in child 0, from the top half of that child's draw.
pub inline fn phase(site: SiteId, draw_top: u16, first_bit: Int) -> u16 {
  ((draw_top >> (first_bit - 16)) *% inverses[site]) % notches
}

// Turns a set of the notches of a wheel into the children that are at them.
pub inline fn children_at(chosen: Children, its_phase: u64) -> Children {
  chosen.rotate_left(Int((0 -% its_phase) & (notches - 1)))
}

// Returns the children whose added bits, from `first_bit` up, may leave them below `span`.
pub fn children_below(span: Int, first_bit: Int) -> Children {
  require span >= 1

  u64.max_value() >> (notches - min(span.ceil_div(1 << first_bit), notches))
}
