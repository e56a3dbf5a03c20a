// The game's world generator. This is what "generated normally" means, so it stays plain, and
// knows nothing of the search.
//
// A world is 4 by 4 regions. Each region has one site for each kind of landmark, which one draw of
// the random sequence places. The landmark stands there only if the terrain suits it.
import ./sequence
import ./terrain { Seed, Terrain, Tile, world_side }

pub const region_side = 64
const regions_across = world_side / region_side
pub const region_count = regions_across * regions_across

pub const start_tile = Tile { x: world_side / 2, y: world_side / 2 }

// The start counts as a landmark, so that a wish can speak of it like any other.
pub type Kind = start | ruin | spring | village | tower | lair

// The sequence places these in this order, and each of them region by region.
pub const drawn_kinds: [Kind; 5] = [:ruin, :spring, :village, :tower, :lair]

// Sites are numbered in that order, after the start, which is site 0.
pub const site_count = 1 + 5 * region_count
pub type SiteId = Int where 0 <= it < site_count

pub table can_stand(kind: Kind, ground: Terrain) -> Bool {
  :start   | _                            => true
  :ruin    | :sea                         => false
  :ruin    | _                            => true
  :spring  | :meadow or :forest or :hills => true
  :village | :shore or :meadow            => true
  :tower   | :shore or :hills or :peaks   => true
  :lair    | :forest or :hills or :peaks  => true
  _        | _                            => false
}

pub data Landmark { kind: Kind, tile: Tile, ground: Terrain }
pub data World { seed: Seed, landmarks: List<Landmark> }

pub fn generate(seed: Seed) -> World {
  claim result.seed == seed and result.landmarks == landmarks_before(seed, site_count)
  claim never panics

  start = Landmark { kind: :start, tile: start_tile, ground: terrain.at(seed, start_tile) }
  var landmarks: List<Landmark> = [start], draw = u32.wrap(seed)
  for done, kind in drawn_kinds {
    invariant draw == nth_draw(u32.wrap(seed), done * region_count)
    invariant landmarks == landmarks_before(seed, 1 + done * region_count)

    for region in 0..region_count {
      invariant draw == nth_draw(u32.wrap(seed), done * region_count + region)
      invariant landmarks == landmarks_before(seed, 1 + done * region_count + region)

      draw = sequence.next(draw)
      tile = site_tile(region_corner(region), draw)
      ground = terrain.at(seed, tile)
      if can_stand(kind, ground) { landmarks.push(Landmark { kind, tile, ground }) }
    }
  }

  World { seed, landmarks }
}

// The landmarks of the first sites, which is how proofs speak of a world.
pub spec fn landmarks_before(seed: Seed, count: Int) -> List<Landmark> {
  require count <= site_count
  claim result.size <= max(count, 0)

  if count <= 0 { return [] }
  last = landmark_at(seed, count - 1)
  landmarks_before(seed, count - 1) + if can_stand(last.kind, last.ground) { [last] } else { [] }
}

// The landmark that a site has, if the ground suits it.
pub spec fn landmark_at(seed: Seed, site: SiteId) -> Landmark {
  tile = tile_at(u32.wrap(seed), site)
  kind: Kind = if site == 0 { :start } else { drawn_kinds[(site - 1) / region_count] }
  Landmark { kind, tile, ground: terrain.at(seed, tile) }
}

pub spec fn tile_at(seed_bits: u32, site: SiteId) -> Tile {
  opaque

  if site == 0 { return start_tile }
  site_tile(region_corner((site - 1) % region_count), nth_draw(seed_bits, site))
}

// The start is on the corner of this region, and counts as its site.
pub const start_region = 10

pub spec fn region_of(site: SiteId) -> Int {
  if site == 0 { start_region } else { (site - 1) % region_count }
}

pub proof fn site_is_in_its_region(seed_bits: u32, site: SiteId) {
  spec tile = tile_at(seed_bits, site)
  claim tile.x / region_side == region_of(site) % regions_across
  claim tile.y / region_side == region_of(site) / regions_across
}

pub spec fn nth_draw(seed_bits: u32, n: Int) -> u32 {
  if n <= 0 { seed_bits } else { sequence.next(nth_draw(seed_bits, n - 1)) }
}

// Returns a region's north-west tile. Regions are numbered in reading order.
pub fn region_corner(region: Int) -> Tile {
  require 0 <= region < region_count

  Tile { x: region % regions_across * region_side, y: region / regions_across * region_side }
}

// A draw's bits below this one repeat too soon to be used.
pub const first_used_bit = 20

// Halves the region until one tile is left. From the lowest up, the draw's bits choose in turn
// between west and east, and between north and south.
pub fn site_tile(corner: Tile, draw: u32) -> Tile {
  var x = corner.x, y = corner.y
  for halving in 0..6 {
    half = region_side >> (halving + 1)
    choices = draw >> (first_used_bit + 2 * halving)
    if choices & 1 != 0 { x += half }
    if choices & 2 != 0 { y += half }
  }

  Tile { x, y }
}

// Returns text such as "ruin at 12,200 on hills".
pub fn Landmark.describe(self) -> Text { "{@kind.name} at {@tile.x},{@tile.y} on {@ground.name}" }
