// What a walk is. Walks are found by src/flood.stet, which answers to this module.
part proofs/walk

import ./terrain { Seed, Terrain, Tile }

// A bit for each ground after sea, in the order of `Terrain.all`.
type Lands = u8 where it < 32

// The grounds that a walk may not touch: sea, and the lands that it avoids.
pub type Barriers { avoided: Lands }

pub fn Barriers.new(avoided: [Terrain] = []) -> Barriers {
  claim every ground: Terrain {
    result.has(ground) == (ground is :sea or avoided.has(ground))
  }

  var bits: u8 = 0
  for ground in avoided { bits |= u8(1) << Int(ground) }
  Barriers { avoided: bits >> 1 }
}

// Returns a bit for each barred ground, in the order of `Terrain.all`.
pub inline fn Barriers.bits(self) -> u16 { (u16(@avoided) << 1) | 1 }

pub fn Barriers.has(self, ground: Terrain) -> Bool { (@bits() >> Int(ground)) & 1 != 0 }

pub fn Barriers.has_all(self, other: Barriers) -> Bool {
  claim result == every ground: Terrain {
    if other.has(ground) { @has(ground) }
  }

  other.avoided & ~@avoided == 0
}

// A walk of at most this many steps joins the tiles, in the seed's world.
pub spec fn can_walk(seed: Seed, barriers: Barriers, from: Tile, to: Tile, steps: Int) -> Bool {
  opaque

  any route: List<Tile> {
    joins(route, from, to, steps) and is_walk(seed, barriers, route)
  }
}

spec fn joins(route: [Tile], from: Tile, to: Tile, steps: Int) -> Bool {
  1 <= route.size <= steps + 1 and route[0] == from and route[route.size - 1] == to
}

spec fn is_walk(seed: Seed, barriers: Barriers, route: [Tile]) -> Bool {
  (every tile in route { not barriers.has(terrain.at(seed, tile)) }) and every i in 1..route.size {
    route[i - 1] != route[i] and are_within(route[i - 1], route[i], 1)
  }
}

pub spec fn are_within(a: Tile, b: Tile, steps: Int) -> Bool {
  -steps <= a.x - b.x <= steps and -steps <= a.y - b.y <= steps
}
