// What it means for a seed to meet a straight wish, site by site, which is how a sifter sees a
// world. `matches_by_sites` ties that to the normally generated world (src/answer.stet).
//
// It knows nothing of walks. A sifter is only given straight wishes (src/walker.stet).
part proofs/meaning

import ./answer { is_match }
import ./grounds { suits }
import ./sites { Region, are_near }
import ./terrain { Key, Seed, Tile }
import ./wish { Clause, Thing, Wish }
import ./world { Kind, Landmark, SiteId, World, region_count }

// All that a world depends on: the key for its terrain, and the bits that place its sites.
pub data Origin { key: Key, bits: u32 }

pub spec fn origin_of(seed: Seed) -> Origin {
  opaque

  claim result.bits == u32.wrap(seed)

  Origin { key: Key(seed), bits: u32.wrap(seed) }
}

pub spec fn meets_all(wishes: [Wish], origin: Origin) -> Bool {
  every wished in wishes { meets(wished, origin) }
}

pub spec fn meets(wished: Wish, origin: Origin) -> Bool {
  any anchor in 0..region_count { meets_at(wished, anchor, origin) }
}

pub spec fn meets_at(wished: Wish, anchor: Int, origin: Origin) -> Bool {
  is_there(wished.subject, anchor, origin)
    and every clause in wished.clauses { holds(clause, wished.subject.kind, anchor, origin) }
}

pub spec fn holds(clause: Clause, subject: Kind, anchor: Int, origin: Origin) -> Bool {
  match clause.amount {
    :at_least(wanted) => company(clause, subject, anchor, origin) >= wanted
    :no => company(clause, subject, anchor, origin) == 0
  }
}

// How many landmarks the clause counts.
pub spec fn company(clause: Clause, subject: Kind, anchor: Int, origin: Origin) -> Int {
  opaque

  claim result >= 0

  range_list(0, region_count).count(other => is_counted(clause, subject, anchor, other, origin))
}

pub spec fn is_counted(
  clause: Clause,
  subject: Kind,
  anchor: Int,
  other: Int,
  origin: Origin,
) -> Bool {
  is_there(clause.thing, other, origin)
    and (clause.thing.kind != subject or other != anchor)
    and are_near(
      tile_of(subject, anchor, origin.bits),
      tile_of(clause.thing.kind, other, origin.bits),
      clause.within,
    )
}

// The region has a landmark that's this thing.
pub spec fn is_there(thing: Thing, region: Int, origin: Origin) -> Bool {
  has_site(thing.kind, region)
    and suits(thing, origin.key.ground(tile_of(thing.kind, region, origin.bits)))
}

pub spec fn has_site(kind: Kind, region: Int) -> Bool {
  if kind is :start { region == world.start_region } else { 0 <= region < region_count }
}

pub spec fn tile_of(kind: Kind, region: Int, bits: u32) -> Tile {
  opaque

  world.tile_at(bits, sites.id(kind, region.clamp(0, region_count - 1)))
}

pub proof fn matches_by_sites(wishes: [Wish], seed: Seed) {
  require every wished in wishes { wished.is_straight() }
  claim is_match(wishes, seed) == meets_all(wishes, origin_of(seed))

  prove every wished in wishes {
    wish.is_met(wished, world.generate(seed)) == meets(wished, origin_of(seed))
  } by {
    meets_is_met(wished, seed, world.generate(seed))
  }
}

// A placer that's looked up by region finds that region's tile.
pub proof fn placer_finds(kind: Kind, region: Region, low: u16, middle: u16) {
  spec tile = sites.placers[Int(kind)].at(u16(region)).tile(low, middle)
  claim sites.unpacked(tile) == tile_of(kind, region, sites.joined(low, middle))

  sites.placers_are_by_region(kind, region)
  sites.placer_is_right(sites.id(kind, region), low, middle)
}

pub proof fn tile_is_in_region(kind: Kind, region: Int, bits: u32) {
  require has_site(kind, region)
  claim tile_of(kind, region, bits).x / 64 == region % 4
  claim tile_of(kind, region, bits).y / 64 == region / 4
}

pub proof fn nothing_is_counted(clause: Clause, subject: Kind, anchor: Int, origin: Origin) {
  require grounds.Grounds.of(clause.thing) is none
  claim company(clause, subject, anchor, origin) == 0
}
