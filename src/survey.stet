// Generates a world with its sites side by side in vector lanes.
import cpu/simd512
import ./relief
import ./rows { lanes }
import ./sites
import ./terrain { Key, Seed, Terrain, Tile }
import ./world { Landmark, SiteId, World, site_count }

const padded_count = (site_count + lanes - 1) / lanes * lanes

// `sites.all`, with an array for each field.
data Columns {
  multipliers: [u32; padded_count] = [0; padded_count],
  increments: [u32; padded_count] = [0; padded_count],
  corners: [u16; padded_count] = [0; padded_count],
  grounds: [u16; padded_count] = [0; padded_count],  // A bit for each terrain that it stands on.
}

const columns = list_columns()

fn list_columns() -> Columns {
  var listed = Columns {}
  for id, site in sites.all {
    listed.multipliers[id] = site.jump.multiplier
    listed.increments[id] = site.jump.increment
    listed.corners[id] = sites.packed(site.corner)
    for index, ground in Terrain.all {
      if world.can_stand(site.kind, ground) { listed.grounds[id] |= 1 << index }
    }
  }

  listed
}

pub simd fn generate(seed: Seed) -> World {
  claim same as world.generate

  simd512.enable()
  key = Key(seed)
  var tiles = [u16(0); padded_count], grounds = [u16(0); padded_count]
  var draws = columns.multipliers
  for id in 0..padded_count {
    draws[id] = draws[id] *% u32.wrap(seed) +% columns.increments[id]
  }

  for id in 0..padded_count {
    tiles[id] = sites.packed_offset(u16(draws[id] >> 16)) | columns.corners[id]
  }

  for id in 0..padded_count {
    (x, y) = (tiles[id] & 255, tiles[id] >> 8)
    (height, wetness) = (relief.height_at(key, x, y), relief.moisture_at(key, x, y))
    grounds[id] = relief.choose<u16>(height, wetness, [0, 1, 2, 3, 4, 5])
  }

  prove every id in 0..site_count {
    sites.unpacked(tiles[id]) == world.tile_at(u32.wrap(seed), id)
  } by {
    column_places_site(id, u32.wrap(seed))
  }

  prove every id in 0..site_count { grounds[id] == Int(key.ground(sites.unpacked(tiles[id]))) } by {
    relief.ground_is_the_generators(key, sites.unpacked(tiles[id]))
  }

  // Whether a landmark stands is hard to predict, so each is stored, and then kept or overwritten.
  blank = Landmark { kind: :start, tile: world.start_tile, ground: :sea }
  var landmarks = List.filled(site_count, blank), kept: Size = 0
  for id in 0..site_count {
    invariant landmarks[..kept] == world.landmarks_before(seed, id)

    tile = Tile { x: tiles[id] & 255, y: tiles[id] >> 8 }
    landmarks[kept] = Landmark { kind: sites.all[id].kind, tile, ground: Terrain.all[grounds[id]] }
    proof column_has_grounds(id, Terrain.all[grounds[id]])
    proof sites.site_has_its_kind(seed, id)
    prove landmarks[kept] == world.landmark_at(seed, id)
    kept += (columns.grounds[id] >> grounds[id]) & 1
  }

  landmarks.truncate(kept)
  World { seed, landmarks }
}

proof fn column_places_site(id: SiteId, seed_bits: u32) {
  spec draw = columns.multipliers[id] *% seed_bits +% columns.increments[id]
  claim sites.unpacked(sites.packed_offset(u16(draw >> 16)) | columns.corners[id])
    == world.tile_at(seed_bits, id)

  column_is_its_site(id)
  sites.site_is_the_generators(id, seed_bits)
  sites.draw_top_decides_tile(sites.all[id], draw)
  spec offset = sites.packed_offset(u16(draw >> 16))
  offset_is_below_corner(u16(draw >> 16), columns.corners[id])
}

proof fn offset_is_below_corner(draw_top: u16, corner: u16) {
  require corner & 0x3f3f == 0
  claim sites.packed_offset(draw_top) | corner == sites.packed_offset(draw_top) +% corner by bits
}

proof fn column_is_its_site(id: SiteId) {
  claim columns.multipliers[id] == sites.all[id].jump.multiplier
  claim columns.increments[id] == sites.all[id].jump.increment
  claim columns.corners[id] == sites.packed(sites.all[id].corner)
    and columns.corners[id] & 0x3f3f == 0
}

proof fn column_has_grounds(id: SiteId, ground: Terrain) {
  claim ((columns.grounds[id] >> Int(ground)) & 1 == 1)
    == world.can_stand(sites.all[id].kind, ground)
}
