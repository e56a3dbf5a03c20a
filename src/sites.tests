import ./terrain { Seed }
import ./world { Landmark }

test "the sites that can stand are the world's landmarks" (seed: Seed) {
  landmarks = all.filter_map(site => {
    tile = site.tile(u32.wrap(seed))
    ground = terrain.at(seed, tile)
    if world.can_stand(site.kind, ground) {
      Landmark { kind: site.kind, tile, ground }
    } else {
      none
    }
  })

  expect all.size == site_count and landmarks == world.generate(seed).landmarks
}

test "each bit past the twentieth halves a box" {
  ruin = all[1]
  expect ruin.slack(low_mask(20)) == Point { x: 63, y: 63 }
  expect ruin.slack(low_mask(21)) == Point { x: 31, y: 63 }
  expect ruin.slack(low_mask(24)) == Point { x: 15, y: 15 }
  expect ruin.slack(low_mask(32)) == Point { x: 0, y: 0 }
  expect all[0].slack(0) == Point { x: 0, y: 0 }
}

test "with no slack, a reach allows just what's near" (within: Steps, anchor: u8, neighbor: u8) {
  expect Reach(within, 0, 0).allows(anchor, neighbor) == ((Int(anchor) - neighbor).abs() <= within)
}

test "a placer finds its site's tile" (id: SiteId, low: u16, middle: u16) {
  expect Placer(all[id]).tile(low, middle) == packed(all[id].tile((u32(middle) << 16) | u32(low)))
}

test "packed tiles are near as tiles are" (a: Tile, b: Tile, within: Steps) {
  steps = wish.steps_between(a, b)
  for limit in [within, steps, max(steps - 1, 0)] {
    expect is_near(packed(a), packed(b), u16(limit)) == (steps <= limit)
  }
}

test "a kind's site in a region is there" {
  (kind, region) = (each(Kind.all), each(0..region_count))
  if regions_with(kind) & (1 << region) == 0 { return }
  expect at(kind, region).kind == kind and at(kind, region).corner == world.region_corner(region)
}
