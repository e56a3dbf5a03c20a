import ./world { Kind }

test "a thing's grounds are just the terrains that suit it" {
  kind = each(Kind.all)
  for ground in Terrain.all.map(ground => some(ground)) + [none] {
    thing = Thing { kind, ground }
    grounds = Grounds.of(thing) else {
      expect not Terrain.all.any(terrain => suits(thing, terrain))
      continue
    }

    for height in [0, 339, 340, 387, 388, 639, 640, 751, 752, 1020] {
      for wetness in [0, 135, 136, 255] {
        terrain = relief.choose(u16(height), u16(wetness), Terrain.all)
        expect grounds.has(u16(height), u16(wetness)) == suits(thing, terrain)
        expect grounds.needs_moisture() or grounds.has(u16(height), 0) == suits(thing, terrain)
      }
    }
  }
}
