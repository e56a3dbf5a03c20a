test "blending and easing lose nothing by wrapping" (from: Level, to: Level, part: u8) {
  expect blend(from, to, part) == (Int(from) * (256 - Int(part)) + Int(to) * part) / 256
  expect eased(part) == (Int(part) * part / 256) * (768 - 2 * Int(part)) / 256
  expect eased(0) == 0 and eased(128) == 128 and eased(255) == 255
}

test "every terrain is common, even among seeds that differ only in their high bits" {
  var counts = Map<Terrain, Int>()
  for high in 0..2000 {
    counts.increment(at(high << 32, Tile { x: high % 256, y: high / 8 }))
  }

  expect Terrain.all.all(ground => (counts.get(ground) else 0) >= 60)
}
