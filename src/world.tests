import codec
import sha256

test "a draw's lowest used bits choose the largest halves" {
  corner = Tile { x: 64, y: 192 }
  expect site_tile(corner, 0x000f_ffff) == corner
  expect site_tile(corner, 1 << 20) == Tile { x: 96, y: 192 }
  expect site_tile(corner, 1 << 21) == Tile { x: 64, y: 224 }
  expect site_tile(corner, 1 << 31) == Tile { x: 64, y: 193 }
  expect site_tile(corner, 0xffff_ffff) == Tile { x: 127, y: 255 }
}

test "a region has at most one of a kind, on ground that suits it" (seed: Seed) {
  var seen = Set<(Kind, Int, Int)>()
  for landmark in generate(seed).landmarks {
    expect seen.add((landmark.kind, landmark.tile.x / 64, landmark.tile.y / 64))
    expect landmark.ground == terrain.at(seed, landmark.tile)
    expect landmark.kind == :start or landmark.ground != :sea
  }
}

// People keep seeds, so a change that breaks this test spoils them.
test "worlds never change" {
  var text = ""
  for seed in [0, 7, 1 << 32, 123_456_789_012_345, (1 << 48) - 1] {
    for landmark in generate(seed).landmarks { text.add("{landmark.describe()}\n") }
  }

  expect codec.hex(sha256.sha256(text))
    == "bb5b49d2074d16d0a45bd9c0c16c12edaafe257980821ea845dcafacfb6a3ec1"
}
