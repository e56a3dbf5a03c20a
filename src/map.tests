import ./terrain { Seed }

fn ruin_at(x: Int, y: Int) -> Landmark {
  Landmark { kind: :ruin, tile: Tile { x, y }, ground: :hills }
}

test "with nothing marked, the map is the whole world, with the start in the middle" (seed: Seed) {
  drawing = draw(world.generate(seed), [])
  lines = drawing.lines()
  expect lines.size == 34 and lines.all(line => line.size == 66)
  expect lines[0].starts_with("+ 0,0 --") and lines[33].ends_with("-- 255,255 +")
  expect lines[1 + 16][1 + 32] == '@'
}

test "a close-up shows marked landmarks in capitals" {
  (marked, other) = (ruin_at(3, 250), ruin_at(10, 200))
  drawing = draw(World { seed: 1, landmarks: [marked, other] }, [marked])
  lines = drawing.lines()
  expect lines[0].starts_with("+ 0,192 --") and lines[33].ends_with("-- 63,255 +")
  expect lines[1 + 29][1 + 3] == 'R' and lines[1 + 4][1 + 10] == 'r'
}

test "a frame is inside the world, and holds its tiles" (tiles: List<Tile>) {
  frame = frame_around(tiles)
  expect max(frame.corner.x, frame.corner.y) + frame.side <= 256
  expect tiles.all(tile => frame.cell_of(tile) is not none)
  for cell in [0, 63, 64, 2047] { expect frame.cell_of(frame.middle_of(cell)) == cell }
}
