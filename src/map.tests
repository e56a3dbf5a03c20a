import sim
import ./helpers { any_seed }
import ./terrain { Seed, Terrain }

fn drawn(world: World, marked: [Landmark]) -> Text {
  var text = ""
  draw(edit text, world, marked)
  text
}

table ground_symbol(ground: Terrain) -> u8 {
  :sea    => '~'
  :shore  => '.'
  :meadow => ' '
  :forest => '"'
  :hills  => '^'
  :peaks  => '#'
}

// Asks the plain generator for each character's terrain.
fn plain_drawing(world: World, marked: [Landmark]) -> Text {
  frame = frame_around(marked.map(landmark => landmark.tile))
  var cells = List.filled_by(rows * columns, cell => {
    ground_symbol(terrain.at(world.seed, frame.middle_of(cell)))
  })

  for landmark in reverse world.landmarks {
    if frame.cell_of(landmark.tile) is some(cell) { cells[cell] = landmark_symbol(landmark.kind) }
  }

  for landmark in reverse marked {
    cell = frame.cell_of(landmark.tile) else panic("the frame holds every marked landmark")
    cells[cell] = landmark_symbol(landmark.kind).upper_ascii()
  }

  Tile { x, y } = frame.corner
  var text = "+{" {x},{y} ".pad_end(columns, '-')}+\n"
  for row in cells.chunks(columns) { text.add("|{row.utf8_lossy()}|\n") }
  text + "+{" {x + frame.side - 1},{y + frame.side - 1} ".pad_start(columns, '-')}+"
}

test "a map is the plain one, at every scale" (_run: u64) {
  generated = world.generate(any_seed())
  marked = List.filled_by(Sim.below(3), _ => sim.one_of(generated.landmarks))
  expect drawn(generated, marked) == plain_drawing(generated, marked)
}

fn ruin_at(x: Int, y: Int) -> Landmark {
  Landmark { kind: :ruin, tile: Tile { x, y }, ground: :hills }
}

test "with nothing marked, the map is the whole world, with the start in the middle" (seed: Seed) {
  drawing = drawn(world.generate(seed), [])
  lines = drawing.lines()
  expect lines.size == 34 and lines.all(line => line.size == 66)
  expect lines[0].starts_with("+ 0,0 --") and lines[33].ends_with("-- 255,255 +")
  expect lines[1 + 16][1 + 32] == '@'
}

test "a close-up shows marked landmarks in capitals" {
  (marked, other) = (ruin_at(3, 250), ruin_at(10, 200))
  drawing = drawn(World { seed: 1, landmarks: [marked, other] }, [marked])
  lines = drawing.lines()
  expect lines[0].starts_with("+ 0,192 --") and lines[33].ends_with("-- 63,255 +")
  expect lines[1 + 29][1 + 3] == 'R' and lines[1 + 4][1 + 10] == 'r'
}

test "a frame is inside the world, and holds its tiles" (tiles: List<Tile>) {
  frame = frame_around(tiles)
  expect max(frame.corner.x, frame.corner.y) + frame.side <= 256
  expect tiles.all(tile => frame.cell_of(tile) is not none)
  for cell in [0, 63, 64, 2047] { expect frame.cell_of(frame.middle_of(cell)) == cell }
}
