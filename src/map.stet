// Draws a world, or a part of it, as text.
import ./terrain { Terrain, Tile, world_side }
import ./world { Kind, Landmark, World }

const columns = 64
const rows = 32

// A square part of the world. A character is twice as tall as it's wide, so it covers side / 64
// tiles across, and side / 32 down.
data Frame { corner: Tile, side: Int }

pub const legend = """
  ~ sea  . shore  (blank) meadow  " forest  ^ hills  # peaks
  @ start  r ruin  s spring  v village  t tower  l lair  CAPITALS wished for
  """

table ground_symbol(ground: Terrain) -> u8 {
  :sea    => '~'
  :shore  => '.'
  :meadow => ' '
  :forest => '"'
  :hills  => '^'
  :peaks  => '#'
}

fn landmark_symbol(kind: Kind) -> u8 {
  if kind is :start { '@' } else { kind.name[0] }
}

// Draws the part of the world around the marked landmarks, or all of it if there are none.
pub fn draw(world: World, marked: [Landmark]) -> Text {
  frame = frame_around(marked.map(landmark => landmark.tile))
  var cells = List.filled_by(rows * columns, cell => {
    ground_symbol(terrain.at(world.seed, frame.middle_of(cell)))
  })

  // Where landmarks share a character, a marked one wins, and then the first, which is the start.
  for landmark in reverse world.landmarks {
    if frame.cell_of(landmark.tile) is some(cell) { cells[cell] = landmark_symbol(landmark.kind) }
  }

  for landmark in reverse marked {
    cell = frame.cell_of(landmark.tile) else panic("the frame holds every marked landmark")
    cells[cell] = landmark_symbol(landmark.kind).upper_ascii()
  }

  Tile { x, y } = frame.corner
  var text = border(" {x},{y} ".pad_end(columns, '-')) + "\n"
  for row in cells.chunks(columns) { text.add("|{row.utf8_lossy()}|\n") }
  text + border(" {x + frame.side - 1},{y + frame.side - 1} ".pad_start(columns, '-'))
}

fn border(edge: Str) -> Text { "+{edge}+" }

// Returns the closest view that holds all of the tiles.
fn frame_around(tiles: [Tile]) -> Frame {
  (west, east) = extent(tiles.map(tile => Int(tile.x)))
  (north, south) = extent(tiles.map(tile => Int(tile.y)))
  var side = columns
  while side <= max(east - west, south - north) { side *= 2 }
  Frame { corner: Tile { x: centered(west, east, side), y: centered(north, south, side) }, side }
}

fn extent(coordinates: [Int]) -> (Int, Int) {
  (coordinates.min() else 0, coordinates.max() else (world_side - 1))
}

// Returns where a frame begins, to have low..=high in its middle without leaving the world.
fn centered(low: Int, high: Int, side: Int) -> Int {
  (low - (side - (high - low + 1)) / 2).clamp(0, world_side - side)
}

fn Frame.cell_of(self, tile: Tile) -> Int? {
  (x, y) = (tile.x - @corner.x, tile.y - @corner.y)
  if not (0 <= x < @side and 0 <= y < @side) { return none }
  y * rows / @side * columns + x * columns / @side
}

fn Frame.middle_of(self, cell: Int) -> Tile {
  Tile {
    x: @corner.x + (2 * (cell % columns) + 1) * @side / (2 * columns),
    y: @corner.y + (2 * (cell / columns) + 1) * @side / (2 * rows),
  }
}
