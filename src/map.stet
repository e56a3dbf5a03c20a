// Draws a world, or a part of it, as text.
import cpu/simd512
import ./relief { Layer, broad, fine, moisture }
import ./rows as vectors { Row, lanes, look_up, row_of }
import ./terrain { Key, Tile, world_side }
import ./world { Kind, Landmark, World }

const columns = 64
const rows = 32
const border = "-".repeat(columns)
const line_size = columns + 3  // A row is between two bars, and has a newline.

const blank_lines = blank()

fn blank() -> [Ascii; rows * line_size] {
  var lines: [Ascii; rows * line_size] = ['|'; rows * line_size]
  for row in 1..=rows { lines[row * line_size - 1] = '\n' }
  lines
}

// A square part of the world. A character is twice as tall as it's wide, so it covers side / 64
// tiles across, and side / 32 down.
data Frame { corner: Tile, side: Int }  // The side is 64, 128 or 256.

pub const legend = """
  ~ sea  . shore  (blank) meadow  " forest  ^ hills  # peaks
  @ start  r ruin  s spring  v village  t tower  l lair  CAPITALS wished for
  """

// These are in the order of `Terrain.all`.
const ground_symbols: [u16; 6] = ['~', '.', ' ', '"', '^', '#']

fn landmark_symbol(kind: Kind) -> Ascii {
  if kind is :start { '@' } else { kind.name[0] }
}

// Adds a drawing of the world around the marked landmarks, or of all of it if there are none.
pub fn draw(edit text: Text, world: World, marked: [Landmark]) {
  frame = frame_around(marked.map(landmark => landmark.tile))
  var lines = blank_lines
  draw_ground(edit lines, Key(world.seed), frame)

  // Where landmarks share a character, a marked one wins, and then the first, which is the start.
  for landmark in reverse world.landmarks {
    if frame.cell_of(landmark.tile) is some(cell) {
      lines[place_of(cell)] = landmark_symbol(landmark.kind)
    }
  }

  for landmark in reverse marked {
    cell = frame.cell_of(landmark.tile) else panic("the frame holds every marked landmark")
    lines[place_of(cell)] = landmark_symbol(landmark.kind).upper_ascii()
  }

  Tile { x, y } = frame.corner
  begin = text.size
  text.add("+ {x},{y} ")
  text.add("{border[text.size - begin - 1..]}+\n{lines.as_str()}+")
  last = " {x + frame.side - 1},{y + frame.side - 1} "
  text.add("{border[last.size..]}{last}+")
}

fn place_of(cell: Int) -> Int { cell / columns * line_size + 1 + cell % columns }

// A layer's levels in some columns of the map, along each line between two rows of its cells.
type Edges = [Row; 17]

// Draws the terrain in the middle of each character, with a column in each lane.
simd fn draw_ground(edit lines: [Ascii], key: Key, frame: Frame) {
  simd512.enable()
  var edges: [Edges; 3] = [[[0; lanes]; 17]; 3]
  var ys = [u8(0); rows]
  (north, row_height) = (u8(frame.middle_of(0).y), u8(frame.side / rows))
  for row in 0..rows { ys[row] = north +% u8(row) *% row_height }
  for first in 0..columns by lanes {
    (west, stride) = (u16(frame.middle_of(first).x), u16(frame.side / columns))
    xs = row_of(lane => west +% u16(lane) *% stride)
    find_edges(edit edges[broad], broad, key, frame, xs)
    find_edges(edit edges[fine], fine, key, frame, xs)
    find_edges(edit edges[moisture], moisture, key, frame, xs)
    for row in 0..lines.size / line_size {
      y = ys[row]
      broad_levels = levels_at(edges[broad], broad, y)
      fine_levels = levels_at(edges[fine], fine, y)
      wetness = levels_at(edges[moisture], moisture, y)
      symbols = row_of(lane => {
        height = relief.height_of(broad_levels[lane], fine_levels[lane])
        relief.choose(height, wetness[lane], ground_symbols)
      })

      edit part = lines[row * line_size + 1 + first..][..lanes]
      for lane in 0..lanes { part[lane] = u8.wrap(symbols[lane] & 127) }
    }
  }
}

// Fills in the edges that the frame touches.
inline fn find_edges(edit edges: Edges, layer: Layer, key: Key, frame: Frame, xs: Row) {
  bits = relief.cell_bits[layer]
  weights = row_of(lane => relief.weight(layer, xs[lane]))
  for edge in frame.corner.y >> bits..=((frame.corner.y + frame.side - 1) >> bits) + 1 {
    first = key.low +% u16(layer) *% relief.layer_step +% u16(edge) *% relief.row_step
    levels = row_of(cell => relief.level(first +% u16(cell) *% relief.column_step, key.high))
    edges[edge] = row_of(lane => {
      cell = xs[lane] >> bits
      relief.blend(look_up(levels, cell), look_up(levels, cell +% 1), weights[lane])
    })
  }
}

inline fn levels_at(edges: Edges, layer: Layer, y: u8) -> Row {
  (edge, south) = (Int(y) >> relief.cell_bits[layer], relief.weight(layer, y))
  row_of(lane => relief.blend(edges[edge][lane], edges[edge + 1][lane], south))
}

// Returns the closest view that holds all of the tiles.
fn frame_around(tiles: [Tile]) -> Frame {
  (west, east) = extent(tiles.map(tile => Int(tile.x)))
  (north, south) = extent(tiles.map(tile => Int(tile.y)))
  var side = columns
  while side <= max(east - west, south - north) { side *= 2 }
  Frame { corner: Tile { x: centered(west, east, side), y: centered(north, south, side) }, side }
}

fn extent(coordinates: [Int]) -> (Int, Int) {
  (coordinates.min() else 0, coordinates.max() else (world_side - 1))
}

// Returns where a frame begins, to have low..=high in its middle without leaving the world.
fn centered(low: Int, high: Int, side: Int) -> Int {
  (low - (side - (high - low + 1)) / 2).clamp(0, world_side - side)
}

fn Frame.cell_of(self, tile: Tile) -> Int? {
  (x, y) = (tile.x - @corner.x, tile.y - @corner.y)
  if max(u64.wrap(x), u64.wrap(y)) >= u64(@side) { return none }  // One test is easier to predict.
  scale = @side.trailing_zeros()
  ((y * rows) >> scale) * columns + ((x * columns) >> scale)
}

fn Frame.middle_of(self, cell: Int) -> Tile {
  Tile {
    x: @corner.x + (2 * (cell % columns) + 1) * @side / (2 * columns),
    y: @corner.y + (2 * (cell / columns) + 1) * @side / (2 * rows),
  }
}
