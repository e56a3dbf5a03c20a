import sim
import ./helpers { any_avoided, any_seed, plain_walks }
import ./terrain { Terrain }

// This favors the edges of the world and of a word.
fn any_coordinate() -> Coordinate {
  if Sim.below(2) == 0 { Sim.below(world_side) } else { sim.one_of([0, 1, 31, 32, 254, 255]) }
}

fn tile_near(tile: Tile, steps: Int) -> Tile {
  Tile {
    x: (tile.x - steps + Sim.below(2 * steps + 1)).clamp(0, world_side - 1),
    y: (tile.y - steps + Sim.below(2 * steps + 1)).clamp(0, world_side - 1),
  }
}

test "a flood finds the walks that a plain search does" (_run: u64) {
  (seed, avoided, within) = (any_seed(), any_avoided(), Sim.below(40))
  from = Tile { x: any_coordinate(), y: any_coordinate() }
  goals = List.filled_by(6, _ => tile_near(from, within + 1))
  walks = plain_walks(seed, avoided, from, within)
  lengths = goals.filter_map(goal => walks.get(goal)).sorted()
  for wanted in 1..=7 {
    expect steps_to_reach(seed, Barriers(avoided), from, goals, wanted, within)
      == lengths.get(wanted - 1)
  }
}

test "a walk can be 255 steps long, and no longer" {
  from = Tile { x: 255, y: 255 }
  walks = plain_walks(301, [:forest], from, 255)
  furthest = walks.keys().last() else panic("it isn't on sea")
  expect walks.get(furthest) == 255
  expect steps_to_reach(301, Barriers([:forest]), from, [furthest], 1, 255) == 255
  expect steps_to_reach(301, Barriers([:forest]), from, [furthest], 1, 254) is none

  west_edge = List.filled_by(world_side, y => Tile { x: 0, y })
  beyond = west_edge.first_where(tile => terrain.at(301, tile) is :meadow and not walks.has(tile))
  expect steps_to_reach(
    301,
    Barriers([:forest]),
    from,
    [beyond else panic("some land is too far")],
    1,
    255,
  ) is none
}

test "a tile is 0 from itself, unless it's barred" {
  (seed, tile) = (each(0..20), Tile { x: 128, y: 128 })
  ground = terrain.at(seed, tile)
  expect (steps_to_reach(seed, Barriers(), tile, [tile], 1, 0) == 0) == (ground is not :sea)
  expect steps_to_reach(seed, Barriers([ground]), tile, [tile], 1, 9) is none
}

// Returns the north-west tile of four that have these grounds, in reading order.
fn find_square(seed: Seed, grounds: [Terrain; 4]) -> Tile {
  for y in 0..world_side - 1 {
    for x in 0..world_side - 1 {
      if [0, 1, 2, 3].all(
        i => terrain.at(seed, Tile { x: x + i % 2, y: y + i / 2 }) == grounds[i]
      ) {
        return Tile { x, y }
      }
    }
  }

  panic("the world has such a square")
}

test "a step may pass between two barred tiles, but not begin or end on one" {
  from = find_square(301, [:shore, :sea, :sea, :shore])
  (across, sea) = (Tile { x: from.x + 1, y: from.y + 1 }, Tile { x: from.x + 1, y: from.y })
  expect steps_to_reach(301, Barriers(), from, [across], 1, 9) == 1
  expect steps_to_reach(301, Barriers(), from, [sea], 1, 9) is none
  expect steps_to_reach(301, Barriers(), sea, [from], 1, 9) is none
}
