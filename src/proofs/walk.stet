part of walk

pub proof fn without_steps(seed: Seed, barriers: Barriers, from: Tile, to: Tile) {
  claim can_walk(seed, barriers, from, to, 0)
    == (from == to and not barriers.has(terrain.at(seed, from)))

  if from == to and not barriers.has(terrain.at(seed, from)) {
    route_is_walked(seed, barriers, [from], 0)
  }
}

// A walk ends with a step from a neighbor, or had already arrived.
pub proof fn one_more_step(seed: Seed, barriers: Barriers, from: Tile, to: Tile, steps: Int) {
  require 0 <= steps < terrain.world_side
  claim can_walk(seed, barriers, from, to, steps + 1)
    == (not barriers.has(terrain.at(seed, to)) and any last: Tile {
      are_within(last, to, 1) and can_walk(seed, barriers, from, last, steps)
    })

  prove every route: List<Tile> {
    if joins(route, from, to, steps + 1) and is_walk(seed, barriers, route) {
      any last: Tile {
        are_within(last, to, 1) and can_walk(seed, barriers, from, last, steps)
      }
    }
  } by {
    route_is_walked(seed, barriers, route[..max(route.size - 1, 1)], steps)
  }

  prove every last: Tile {
    every route: List<Tile> {
      if not barriers.has(terrain.at(seed, to))
          and are_within(last, to, 1)
          and joins(route, from, last, steps)
          and is_walk(seed, barriers, route) {
        can_walk(seed, barriers, from, to, steps + 1)
      }
    }
  } by {
    if last != to { route_is_walked(seed, barriers, route + [to], steps + 1) }
  }
}

proof fn route_is_walked(seed: Seed, barriers: Barriers, route: List<Tile>, steps: Int) {
  require 1 <= route.size <= steps + 1, steps <= terrain.world_side, is_walk(seed, barriers, route)
  claim can_walk(seed, barriers, route[0], route[route.size - 1], steps)
}

// Once a step reaches no new tile, no later one does.
pub proof fn no_further(seed: Seed, barriers: Barriers, from: Tile, steps: Int, more: Int) {
  require 0 <= steps <= more <= terrain.world_side
  require every to: Tile {
    if can_walk(seed, barriers, from, to, steps + 1) { can_walk(seed, barriers, from, to, steps) }
  }

  decreases more
  claim every to: Tile {
    if can_walk(seed, barriers, from, to, more) { can_walk(seed, barriers, from, to, steps) }
  }

  if more > steps {
    no_further(seed, barriers, from, steps, more - 1)
    prove every to: Tile {
      if can_walk(seed, barriers, from, to, more) { can_walk(seed, barriers, from, to, steps + 1) }
    } by {
      one_more_step(seed, barriers, from, to, more - 1)
      one_more_step(seed, barriers, from, to, steps)
    }
  }
}

// A walk is never shorter than the straight way.
pub proof fn is_no_shortcut(seed: Seed, barriers: Barriers, from: Tile, to: Tile, steps: Int) {
  claim if can_walk(seed, barriers, from, to, steps) {
    are_within(from, to, steps) and not barriers.has(terrain.at(seed, from))
  }

  prove every route: List<Tile> {
    if joins(route, from, to, steps) and is_walk(seed, barriers, route) {
      are_within(from, to, steps)
    }
  } by {
    route_stays_near(seed, barriers, route, route.size - 1)
  }
}

proof fn route_stays_near(seed: Seed, barriers: Barriers, route: [Tile], at: Int) {
  require 0 <= at < route.size, is_walk(seed, barriers, route)
  decreases at
  claim are_within(route[0], route[at], at)

  if at > 0 { route_stays_near(seed, barriers, route, at - 1) }
}

// It's still a walk with more steps to spare, and fewer barriers.
pub proof fn is_still_a_walk(
  seed: Seed,
  barriers: Barriers,
  fewer: Barriers,
  from: Tile,
  to: Tile,
  steps: Int,
  more: Int,
) {
  require steps <= more,
    every ground: Terrain {
      if fewer.has(ground) { barriers.has(ground) }
    }

  claim if can_walk(seed, barriers, from, to, steps) { can_walk(seed, fewer, from, to, more) }
}
