// What a wish is, and what it means for a normally generated world to meet one. The search's
// shortcuts all answer to this module.
part proofs/wish

import ./flood
import ./terrain { Seed, Terrain, Tile, world_side }
import ./walk { Barriers, can_walk }
import ./world { Kind, Landmark, World, region_count }

pub type Count = Int where 1 <= it <= region_count  // A region has at most one of a kind.
pub type Steps = Int where 0 <= it < world_side

// A kind of landmark, on some ground or on any: "ruin on hills".
pub data Thing { kind: Kind, ground: Terrain? = none }

pub type Amount = at_least(Count) | no

// What should, or shouldn't, be around a wish's subject: "2 ruins within 8". Its steps go
// straight, over any ground, unless it's on foot.
pub data Clause { amount: Amount, thing: Thing, within: Steps, on_foot: Barriers? = none }

// One landmark that fits the subject has to meet all of the clauses. It's called the anchor.
pub data Wish { subject: Thing, clauses: List<Clause> = [] }

// How a world meets a wish: the anchor, and the landmarks that its clauses counted.
pub data Sighting { anchor: Landmark, company: List<Landmark> }

// Returns the first place where the world meets the wish.
pub fn Wish.sighting(self, world: World) -> Sighting? {
  claim (result is not none) == is_met(self, world)
  claim if result is some(seen) {
    world.landmarks.has(seen.anchor) and is_met_at(self, world, seen.anchor)
  }

  claim if result is some(seen) {
    every other: Landmark {
      seen.company.has(other)
        == (world.landmarks.has(other)
          and any clause in @clauses { is_near(clause, world.seed, seen.anchor, other) })
    }
  }

  anchor = try @first_anchor(world)
  company = world.landmarks.filter(
    other => @clauses.any(clause => clause.counts(world.seed, anchor, other))
  )
  Sighting { anchor, company }
}

pub fn Wish.first_anchor(self, world: World) -> Landmark? {
  claim (result is not none) == is_met(self, world)
  claim if result is some(anchor) {
    world.landmarks.has(anchor) and is_met_at(self, world, anchor)
  }

  // Walks cost far more than the rest, so they come last.
  for anchor in world.landmarks {
    if @is_hopeful(world, anchor) and @clauses.all(clause => clause.walks_hold(world, anchor)) {
      return anchor
    }
  }

  none
}

// Whether the wish is met at this anchor if its walks hold.
pub fn Wish.is_hopeful(self, world: World, anchor: Landmark) -> Bool {
  claim is_met_at(self, world, anchor)
    == (result
      and every clause in @clauses { clause.on_foot is none or holds(clause, world, anchor) })

  @subject.fits(anchor) and @clauses.all(clause => clause.holds_but_for_walks(world, anchor))
}

// Returns the length of the shortest walk to a landmark, by the first clause on foot that counts
// it.
pub fn Wish.walk_length(self, seed: Seed, anchor: Landmark, other: Landmark) -> Steps? {
  spec first = @clauses.first_where(
    clause => clause.on_foot is not none and is_near(clause, seed, anchor, other)
  )
  claim (result is none) == (first is none)
  claim if result is some(steps) and first is some(clause) {
    is_shortest(clause, seed, anchor, other, steps)
  }

  for clause in @clauses {
    if clause.walk_length(seed, anchor, other) is some(steps) { return steps }
  }

  none
}

pub fn meets_all(world: World, wishes: [Wish]) -> Bool {
  claim result == every wished in wishes { is_met(wished, world) }

  wishes.all(wished => wished.first_anchor(world) is not none)
}

// Returns what a wish asks for without walks. A walk is never shorter than the straight way, but a
// landmark that's ruled out on foot may be very near, so such a clause is left out.
pub fn Wish.straightened(self) -> Wish {
  claim result.is_straight() and if @is_straight() { result == self }
  claim every world: World {
    if is_met(self, world) { is_met(result, world) }
  }

  prove every world: World {
    every anchor: Landmark {
      every clause in @clauses {
        if clause.amount is not :no and holds(clause, world, anchor) {
          holds(Clause { ..clause, on_foot: none }, world, anchor)
        }
      }
    }
  } by {
    straight_counts_as_many(clause, world, anchor)
  }

  kept = @clauses.filter(clause => clause.on_foot is none or clause.amount is not :no)
  Wish { subject: @subject, clauses: kept.map(clause => Clause { ..clause, on_foot: none }) }
}

pub fn Wish.is_straight(self) -> Bool { @clauses.all(clause => clause.on_foot is none) }

fn Clause.holds_but_for_walks(self, world: World, anchor: Landmark) -> Bool {
  claim if holds(self, world, anchor) { result }
  claim if result and @on_foot is none { holds(self, world, anchor) }

  found = world.landmarks.count(other => @may_count(anchor, other))
  match @amount {
    :at_least(wanted) => found >= wanted
    :no => found == 0 or @on_foot is not none
  }
}

pub fn Clause.walks_hold(self, world: World, anchor: Landmark) -> Bool {
  claim result == (@on_foot is none or holds(self, world, anchor))

  barriers = @on_foot else return true
  proof goals_are_counted(self, barriers, world.seed, anchor, world.landmarks)
  goals = world.landmarks.filter(other => @may_count(anchor, other)).map(other => other.tile)
  enough = if @amount is :at_least(wanted) { wanted } else { 1 }
  steps = flood.steps_to_reach(world.seed, barriers, anchor.tile, goals, enough, @within)
  (steps is none) == (@amount is :no)
}

fn Clause.counts(self, seed: Seed, anchor: Landmark, other: Landmark) -> Bool {
  claim result == is_near(self, seed, anchor, other)

  if @on_foot is none {
    @may_count(anchor, other)
  } else {
    @walk_length(seed, anchor, other) is not none
  }
}

// Returns the length of the shortest walk, if the clause is on foot and counts the landmark.
fn Clause.walk_length(self, seed: Seed, anchor: Landmark, other: Landmark) -> Steps? {
  claim (result is not none) == (@on_foot is not none and is_near(self, seed, anchor, other))
  claim if result is some(steps) { is_shortest(self, seed, anchor, other, steps) }

  barriers = try @on_foot
  if not @may_count(anchor, other) { return none }
  flood.steps_to_reach(seed, barriers, anchor.tile, [other.tile], 1, @within)
}

fn Clause.may_count(self, anchor: Landmark, other: Landmark) -> Bool {
  @thing.fits(other) and steps_between(anchor.tile, other.tile) <= @within and other != anchor
}

fn Thing.fits(self, landmark: Landmark) -> Bool {
  landmark.kind == @kind and (@ground is none or @ground == landmark.ground)
}

// A step goes to any of a tile's eight neighbors.
pub fn steps_between(a: Tile, b: Tile) -> Int { max((a.x - b.x).abs(), (a.y - b.y).abs()) }

// The meaning of a wish, in README.md's words. It shares no helper with the code above.
pub spec fn is_met(wish: Wish, world: World) -> Bool {
  any anchor in world.landmarks { is_met_at(wish, world, anchor) }
}

pub spec fn is_met_at(wish: Wish, world: World, anchor: Landmark) -> Bool {
  is_a(wish.subject, anchor) and every clause in wish.clauses { holds(clause, world, anchor) }
}

pub spec fn holds(clause: Clause, world: World, anchor: Landmark) -> Bool {
  match clause.amount {
    :at_least(wanted) =>
      world.landmarks.count(other => is_near(clause, world.seed, anchor, other)) >= wanted
    :no => every other in world.landmarks { not is_near(clause, world.seed, anchor, other) }
  }
}

pub spec fn is_near(clause: Clause, seed: Seed, anchor: Landmark, other: Landmark) -> Bool {
  other != anchor
    and is_a(clause.thing, other)
    and if clause.on_foot is some(barriers) {
      can_walk(seed, barriers, anchor.tile, other.tile, clause.within)
    } else {
      -clause.within <= other.tile.x - anchor.tile.x <= clause.within
        and -clause.within <= other.tile.y - anchor.tile.y <= clause.within
    }
}

// The clause allows a walk of this length, and none that's shorter.
pub spec fn is_shortest(
  clause: Clause,
  seed: Seed,
  anchor: Landmark,
  other: Landmark,
  steps: Int,
) -> Bool {
  clause.on_foot is some(barriers)
    and can_walk(seed, barriers, anchor.tile, other.tile, steps)
    and not can_walk(seed, barriers, anchor.tile, other.tile, steps - 1)
}

spec fn is_a(thing: Thing, landmark: Landmark) -> Bool {
  thing.kind == landmark.kind and if thing.ground is some(ground) { ground == landmark.ground }
}
