// What a wish is, and what it means for a normally generated world to meet one. The search's
// shortcuts all answer to this module.
import ./terrain { Terrain, Tile, world_side }
import ./world { Kind, Landmark, World, region_count }

pub type Count = Int where 1 <= it <= region_count  // A region has at most one of a kind.
pub type Steps = Int where 0 <= it < world_side

// A kind of landmark, on some ground or on any: "ruin on hills".
pub data Thing { kind: Kind, ground: Terrain? = none }

pub type Amount = at_least(Count) | no

// What should, or shouldn't, be around a wish's subject: "2 ruins within 8".
pub data Clause { amount: Amount, thing: Thing, within: Steps }

// One landmark that fits the subject has to meet all of the clauses. It's called the anchor.
pub data Wish { subject: Thing, clauses: List<Clause> = [] }

// How a world meets a wish: the anchor, and the landmarks that its clauses counted.
pub data Sighting { anchor: Landmark, company: List<Landmark> }

// Returns the first place where the world meets the wish.
pub fn Wish.sighting(self, world: World) -> Sighting? {
  claim (result is not none) == is_met(self, world)
  claim if result is some(seen) {
    world.landmarks.has(seen.anchor) and is_met_at(self, world, seen.anchor)
  }

  for anchor in world.landmarks {
    if @subject.fits(anchor) and @clauses.all(clause => clause.holds(world, anchor)) {
      company =
        world.landmarks.filter(other => @clauses.any(clause => clause.counts(anchor, other)))
      return Sighting { anchor, company }
    }
  }

  none
}

pub fn meets_all(world: World, wishes: [Wish]) -> Bool {
  claim result == every wished in wishes { is_met(wished, world) }

  wishes.all(wished => wished.sighting(world) is not none)
}

fn Clause.holds(self, world: World, anchor: Landmark) -> Bool {
  found = world.landmarks.count(other => @counts(anchor, other))
  match @amount {
    :at_least(wanted) => found >= wanted
    :no => found == 0
  }
}

fn Clause.counts(self, anchor: Landmark, other: Landmark) -> Bool {
  @thing.fits(other) and steps_between(anchor.tile, other.tile) <= @within and other != anchor
}

fn Thing.fits(self, landmark: Landmark) -> Bool {
  landmark.kind == @kind and (@ground is none or @ground == landmark.ground)
}

// A step goes to any of a tile's eight neighbors.
pub fn steps_between(a: Tile, b: Tile) -> Int { max((a.x - b.x).abs(), (a.y - b.y).abs()) }

// The meaning of a wish, in README.md's words. It shares no helper with the code above.
pub spec fn is_met(wish: Wish, world: World) -> Bool {
  any anchor in world.landmarks { is_met_at(wish, world, anchor) }
}

pub spec fn is_met_at(wish: Wish, world: World, anchor: Landmark) -> Bool {
  is_a(wish.subject, anchor) and every clause in wish.clauses {
    match clause.amount {
      :at_least(wanted) => world.landmarks.count(other => is_near(clause, anchor, other)) >= wanted
      :no => every other in world.landmarks { not is_near(clause, anchor, other) }
    }
  }
}

pub spec fn is_near(clause: Clause, anchor: Landmark, other: Landmark) -> Bool {
  other != anchor
    and is_a(clause.thing, other)
    and -clause.within <= other.tile.x - anchor.tile.x <= clause.within
    and -clause.within <= other.tile.y - anchor.tile.y <= clause.within
}

spec fn is_a(thing: Thing, landmark: Landmark) -> Bool {
  thing.kind == landmark.kind and if thing.ground is some(ground) { ground == landmark.ground }
}
