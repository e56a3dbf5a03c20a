// The slow and obvious search that the real one is compared with, and wishes to compare them on.
import sim
import ./bit_sets { members }
import ./plan { Plan }
import ./sequence { Depth }
import ./sites { Reach, Regions, Site }
import ./spacing { Spacing }
import ./terrain { Seed, Terrain, Tile, world_side }
import ./walk { Barriers }
import ./wish { Amount, Clause, Steps, Thing, Wish, steps_between }
import ./world { Landmark }

pub fn plain_search(wishes: [Wish], from: Int, before: Int) -> List<Seed> {
  var seeds = List<Seed>()
  for seed in from..before {
    generated = world.generate(seed)
    if wishes.all(wished => wished.sighting(generated) is not none) { seeds.push(seed) }
  }

  seeds
}

// Returns the matches in from..before that are the first with their low 32 bits from `since` on.
pub fn plain_distinct(wishes: [Wish], since: Int, from: Int, before: Int) -> List<Seed> {
  plain_search(wishes, from, before).filter(seed => {
    var twin = seed % (1 << 32)
    while twin < since or plain_search(wishes, twin, twin + 1).is_empty() { twin += 1 << 32 }
    twin == seed
  })
}

// Returns the length of the shortest walk to each tile that has one of at most `within` steps.
pub fn plain_walks(seed: Seed, avoided: [Terrain], from: Tile, within: Steps) -> Map<Tile, Int> {
  var lengths = Map<Tile, Int>(), edge: List<Tile> = [from]
  var is_seen = List.filled(world_side * world_side, false)
  is_seen[from.y * world_side + from.x] = true
  for steps in 0..=within {
    for tile in edge.take() {
      ground = terrain.at(seed, tile)
      if ground is :sea or avoided.has(ground) { continue }

      lengths[tile] = steps
      for y in max(tile.y - 1, 0)..min(tile.y + 2, world_side) {
        for x in max(tile.x - 1, 0)..min(tile.x + 2, world_side) {
          if not replace(edit is_seen[y * world_side + x], true) { edge.push(Tile { x, y }) }
        }
      }
    }
  }

  lengths
}

// Makes up some grounds to avoid. Usually they're few, so that a walk can get somewhere.
pub fn any_avoided() -> List<Terrain> { Terrain.all.filter(_ => Sim.below(5) == 4) }

pub fn plan_for(wishes: [Wish]) -> Plan { Plan.of(wishes) else panic("they're possible") }

// Makes up a wish that the seed only just meets: each clause's distance is the last that works.
// A random wish would seldom match anything, or be near the edge if it did.
pub fn just_met_wish(seed: Seed) -> Wish {
  landmarks = world.generate(seed).landmarks
  anchor = if Sim.below(4) == 0 { landmarks[0] } else { sim.one_of(landmarks) }
  others = landmarks
    .filter(other => other != anchor)
    .sorted_by(other => steps_between(anchor.tile, other.tile))
  var wished = Wish { subject: thing_like(anchor) }
  for _ in 0..Sim.below(4) {
    other = others[Sim.below(1 + Sim.below(others.size))]  // This favors the nearest.
    (thing, within) = (thing_like(other), steps_between(anchor.tile, other.tile))
    distances = others
      .filter(each => each.kind == thing.kind and (thing.ground else each.ground) == each.ground)
      .map(each => steps_between(anchor.tile, each.tile))
    wished.clauses.push(
      if Sim.below(4) == 0 and distances[0] > 0 {
        Clause { amount: :no, thing, within: distances[0] - 1 }
      } else {
        Clause { amount: :at_least(distances.count(steps => steps <= within)), thing, within }
      }
    )
  }

  wished
}

// Moves such a wish's last distance by a step, so that its anchor just misses. Returns none if
// it has no clause, or the distance can't move.
pub fn just_missed(take wished: Wish) -> Wish? {
  edit clause = wished.clauses.last() else return none
  clause.within = try Steps.of(clause.within + if clause.amount is :no { 1 } else { -1 })
  wished
}

// Makes up a wish that the seed nearly meets, with most of its clauses on foot. They're short, so
// that a plain search for their walks is quick.
pub fn wish_on_foot(seed: Seed) -> Wish {
  landmarks = world.generate(seed).landmarks
  anchor = if Sim.below(4) == 0 { landmarks[0] } else { sim.one_of(landmarks) }
  near = landmarks.filter(other => other != anchor and steps_between(anchor.tile, other.tile) < 25)
  var wished = Wish { subject: thing_like(anchor) }
  for other in near.first_items(1 + Sim.below(3)) {
    wished.clauses.push(Clause {
      amount: sim.one_of([Amount.at_least(1), :at_least(1), :at_least(1), :at_least(2), :no]),
      thing: thing_like(other),
      within: steps_between(anchor.tile, other.tile) + Sim.below(3),
      on_foot: if Sim.below(4) == 3 { none } else { Barriers(any_avoided()) },
    })
  }

  wished
}

fn thing_like(landmark: Landmark) -> Thing {
  Thing { kind: landmark.kind, ground: if Sim.below(3) == 0 { landmark.ground } else { none } }
}

// Generated numbers lean toward small ones, so this draws from all of the seeds.
pub fn any_seed() -> Seed { (Sim.below(1 << 24) << 24) | Sim.below(1 << 24) }

// Returns the anchors whose boxes have enough others near, going by a prefix's lowest bits.
pub fn plain_anchors(wished: Spacing, prefix: u32, depth: Depth) -> Regions {
  var anchors: Regions = 0
  for region in members(wished.anchors) {
    anchor = sites.at(wished.kind, region)
    has_enough = wished.needs.all(need => {
      others = sites.all.filter(site => site.kind == need.kind and site != anchor)
      others.count(other => may_be_near(anchor, other, need.within, prefix, depth)) >= need.wanted
    })

    if has_enough { anchors |= u16(1) << region }
  }

  anchors
}

fn may_be_near(a: Site, b: Site, within: Steps, prefix: u32, depth: Depth) -> Bool {
  known = sequence.low_mask(depth)
  (from, to) = (a.box_corner(prefix & known, known), b.box_corner(prefix & known, known))
  Reach(within, a.slack(known).x, b.slack(known).x).allows(from.x, to.x)
    and Reach(within, a.slack(known).y, b.slack(known).y).allows(from.y, to.y)
}
