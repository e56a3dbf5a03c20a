import ./helpers { any_seed, plain_walks, wish_on_foot }

fn at(kind: Kind, x: Int, y: Int, ground: Terrain = :meadow) -> Landmark {
  Landmark { kind, tile: Tile { x, y }, ground }
}

fn ruin_with(amount: Amount, kind: Kind, within: Steps) -> Wish {
  Wish {
    subject: Thing { kind: :ruin },
    clauses: [Clause { amount, thing: Thing { kind }, within }],
  }
}

fn meets(wish: Wish, landmarks: [Landmark]) -> Bool {
  wish.sighting(World { seed: 0, landmarks }) is not none
}

test "a diagonal step is one step, and the limit itself is near enough" {
  landmarks = [at(:ruin, 10, 10), at(:spring, 18, 2)]
  expect meets(ruin_with(:at_least(1), :spring, 8), landmarks)
  expect not meets(ruin_with(:at_least(1), :spring, 7), landmarks)
  expect meets(ruin_with(:no, :spring, 7), landmarks)
  expect not meets(ruin_with(:no, :spring, 8), landmarks)
}

test "a landmark isn't its own company, but another on its tile is" {
  expect not meets(ruin_with(:at_least(1), :ruin, 255), [at(:ruin, 5, 5)])
  expect meets(ruin_with(:no, :ruin, 255), [at(:ruin, 5, 5)])
  expect meets(ruin_with(:at_least(1), :lair, 0), [at(:ruin, 5, 5), at(:lair, 5, 5)])
}

test "one anchor has to meet every clause" {
  var wish = ruin_with(:at_least(1), :spring, 5)
  wish.clauses.append(ruin_with(:at_least(1), :tower, 5).clauses)
  apart = [at(:ruin, 0, 0), at(:spring, 1, 1), at(:ruin, 99, 99), at(:tower, 98, 98)]
  expect not meets(wish, apart)
}

test "the ground has to be the one that was wished for" {
  wish = Wish { subject: Thing { kind: :ruin, ground: :hills } }
  expect meets(wish, [at(:ruin, 0, 0), at(:ruin, 99, 0, :hills)])
  expect not meets(wish, [at(:ruin, 0, 0), at(:tower, 99, 0, :hills)])
  expect not meets(wish, [])
}

test "a sighting names the anchor and its company" {
  (west, middle, east) = (at(:ruin, 58, 60), at(:ruin, 64, 60), at(:ruin, 70, 64))
  row = World { seed: 0, landmarks: [west, middle, east, at(:lair, 64, 61)] }
  expect ruin_with(:at_least(2), :ruin, 6).sighting(row)
    == Sighting { anchor: middle, company: [west, east] }
}

// Returns the landmarks that a clause counts, each with its distance by that clause.
fn plain_counted(clause: Clause, generated: World, anchor: Landmark) -> Map<Landmark, Int> {
  avoided = Terrain.all.filter(ground => clause.on_foot is some(barriers) and barriers.has(ground))
  walks = plain_walks(generated.seed, avoided, anchor.tile, clause.within)
  var counted = Map<Landmark, Int>()
  for other in generated.landmarks {
    if other == anchor or not clause.thing.fits(other) { continue }
    straight = steps_between(anchor.tile, other.tile)
    steps = if clause.on_foot is none { straight } else { walks.get(other.tile) else continue }
    if steps <= clause.within { counted[other] = steps }
  }

  counted
}

fn plain_anchor(wished: Wish, generated: World) -> Landmark? {
  generated.landmarks.first_where(anchor => {
    wished.subject.fits(anchor) and wished.clauses.all(clause => {
      found = plain_counted(clause, generated, anchor).size
      if clause.amount is :at_least(wanted) { found >= wanted } else { found == 0 }
    })
  })
}

test "a wish on foot is seen where a plain search for its walks sees it" (_run: u64) {
  generated = world.generate(any_seed())
  wished = wish_on_foot(generated.seed)
  expect wished.sighting(generated)?.anchor == plain_anchor(wished, generated)

  Sighting { anchor, company } = wished.sighting(generated) else return
  counted = wished.clauses.map(clause => plain_counted(clause, generated, anchor))
  expect company == generated.landmarks.filter(other => counted.any(each => each.has(other)))
  for other in generated.landmarks {
    var lengths = List<Int>()
    for i, clause in wished.clauses {
      if clause.on_foot is not none and counted[i].get(other) is some(steps) { lengths.push(steps) }
    }

    expect wished.walk_length(generated.seed, anchor, other) == lengths.first()
  }
}
