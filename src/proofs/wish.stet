part of wish

proof fn walks_are_no_shortcuts(clause: Clause, seed: Seed, anchor: Landmark) {
  claim every other: Landmark {
    is_near(clause, seed, anchor, other)
      == (clause.may_count(anchor, other)
        and if clause.on_foot is some(barriers) {
          can_walk(seed, barriers, anchor.tile, other.tile, clause.within)
        })
  } by {
    if clause.on_foot is some(barriers) {
      walk.is_no_shortcut(seed, barriers, anchor.tile, other.tile, clause.within)
    }
  }
}

proof fn goals_are_counted(
  clause: Clause,
  barriers: Barriers,
  seed: Seed,
  anchor: Landmark,
  others: [Landmark],
) {
  require clause.on_foot == barriers

  spec goals = others.filter(other => clause.may_count(anchor, other)).map(other => other.tile)
  claim flood.reachable(seed, barriers, anchor.tile, goals, clause.within)
    == others.count(other => is_near(clause, seed, anchor, other))

  walks_are_no_shortcuts(clause, seed, anchor)
  if others.size > 0 {
    goals_are_counted(clause, barriers, seed, anchor, others[..others.size - 1])
  }
}

proof fn straight_counts_as_many(clause: Clause, world: World, anchor: Landmark) {
  spec straight = Clause { ..clause, on_foot: none }
  claim if clause.amount is not :no and holds(clause, world, anchor) {
    holds(straight, world, anchor)
  }
}
