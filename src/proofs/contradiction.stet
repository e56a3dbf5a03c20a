part of contradiction

spec fn are_widest(bans: Map<Topic, Size>, parts: [Part]) -> Bool {
  (every topic, at in bans {
    at < parts.size and parts[at].clause.amount is :no and topic_of(parts[at].clause) == topic
  })
    and every part in parts {
      if part.clause.amount is :no {
        bans.get(topic_of(part.clause)) is some(at)
          and part.clause.within <= parts[at].clause.within
      }
    }
}

proof fn only_one_start(seed: Seed, count: Int) {
  require 0 <= count <= world.site_count
  decreases count
  claim every landmark in world.landmarks_before(seed, count) {
    if landmark.kind is :start { landmark == world.landmark_at(seed, 0) }
  }

  if count > 0 { only_one_start(seed, count - 1) }
}

proof fn bans_count_what_is_wanted(seed: Seed) {
  claim every ban: Clause {
    every wanted: Clause {
      every anchor: world.Landmark {
        every other: world.Landmark {
          if rules_out(ban, wanted) and wish.is_near(wanted, seed, anchor, other) {
            wish.is_near(ban, seed, anchor, other)
          }
        }
      }
    }
  } by {
    if wanted.on_foot is some(ours) {
      walk.is_no_shortcut(seed, ours, anchor.tile, other.tile, wanted.within)
      if ban.on_foot is some(theirs) {
        walk.is_still_a_walk(seed, ours, theirs, anchor.tile, other.tile, wanted.within, ban.within)
      }
    }
  }
}
