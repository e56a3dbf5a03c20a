part of contradiction

spec fn are_widest(bans: Map<Topic, Size>, parts: [Part]) -> Bool {
  (every topic, at in bans {
    at < parts.size and parts[at].clause.amount is :no and topic_of(parts[at].clause) == topic
  })
    and every part in parts {
      if part.clause.amount is :no {
        bans.get(topic_of(part.clause)) is some(at)
          and part.clause.within <= parts[at].clause.within
      }
    }
}

proof fn only_one_start(seed: Seed, count: Int) {
  require 0 <= count <= world.site_count
  decreases count
  claim every landmark in world.landmarks_before(seed, count) {
    if landmark.kind is :start { landmark == world.landmark_at(seed, 0) }
  }

  if count > 0 { only_one_start(seed, count - 1) }
}
