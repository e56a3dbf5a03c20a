part of meaning

spec fn landmark_of(seed: Seed, kind: Kind, region: Int) -> Landmark {
  tile = tile_of(kind, region, u32.wrap(seed))
  Landmark { kind, tile, ground: origin_of(seed).key.ground(tile) }
}

spec fn stands(landmark: Landmark) -> Bool { world.can_stand(landmark.kind, landmark.ground) }

proof fn meets_is_met(wished: Wish, seed: Seed, generated: World) {
  require generated.landmarks == world.landmarks_before(seed, world.site_count)
  require wished.is_straight()
  claim wish.is_met(wished, generated) == meets(wished, origin_of(seed))

  spec kind = wished.subject.kind
  prove every anchor in 0..region_count {
    if meets_at(wished, anchor, origin_of(seed)) { wish.is_met(wished, generated) }
  } by {
    meets_at_is_met_at(wished, seed, generated, anchor)
    standing_is_listed(seed, world.site_count, sites.id(kind, anchor))
    prove generated.landmarks.has(landmark_of(seed, kind, anchor))
  }

  prove every landmark in generated.landmarks {
    if wish.is_met_at(wished, generated, landmark) { meets(wished, origin_of(seed)) }
  } by {
    listed_is_a_sites(seed, world.site_count, landmark)
    meets_at_is_met_at(wished, seed, generated, region_under(landmark))
  }
}

spec fn region_under(landmark: Landmark) -> Int { landmark.tile.y / 64 * 4 + landmark.tile.x / 64 }

proof fn site_is_by_region(seed: Seed, kind: Kind, region: Region) {
  require has_site(kind, region)
  claim world.landmark_at(seed, sites.id(kind, region)) == landmark_of(seed, kind, region)
  claim region_under(landmark_of(seed, kind, region)) == region

  tile_is_in_region(kind, region, u32.wrap(seed))
}

proof fn site_has_a_region(seed: Seed, site: SiteId) {
  spec (kind, region) = (world.landmark_at(seed, site).kind, world.region_of(site))
  claim has_site(kind, region) and sites.id(kind, region) == site
}

proof fn standing_is_listed(seed: Seed, count: Int, site: SiteId) {
  require site < count <= world.site_count, stands(world.landmark_at(seed, site))
  decreases count
  claim world.landmarks_before(seed, count).has(world.landmark_at(seed, site))

  if site < count - 1 { standing_is_listed(seed, count - 1, site) }
}

proof fn listed_is_a_sites(seed: Seed, count: Int, landmark: Landmark) {
  require 0 <= count <= world.site_count, world.landmarks_before(seed, count).has(landmark)
  decreases count
  claim stands(landmark) and has_site(landmark.kind, region_under(landmark))
  claim landmark == landmark_of(seed, landmark.kind, region_under(landmark))

  if world.landmarks_before(seed, count - 1).has(landmark) {
    listed_is_a_sites(seed, count - 1, landmark)
  } else {
    site_is_by_region(seed, landmark.kind, world.region_of(count - 1))
  }
}

proof fn meets_at_is_met_at(wished: Wish, seed: Seed, generated: World, anchor: Region) {
  require generated.landmarks == world.landmarks_before(seed, world.site_count)
  require has_site(wished.subject.kind, anchor), wished.is_straight()

  spec landmark = landmark_of(seed, wished.subject.kind, anchor)
  claim meets_at(wished, anchor, origin_of(seed))
    == (stands(landmark) and wish.is_met_at(wished, generated, landmark))

  spec kind = wished.subject.kind
  prove every clause in wished.clauses {
    generated.landmarks.count(other => wish.is_near(clause, seed, landmark, other))
      == company(clause, kind, anchor, origin_of(seed))
  } by {
    counts_agree(clause, kind, anchor, seed, world.site_count)
  }
}

// How many regions have had their turn, for a kind, once this many sites have.
spec fn regions_before(kind: Kind, count: Int) -> Int {
  if kind is :start {
    if count > 0 { region_count } else { 0 }
  } else {
    (count - 1 - (Int(kind) - 1) * region_count).clamp(0, region_count)
  }
}

proof fn counts_agree(clause: Clause, kind: Kind, anchor: Region, seed: Seed, count: Int) {
  require 0 <= count <= world.site_count, has_site(kind, anchor), clause.on_foot is none
  decreases count

  spec landmark = landmark_of(seed, kind, anchor)
  claim world.landmarks_before(seed, count)
      .count(other => wish.is_near(clause, seed, landmark, other))
    == range_list(0, regions_before(clause.thing.kind, count))
      .count(other => is_counted(clause, kind, anchor, other, origin_of(seed)))

  if count > 0 {
    counts_agree(clause, kind, anchor, seed, count - 1)
    spec (last, region) = (world.landmark_at(seed, count - 1), world.region_of(count - 1))
    site_has_a_region(seed, count - 1)
    site_is_by_region(seed, last.kind, region)
    site_is_by_region(seed, kind, anchor)
    spec is_new = stands(last) and wish.is_near(clause, seed, landmark, last)
    prove world.landmarks_before(seed, count)
        .count(other => wish.is_near(clause, seed, landmark, other))
      == world.landmarks_before(seed, count - 1)
          .count(other => wish.is_near(clause, seed, landmark, other))
        + Int(is_new)
    if last.kind != clause.thing.kind {
      prove not is_new
        and regions_before(clause.thing.kind, count) == regions_before(clause.thing.kind, count - 1)
    } else {
      prove is_new == is_counted(clause, kind, anchor, region, origin_of(seed))
      if last.kind is :start {
        count_differs_at(
          range_list(0, region_count),
          region,
          other => is_counted(clause, kind, anchor, other, origin_of(seed)),
          _ => false,
        )
      } else {
        prove regions_before(last.kind, count) == region + 1
          and regions_before(last.kind, count - 1) == region
      }
    }
  }
}
