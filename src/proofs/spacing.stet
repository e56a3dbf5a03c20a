part of spacing

// The set has every anchor at which the wish is met, in any world.
spec fn keeps_anchors(anchors: Regions, wished: Wish) -> Bool {
  every origin: Origin {
    every anchor in 0..region_count {
      if meaning.meets_at(wished, anchor, origin) { has_bit(anchors, anchor) }
    }
  }
}

// Wherever the wish is met, so is the need.
spec fn Need.follows_from(self, wished: Wish) -> Bool {
  every origin: Origin {
    every anchor in 0..region_count {
      if meaning.meets_at(wished, anchor, origin) {
        @sites_near(wished.subject.kind, anchor, origin.bits) >= @wanted
      }
    }
  }
}

proof fn need_follows(need: Need, clause: Clause, wished: Wish) {
  require wished.clauses.has(clause),
    clause.amount is not :no,
    need.is_for(wished.subject.kind, clause)
  claim need.follows_from(wished)

  prove every origin: Origin {
    every anchor in 0..region_count {
      if meaning.meets_at(wished, anchor, origin) {
        need.sites_near(wished.subject.kind, anchor, origin.bits) >= need.wanted
      }
    }
  } by {
    company_is_near(need, clause, wished.subject.kind, anchor, origin)
  }
}

proof fn company_is_near(need: Need, clause: Clause, kind: Kind, anchor: Region, origin: Origin) {
  require need.is_for(kind, clause), has_site(kind, anchor)
  claim meaning.company(clause, kind, anchor, origin) <= need.sites_near(kind, anchor, origin.bits)

  unfold meaning.company(clause, kind, anchor, origin)
  unfold need.sites_near(kind, anchor, origin.bits)
  bit_sets.count_listed(
    need.neighbors[anchor],
    other => need.is_near(kind, anchor, other, origin.bits),
  )
}

proof fn roomy_anchors_are_kept(need: Need, wished: Wish) {
  require need.follows_from(wished)
  claim keeps_anchors(need.roomy_anchors(), wished)

  prove every origin: Origin {
    every anchor in 0..region_count {
      need.sites_near(wished.subject.kind, anchor, origin.bits)
        <= need.neighbors[anchor].count_ones()
    }
  } by {
    bit_sets.listed_are_the_members(need.neighbors[anchor])
  }
}

proof fn neighbors_are_in_reach(found: Regions, kind: Kind, anchor: Region, clause: Clause) {
  require every other in 0..region_count {
    has_bit(found, other)
      == (has_site(clause.thing.kind, other)
        and Grounds.of(clause.thing) is not none
        and is_in_reach(kind, anchor, clause.thing.kind, other, clause.within))
  }

  claim are_neighbors(found, kind, anchor, clause)

  prove every other in 0..region_count {
    every origin: Origin {
      if has_site(kind, anchor) and meaning.is_counted(clause, kind, anchor, other, origin) {
        has_bit(found, other)
      }
    }
  } by {
    near_is_in_reach(kind, anchor, clause.thing.kind, other, clause.within, origin.bits)
  }
}

proof fn near_is_in_reach(
  kind: Kind,
  region: Region,
  other_kind: Kind,
  other: Region,
  within: Steps,
  bits: u32,
) {
  require has_site(kind, region), has_site(other_kind, other), kind != other_kind or region != other
  require are_near(tile_of(kind, region, bits), tile_of(other_kind, other, bits), within)
  claim is_in_reach(kind, region, other_kind, other, within)

  sites.site_is_the_generators(sites.id(kind, region), bits)
  sites.site_is_the_generators(sites.id(other_kind, other), bits)
  sites.near_sites_are_allowed(sites.at(kind, region), sites.at(other_kind, other), within, bits, 0)
}

proof fn count_has_sites_near(
  need: Need,
  kind: Kind,
  region: Region,
  ours: Places,
  theirs: Places,
  lows: Row,
  middles: Row,
  lane: Lane,
) {
  require has_site(kind, region),
    ours.are_of(kind, lows, middles),
    theirs.are_of(need.kind, lows, middles)

  spec bits = joined(lows[lane], middles[lane])
  claim need.sites_near(kind, region, bits)
    <= listed(need.neighbors[region]).count(other => need.sees(ours, region, theirs, other, lane))

  prove every other in 0..region_count {
    if need.is_near(kind, region, other, bits) { need.sees(ours, region, theirs, other, lane) }
  }
}
