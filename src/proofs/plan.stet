part of plan

spec fn Test.passes(self, origin: Origin) -> Bool {
  match self {
    :starts_on(start) => start.allows(origin.key)
    :clear_of(site, within, grounds) => candidates.is_clear_of(site, within, grounds, origin)
    :probe(probe) => meets(probe.wished, origin)
    :census(census) => meets(census.wished, origin)
  }
}

// Wherever the wish is met, the test passes, and a probe does so at the same anchor.
spec fn Test.follows_from(self, wished: Wish) -> Bool {
  every origin: Origin {
    every anchor in 0..region_count {
      if meets_at(wished, anchor, origin) {
        if self is :probe(probe) { meets_at(probe.wished, anchor, origin) } else { @passes(origin) }
      }
    }
  }
}

spec fn parts_pass(parts: [Part], origin: Origin) -> Bool {
  every part in parts { part.test.passes(origin) }
}

spec fn Check.is_like(self, other: Check) -> Bool {
  @wished == other.wished
    and @wish_number == other.wish_number
    and @sieved_as == other.sieved_as
    and every origin: Origin { @test.passes(origin) == other.test.passes(origin) }
}

// The candidate meets the check's wish, at an anchor that the check will be given.
spec fn Check.has_to_keep(self, families: Families, entry: Entry) -> Bool {
  any anchor in 0..region_count {
    meets_at(@wished, anchor, entry.origin)
      and if @sieved_as is some(number) {
        number < most_wishes and has_bit(families.anchors[number][entry.tag / most_rows], anchor)
      }
  }
}

proof fn start_stays_put(bits: u32) {
  claim meaning.tile_of(:start, start_region, bits) == world.start_tile
}

proof fn footing_is_subject(wished: Wish, ground: terrain.Terrain) {
  require wished.subject.kind is :start, wished.subject.ground == ground
  claim every origin: Origin {
    Footing(ground).allows(origin.key) == meaning.is_there(wished.subject, start_region, origin)
  } by {
    start_stays_put(origin.bits)
    grounds.footing_is_right(ground, origin.key)
  }
}

proof fn follows_from_whole(test: Test, clause: Clause, wished: Wish) {
  require wished.subject.kind is :start,
    wished.clauses.has(clause),
    test.follows_from(start_with(clause))
  claim test.follows_from(wished)
}

proof fn clear_is_not_counted(test: Test, clause: Clause, region: sites.Region, grounds: Grounds) {
  require clause.amount is :no, clause.thing.kind is not :start, grounds.are_for(clause.thing)
  require test == Test.clear_of(sites.id(clause.thing.kind, region), clause.within, grounds)
  claim every origin: Origin {
    test.passes(origin) != meaning.is_counted(clause, :start, start_region, region, origin)
  }

  claim test.follows_from(start_with(clause))

  prove every origin: Origin {
    test.passes(origin) != meaning.is_counted(clause, :start, start_region, region, origin)
  } by {
    start_stays_put(origin.bits)
  }

  prove every origin: Origin {
    if meaning.holds(clause, :start, start_region, origin) { test.passes(origin) }
  }
}
