part of exact

// The rules are those of the first clauses, less any whose thing can't stand anywhere.
spec fn are_from(rules: [Rule], clauses: [Clause], count: Int) -> Bool {
  (every rule in rules { clauses.has(rule.clause) }) and every i in 0..min(count, clauses.size) {
    Grounds.of(clauses[i].thing) is none or any rule in rules { rule.clause == clauses[i] }
  }
}

// This is 16 if it has none.
spec fn first_anchor(item: Item) -> Int { item.anchors.trailing_zeros() }

spec fn at_next_anchor(item: Item) -> Item { Item { ..item, anchors: without_first(item.anchors) } }

spec fn is_first_tile(tile: u16, kind: Kind, item: Item) -> Bool {
  item.anchors == 0 or unpacked(tile) == tile_of(kind, first_anchor(item), item.entry.origin.bits)
}

proof fn first_is_a_site(anchors: Regions, kind: Kind, with_sites: Regions) {
  require with_sites == sites.regions_with(kind)
  claim (first_bit(anchors) & with_sites != 0) == has_site(kind, anchors.trailing_zeros())
}

// Each step of a probe asks one thing of each candidate's first anchor.
spec type Question = stands(wish.Thing) | holds(Clause, Kind)

spec fn passes(question: Question, item: Item) -> Bool {
  match question {
    :stands(thing) => is_there(thing, first_anchor(item), item.entry.origin)
    :holds(clause, subject) => meaning.holds(clause, subject, first_anchor(item), item.entry.origin)
  }
}

// Some consecutive candidates.
spec data Part { found: Candidates, first: Int, end: Int }

spec fn Part.is_valid(self) -> Bool { 0 <= @first <= @end <= room }

spec fn Part.has(self, item: Item) -> Bool {
  @is_valid() and any i in @first..@end { @found.item(i) == item }
}

// Those that were tried and passed have moved on, and the rest wait with their next anchor, if they
// have one.
spec fn are_split(question: Question, tried: Part, passed: Part, retried: Part) -> Bool {
  tried.is_valid()
    and passed.is_valid()
    and retried.is_valid()
    and (every i in passed.first..passed.end {
      tried.has(passed.found.item(i)) and passes(question, passed.found.item(i))
    })
    and (every i in retried.first..retried.end {
      any j in tried.first..tried.end { tried.found.entry(j) == retried.found.entry(i) }
    })
    and every i in tried.first..tried.end {
      has_gone_on(question, tried.found.item(i), passed, retried)
    }
}

spec fn has_gone_on(question: Question, item: Item, passed: Part, retried: Part) -> Bool {
  if passes(question, item) {
    passed.has(item)
  } else {
    at_next_anchor(item).anchors == 0 or retried.has(at_next_anchor(item))
  }
}

spec fn are_packed(part: Part, block: Block, anchors: Row, chosen: Lanes) -> Bool {
  part.is_valid()
    and (every i in part.first..part.end {
      any lane in 0..lanes {
        has_bit(chosen, lane) and part.found.item(i) == block.item(anchors, lane)
      }
    })
    and every lane in 0..lanes {
      if has_bit(chosen, lane) { part.has(block.item(anchors, lane)) }
    }
}

proof fn packed_items(part: Part, block: Block, anchors: Row, chosen: Lanes) {
  require part.is_valid(), part.end == part.first + rows.size_of(chosen)
  require every i in part.first..part.end {
    part.found.item(i) == block.item(anchors, rows.nth_lane(chosen, i - part.first))
  }

  claim are_packed(part, block, anchors, chosen)

  rows.just_the_chosen_are_packed(chosen)
}

spec fn are_retried(part: Part, block: Block, anchors: Row, failed: Lanes) -> Bool {
  part.is_valid()
    and (every i in part.first..part.end {
      any lane in 0..lanes {
        has_bit(failed, lane) and part.found.entry(i) == block.entry(lane)
      }
    })
    and every lane in 0..lanes {
      if has_bit(failed, lane) and at_next_anchor(block.item(anchors, lane)).anchors != 0 {
        part.has(at_next_anchor(block.item(anchors, lane)))
      }
    }
}

// A row that's been asked a question.
spec data Row32 { block: Block, anchors: Row, count: Int, present: Lanes, passing: Lanes }

spec fn Part.extends(self, before: Part) -> Bool {
  @is_valid()
    and before.is_valid()
    and @first == before.first
    and @end >= before.end
    and every i in before.first..before.end { @found.item(i) == before.found.item(i) }
}

proof fn row_is_split(
  question: Question,
  tried: Part,
  passed: Part,
  retried: Part,
  row: Row32,
  now_passed: Part,
  now_retried: Part,
) {
  require are_split(question, tried, passed, retried),
    0 <= row.count <= lanes,
    tried.end + row.count <= room
  require every lane in 0..lanes { has_bit(row.present, lane) == (lane < row.count) }
  require every lane in 0..row.count {
    row.block.item(row.anchors, lane) == tried.found.item(tried.end + lane)
      and has_bit(row.passing, lane) == passes(question, row.block.item(row.anchors, lane))
  }

  require now_passed.extends(passed), now_retried.extends(retried)
  require now_passed.end == passed.end + rows.size_of(row.present & row.passing)
  require every i in passed.end..now_passed.end {
    now_passed.found.item(i)
      == row.block.item(row.anchors, rows.nth_lane(row.present & row.passing, i - passed.end))
  }

  require are_retried(
    Part { ..now_retried, first: retried.end },
    row.block,
    row.anchors,
    row.present & ~row.passing,
  )
  claim are_split(question, Part { ..tried, end: tried.end + row.count }, now_passed, now_retried)

  spec now_tried = Part { ..tried, end: tried.end + row.count }
  packed_items(
    Part { ..now_passed, first: passed.end },
    row.block,
    row.anchors,
    row.present & row.passing,
  )
  prove every lane in 0..lanes {
    has_bit(row.present & row.passing, lane) == (lane < row.count and has_bit(row.passing, lane))
      and has_bit(row.present & ~row.passing, lane)
        == (lane < row.count and not has_bit(row.passing, lane))
  }

  prove every lane in 0..row.count { now_tried.has(row.block.item(row.anchors, lane)) }

  prove every i in retried.first..now_retried.end {
    any j in now_tried.first..now_tried.end { tried.found.entry(j) == now_retried.found.entry(i) }
  }

  prove every i in tried.first..tried.end {
    has_gone_on(question, tried.found.item(i), now_passed, now_retried)
  }

  prove every i in tried.end..now_tried.end {
    has_gone_on(question, tried.found.item(i), now_passed, now_retried)
  }
}

spec fn has_hope(wished: Wish, part: Part, entry: Entry) -> Bool {
  part.is_valid() and any i in part.first..part.end {
    part.found.entry(i) == entry and is_hopeful(wished, part.found.item(i))
  }
}

// The candidates before `settled` meet the wish, none has been made up, and none that's hopeful has
// been lost.
spec fn is_under_way(
  wished: Wish,
  given: Candidates,
  waiting: Candidates,
  met: Candidates,
  settled: Int,
) -> Bool {
  0 <= settled <= met.size
    and (every i in 0..waiting.size { given.has(waiting.entry(i)) })
    and (every i in 0..met.size { given.has(met.entry(i)) })
    and (every i in 0..settled { meets(wished, met.entry(i).origin) })
    and every i in 0..given.size {
      if is_hopeful(wished, given.item(i)) {
        is_kept(wished, waiting, met, settled, given.entry(i))
      }
    }
}

spec fn is_kept(
  wished: Wish,
  waiting: Candidates,
  met: Candidates,
  settled: Int,
  entry: Entry,
) -> Bool {
  met.has_before(entry, settled)
    or has_hope(wished, Part { found: met, first: settled, end: met.size }, entry)
    or has_hope(wished, Part { found: waiting, first: 0, end: waiting.size }, entry)
}

// The unsettled candidates' first anchors stand, and have passed the first rules.
spec fn Probe.have_passed(self, met: Candidates, settled: Int, count: Int) -> Bool {
  every i in max(settled, 0)..met.size { @has_passed(met.item(i), count) }
}

spec fn Probe.has_passed(self, item: Item, count: Int) -> Bool {
  passes(:stands(@wished.subject), item) and every k in 0..min(count, @rules.size) {
    passes(:holds(@rules[k].clause, @wished.subject.kind), item)
  }
}

spec fn is_asked_by(wished: Wish, question: Question) -> Bool {
  match question {
    :stands(thing) => thing == wished.subject
    :holds(clause, subject) => wished.clauses.has(clause) and subject == wished.subject.kind
  }
}

proof fn hope_goes_on(wished: Wish, question: Question, tried: Part, passed: Part, retried: Part) {
  require is_asked_by(wished, question), are_split(question, tried, passed, retried)
  claim every entry: Entry {
    if has_hope(wished, tried, entry) {
      has_hope(wished, passed, entry) or has_hope(wished, retried, entry)
    }
  }

  prove every i in tried.first..tried.end {
    if is_hopeful(wished, tried.found.item(i)) {
      has_hope(wished, passed, tried.found.entry(i))
        or has_hope(wished, retried, tried.found.entry(i))
    }
  } by {
    if not passes(question, tried.found.item(i)) {
      next_is_hopeful(wished, question, tried.found.item(i))
    }
  }
}

proof fn next_is_hopeful(wished: Wish, question: Question, item: Item) {
  require is_asked_by(wished, question), is_hopeful(wished, item), not passes(question, item)
  claim is_hopeful(wished, at_next_anchor(item)) and at_next_anchor(item).anchors != 0

  first_is_dropped(item.anchors)
}

proof fn first_is_dropped(set: Regions) {
  claim every k in 0..region_count {
    has_bit(without_first(set), k) == (has_bit(set, k) and k != set.trailing_zeros())
      and has_bit(first_bit(set), k) == (k == set.trailing_zeros())
  }
}

proof fn standing_keeps_going(
  probe: Probe,
  given: Candidates,
  was_waiting: Candidates,
  was_met: Candidates,
  waiting: Candidates,
  met: Candidates,
  settled: Int,
) {
  spec tried = Part { found: was_waiting, first: 0, end: was_waiting.size }
  spec passed = Part { found: met, first: was_met.size, end: met.size }
  spec retried = Part { found: waiting, first: 0, end: waiting.size }

  require is_under_way(probe.wished, given, was_waiting, was_met, settled),
    probe.have_passed(was_met, settled, 0)
  require are_split(:stands(probe.wished.subject), tried, passed, retried)
  require every i in 0..was_met.size { met.item(i) == was_met.item(i) }

  claim is_under_way(probe.wished, given, waiting, met, settled)
    and probe.have_passed(met, settled, 0)

  hope_goes_on(probe.wished, :stands(probe.wished.subject), tried, passed, retried)
}

proof fn rule_keeps_going(
  probe: Probe,
  done: Int,
  given: Candidates,
  was_waiting: Candidates,
  was_met: Candidates,
  waiting: Candidates,
  met: Candidates,
  settled: Int,
) {
  spec tried = Part { found: was_met, first: settled, end: was_met.size }
  spec passed = Part { found: met, first: settled, end: met.size }
  spec retried = Part { found: waiting, first: was_waiting.size, end: waiting.size }

  require 0 <= done < probe.rules.size
  require is_under_way(probe.wished, given, was_waiting, was_met, settled),
    probe.have_passed(was_met, settled, done)
  require are_split(
    :holds(probe.rules[done].clause, probe.wished.subject.kind),
    tried,
    passed,
    retried,
  )
  require every i in 0..settled { met.item(i) == was_met.item(i) }
  require every i in 0..was_waiting.size { waiting.item(i) == was_waiting.item(i) }

  claim is_under_way(probe.wished, given, waiting, met, settled)
    and probe.have_passed(met, settled, done + 1)

  hope_goes_on(
    probe.wished,
    :holds(probe.rules[done].clause, probe.wished.subject.kind),
    tried,
    passed,
    retried,
  )
}

proof fn all_are_settled(
  probe: Probe,
  given: Candidates,
  waiting: Candidates,
  met: Candidates,
  settled: Int,
) {
  require is_under_way(probe.wished, given, waiting, met, settled),
    probe.have_passed(met, settled, probe.rules.size)
  claim is_under_way(probe.wished, given, waiting, met, met.size)

  prove every i in settled..met.size { meets(probe.wished, met.entry(i).origin) } by {
    passing_all_meets(probe, met.item(i))
  }
}

proof fn passing_all_meets(probe: Probe, item: Item) {
  require probe.has_passed(item, probe.rules.size)
  claim meets(probe.wished, item.entry.origin)

  spec (kind, anchor, origin) = (probe.wished.subject.kind, first_anchor(item), item.entry.origin)
  prove every clause in probe.wished.clauses { meaning.holds(clause, kind, anchor, origin) } by {
    if Grounds.of(clause.thing) is none { meaning.nothing_is_counted(clause, kind, anchor, origin) }
  }
}

spec fn Rule.is_near(self, tile: u16, region: Int, origin: Origin) -> Bool {
  are_near(unpacked(tile), tile_of(@kind, region, origin.bits), @within)
}

spec fn Rule.stands(self, region: Int, origin: Origin) -> Bool {
  @grounds.include(origin.key.ground(tile_of(@kind, region, origin.bits)))
}

spec fn Rule.standing_in(self, regions: Regions, origin: Origin) -> Int {
  opaque

  claim 0 <= result <= regions.count_ones() by { bit_sets.listed_are_the_members(regions) }

  listed(regions).count(region => @stands(region, origin))
}

proof fn standing_is_company(
  rule: Rule,
  subject: Kind,
  item: Item,
  all_near: Regions,
  near: Regions,
) {
  spec (anchor, origin) = (first_anchor(item), item.entry.origin)

  require has_site(subject, anchor)
  require every region in 0..region_count {
    has_bit(all_near, region)
      == (has_site(rule.kind, region)
        and are_near(
          tile_of(subject, anchor, origin.bits),
          tile_of(rule.kind, region, origin.bits),
          rule.within,
        ))
  }

  require near == if rule.kind == subject { all_near & ~first_bit(item.anchors) } else { all_near }

  claim rule.standing_in(near, origin) == meaning.company(rule.clause, subject, anchor, origin)

  unfold rule.standing_in(near, origin)
  unfold meaning.company(rule.clause, subject, anchor, origin)
  bit_sets.count_listed(near, region => rule.stands(region, origin))
  first_is_dropped(item.anchors)
  prove every other in 0..region_count {
    (has_bit(near, other) and rule.stands(other, origin))
      == meaning.is_counted(rule.clause, subject, anchor, other, origin)
  }
}

// Whether a lane has enough comes down to what it's still missing.
spec fn Rule.is_counting(
  self,
  regions: Regions,
  origin: Origin,
  left: Regions,
  missing: Int,
  is_unsettled: Bool,
) -> Bool {
  has_enough = @standing_in(regions, origin) >= @enough
  if is_unsettled {
    left != 0 and missing > 0 and has_enough == (@standing_in(left, origin) >= missing)
  } else {
    has_enough == (missing == 0)
  }
}

proof fn first_is_counted(rule: Rule, left: Regions, origin: Origin) {
  claim if left != 0 {
    rule.standing_in(left, origin)
      == Int(rule.stands(left.trailing_zeros(), origin))
        + rule.standing_in(without_first(left), origin)
  }

  unfold rule.standing_in(left, origin)
  if left != 0 {
    bit_sets.first_is_dropped(left)
    prove without_first(left) == u64(left) & u64(left - 1)
    prove left.trailing_zeros() == u64(left).trailing_zeros()
  }
}

// The north-west region of the square around a tile.
spec fn Rule.square_corner(self, tile: Tile) -> Int {
  4 * min(max(tile.y - @within, 0) / 64, 4 - @side) + min(max(tile.x - @within, 0) / 64, 4 - @side)
}

// The region is in the square, and less than this many steps on from its corner.
spec fn Rule.is_in_square(self, tile: Tile, region: Int, steps: Int) -> Bool {
  corner = @square_corner(tile)
  corner % 4 <= region % 4 < corner % 4 + @side and corner <= region < corner + steps
}

spec fn Rule.has_looked(self, near: Row, tiles: Row, block: Block, steps: Int) -> Bool {
  every lane in 0..lanes {
    every region in 0..region_count {
      has_bit(near[lane], region)
        == (@is_in_square(unpacked(tiles[lane]), region, steps)
          and @is_near(tiles[lane], region, block.entry(lane).origin))
    }
  }
}

spec fn Rule.with_region(self, near: Regions, tile: u16, region: Int, origin: Origin) -> Regions {
  if 0 <= region < region_count and @is_near(tile, region, origin) {
    near | u16(1 << region)
  } else {
    near
  }
}

proof fn one_more_region(rule: Rule, before: Row, near: Row, tiles: Row, block: Block, step: Int) {
  require 0 <= step < 4 * rule.side,
    step % 4 < rule.side,
    rule.has_looked(before, tiles, block, step)
  require every lane in 0..lanes {
    near[lane] == rule.with_region(
      before[lane],
      tiles[lane],
      rule.square_corner(unpacked(tiles[lane])) + step,
      block.entry(lane).origin,
    )
  }

  claim rule.has_looked(near, tiles, block, step + 1)
}
