part of census

spec fn Question.holds(self, anchor: Int, origin: Origin) -> Bool {
  meaning.holds(@clause, @subject, anchor, origin)
}

spec fn all_hold(questions: [Question], count: Int, anchor: Int, origin: Origin) -> Bool {
  every i in 0..min(count, questions.size) { questions[i].holds(anchor, origin) }
}

// The questions are those of the first clauses, less any whose thing can't stand anywhere.
spec fn are_from(questions: [Question], subject: Kind, clauses: [Clause], count: Int) -> Bool {
  (every question in questions { question.subject == subject and clauses.has(question.clause) })
    and every i in 0..min(count, clauses.size) {
      Grounds.of(clauses[i].thing) is none
        or any question in questions { question.clause == clauses[i] }
    }
}

proof fn questions_decide(wished: Wish, questions: [Question], spacing: Spacing) {
  require are_from(questions, wished.subject.kind, wished.clauses, wished.clauses.size)
  require spacing.is_for(wished)
  require spacing.anchors == 0 or every clause in wished.clauses {
    clause.amount is :no or Grounds.of(clause.thing) is not none
  }

  claim every origin: Origin {
    every anchor in 0..region_count {
      meaning.meets_at(wished, anchor, origin)
        == (has_bit(spacing.anchors, anchor)
          and meaning.is_there(wished.subject, anchor, origin)
          and all_hold(questions, questions.size, anchor, origin))
    }
  } by {
    prove every clause in wished.clauses {
      Grounds.of(clause.thing) is not none
        or meaning.company(clause, wished.subject.kind, anchor, origin) == 0
    } by {
      meaning.nothing_is_counted(clause, wished.subject.kind, anchor, origin)
    }
  }
}

spec fn Census.have_passed(self, passing: Passing, count: Int, block: Block, among: Lanes) -> Bool {
  every region in 0..region_count {
    every lane in 0..lanes {
      has_bit(passing[region], lane)
        == (has_bit(@anchors, region)
          and has_bit(among, lane)
          and all_hold(@questions, count, region, block.entry(lane).origin))
    }
  }
}

// The anchors are sites, and include all that pass in some lane.
spec fn are_left(anchors: Regions, passing: Passing, kind: Kind) -> Bool {
  every region in 0..region_count {
    if has_bit(anchors, region) { has_site(kind, region) } else { passing[region] == 0 }
  }
}

spec fn Question.has_marked(
  self,
  theirs: Places,
  block: Block,
  region: Region,
  lane: Lane,
) -> Bool {
  origin = block.entry(lane).origin
  if meaning.is_there(@clause.thing, region, origin) {
    theirs.has(region, lane, tile_of(@need.kind, region, origin.bits))
  } else {
    theirs.xs[region][lane] == spacing.far_off
  }
}

proof fn count_is_company(
  question: Question,
  block: Block,
  ours: Places,
  theirs: Places,
  anchor: Region,
  lane: Lane,
) {
  spec (need, origin) = (question.need, block.entry(lane).origin)

  require has_site(question.subject, anchor),
    ours.has(anchor, lane, tile_of(question.subject, anchor, origin.bits))
  require every region in 0..region_count {
    if has_site(need.kind, region) { question.has_marked(theirs, block, region, lane) }
  }

  claim bit_sets.listed(need.neighbors[anchor])
      .count(other => need.sees(ours, anchor, theirs, other, lane))
    == meaning.company(question.clause, question.subject, anchor, origin)

  unfold meaning.company(question.clause, question.subject, anchor, origin)
  bit_sets.count_listed(
    need.neighbors[anchor],
    other => need.sees(ours, anchor, theirs, other, lane),
  )
  prove every other in 0..region_count {
    (has_bit(need.neighbors[anchor], other) and need.sees(ours, anchor, theirs, other, lane))
      == meaning.is_counted(question.clause, question.subject, anchor, other, origin)
  }
}
