// Another exact test of a wish, which looks at the terrain of every site that the wish names.
//
// A probe looks only at what's near each anchor, but does so again for the next one. So this is the
// quicker if there are many anchors to try, and the clauses reach far.
part proofs/census

import cpu/simd512
import ./bit_sets { members }
import ./candidates { Block, Candidates, Count, Entry, room }
import ./grounds { Grounds }
import ./meaning { Origin, has_site, meets, tile_of }
import ./rows { Lane, Lanes, first_lanes, lanes, lanes_where }
import ./sites { Region, Regions }
import ./spacing { Need, Places, Spacing }
import ./wish { Clause, Wish }
import ./world { Kind, region_count }

pub type Census {
  pub readonly wished: ProofOnly<Wish>,
  kind: Kind,
  grounds: Grounds,
  anchors: Regions,
  questions: List<Question>,
}
  claim @kind == @wished.subject.kind and @grounds.are_for(@wished.subject)
  claim every question in @questions { question.subject == @kind }
  claim every anchor in 0..region_count {
    if has_bit(@anchors, anchor) { has_site(@kind, anchor) }
  }
  claim every origin: Origin {
    every anchor in 0..region_count {
      meaning.meets_at(@wished, anchor, origin)
        == (has_bit(@anchors, anchor)
          and meaning.is_there(@wished.subject, anchor, origin)
          and all_hold(@questions, @questions.size, anchor, origin))
    }
  }

// A clause. One that wants none is failed where its need, for one landmark, is met.
type Question {
  subject: ProofOnly<Kind>,
  clause: ProofOnly<Clause>,
  need: Need,
  grounds: Grounds,
  wants_none: Bool,
}
  claim @need.is_for(@subject, @clause) and @grounds.are_for(@clause.thing)
  claim @wants_none == (@clause.amount is :no)

// Returns none if the wish's subject can't stand anywhere.
pub fn Census.of(wished: Wish) -> Census? {
  claim if result is some(census) { census.wished == wished }

  kind = wished.subject.kind
  questions = questions_of(kind, wished.clauses)
  spacing = Spacing(wished)
  proof questions_decide(wished, questions, spacing)
  Census {
    wished: proof_only(wished),
    kind,
    grounds: try Grounds.of(wished.subject),
    anchors: spacing.anchors,
    questions,
  }
}

// Leaves out a clause whose thing can't stand anywhere.
fn questions_of(subject: Kind, clauses: [Clause]) -> List<Question> {
  claim are_from(result, subject, clauses, clauses.size)

  var questions = List<Question>()
  for clause in clauses {
    grounds = Grounds.of(clause.thing) else continue
    questions.push(Question {
      subject: proof_only(subject),
      clause: proof_only(clause),
      need: Need(subject, clause),
      grounds,
      wants_none: clause.amount is :no,
    })
  }

  questions
}

// Keeps the candidates that meet the wish.
pub simd fn Census.keep_matching(self, edit found: Candidates) {
  claim every entry: Entry {
    found.has(entry) == ((old found).has(entry) and meets(@wished, entry.origin))
  }

  simd512.enable()
  var ours = Places(), theirs = Places(), kept: Count = 0, at: Size = 0
  size = found.size
  while at < size {
    invariant kept <= at and every i in at..room { found.entry(i) == (old found).entry(i) }
    invariant every entry: Entry {
      found.has_before(entry, kept)
        == ((old found).has_before(entry, min(at, size)) and meets(@wished, entry.origin))
    }

    block = found.block_at(at)
    chosen = @lanes_matching(block, first_lanes(size - at), edit ours, edit theirs)
    proof candidates.next_block(old found, at, block, chosen, entry => meets(@wished, entry.origin))
    kept = found.put(kept, block, chosen)
    at += lanes
  }

  found.size = kept
}

inline fn Census.lanes_matching(
  self,
  block: Block,
  among: Lanes,
  edit ours: Places,
  edit theirs: Places,
) -> Lanes {
  claim every lane in 0..lanes {
    has_bit(result, lane) == (has_bit(among, lane) and meets(@wished, block.entry(lane).origin))
  }

  var passing: Passing = [0; region_count], anchors = @anchors
  for region in 0..region_count {
    passing[region] = if (anchors >> region) & 1 != 0 { among } else { 0 }
  }

  ours.find(@kind, block.seed_lows, block.seed_middles)
  for done, question in @questions {
    invariant @have_passed(passing, done, block, among) and are_left(anchors, passing, @kind)

    if anchors == 0 { return 0 }

    question.find_standing(block, edit theirs)
    question.keep_passing(block, ours, theirs, edit passing, edit anchors)
  }

  @lanes_standing(block, ours, passing, anchors)
}

// The lanes in which each region's anchor hasn't failed.
type Passing = [Lanes; region_count]

// Finds the sites of the clause's kind, and moves those that don't have its thing far off.
inline fn Question.find_standing(self, block: Block, edit theirs: Places) {
  claim every region in 0..region_count {
    every lane in 0..lanes {
      if has_site(@need.kind, region) { @has_marked(theirs, block, region, lane) }
    }
  }

  theirs.find(@need.kind, block.seed_lows, block.seed_middles)
  for region in members(sites.regions_with(@need.kind)) {
    invariant every other in 0..region_count {
      every lane in 0..lanes {
        if has_bit(_rest.left, other) {
          theirs.has(other, lane, tile_of(@need.kind, other, block.entry(lane).origin.bits))
        } else {
          not has_site(@need.kind, other) or @has_marked(theirs, block, other, lane)
        }
      }
    }

    stands = @grounds.lanes_on(block.key_lows, block.key_highs, theirs.tiles(region))

    theirs.keep(region, stands)
  }
}

// Drops the lanes in which an anchor fails the clause, and the anchors that have no lanes left.
inline fn Question.keep_passing(
  self,
  block: Block,
  ours: Places,
  theirs: Places,
  edit passing: Passing,
  edit anchors: Regions,
) {
  proved require ours.are_of(@subject, block.seed_lows, block.seed_middles)
  proved require every region in 0..region_count {
    every lane in 0..lanes {
      if has_site(@need.kind, region) { @has_marked(theirs, block, region, lane) }
    }
  }

  proved require are_left(anchors, passing, @subject)
  claim are_left(anchors, passing, @subject)
  claim every region in 0..region_count {
    every lane in 0..lanes {
      has_bit(passing[region], lane)
        == (has_bit((old passing)[region], lane) and @holds(region, block.entry(lane).origin))
    }
  }

  for region in members(anchors) {
    invariant are_left(anchors, passing, @subject)
    invariant every k in 0..64 {
      if has_bit(_rest.left, k) { has_site(@subject, k) }
    }

    invariant every other in 0..region_count {
      every lane in 0..lanes {
        has_bit(passing[other], lane)
          == (has_bit((old passing)[other], lane)
            and (has_bit(_rest.left, other) or @holds(other, block.entry(lane).origin)))
      }
    }

    counts = @need.count_near(ours, region, theirs)
    prove every lane in 0..lanes {
      counts[lane] == meaning.company(@clause, @subject, region, block.entry(lane).origin)
    } by {
      count_is_company(self, block, ours, theirs, region, lane)
    }

    has_enough = lanes_where(lane => counts[lane] >= u16(@need.wanted))
    holding = if @wants_none { ~has_enough } else { has_enough }
    prove every lane in 0..lanes {
      has_bit(holding, lane) == @holds(region, block.entry(lane).origin)
    }

    passing[region] &= holding
    if passing[region] == 0 { anchors &= ~(u16(1) << region) }
  }
}

// Returns the lanes in which an anchor that passed has the wish's subject.
inline fn Census.lanes_standing(
  self,
  block: Block,
  ours: Places,
  passing: Passing,
  anchors: Regions,
) -> Lanes {
  proved require ours.are_of(@kind, block.seed_lows, block.seed_middles),
    are_left(anchors, passing, @kind)
  claim every lane in 0..lanes {
    has_bit(result, lane) == any region in 0..region_count {
      has_bit(passing[region], lane)
        and meaning.is_there(@wished.subject, region, block.entry(lane).origin)
    }
  }

  var matching: Lanes = 0
  for region in members(anchors) {
    invariant every k in 0..64 {
      if has_bit(_rest.left, k) { has_site(@kind, k) }
    }

    invariant every lane in 0..lanes {
      has_bit(matching, lane) == any other in 0..region_count {
        not has_bit(_rest.left, other)
          and has_bit(passing[other], lane)
          and meaning.is_there(@wished.subject, other, block.entry(lane).origin)
      }
    }

    if passing[region] & ~matching != 0 {
      stands = @grounds.lanes_on(block.key_lows, block.key_highs, ours.tiles(region))
      prove every lane in 0..lanes {
        has_bit(stands, lane) == meaning.is_there(@wished.subject, region, block.entry(lane).origin)
      }

      matching |= passing[region] & stands
    }
  }

  matching
}
