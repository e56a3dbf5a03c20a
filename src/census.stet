// Another exact test of a wish, which looks at the terrain of every site that the wish names.
//
// A probe looks only at what's near each anchor, but does so again for the next one. So this is the
// quicker if there are many anchors to try, and the clauses reach far.
import cpu/simd512
import ./candidates { Block, Candidates, Count }
import ./grounds { Grounds }
import ./layout { Layout, Need, Places }
import ./rows { Lanes, first_lanes, lanes, lanes_where }
import ./sites { Regions, for_each_region }
import ./wish { Wish }
import ./world { Kind, region_count }

pub type Census { kind: Kind, grounds: Grounds, anchors: Regions, questions: List<Question> }

// A clause. One that wants none is failed where its need, for one landmark, is met.
type Question { need: Need, grounds: Grounds, wants_none: Bool }

// Returns none if the wish's subject can't stand anywhere.
pub fn Census.of(wished: Wish) -> Census? {
  kind = wished.subject.kind
  questions = wished.clauses.filter_map(clause => Question {
    need: Need(kind, clause),
    grounds: try Grounds.of(clause.thing),
    wants_none: clause.amount is :no,
  })

  Census {
    kind,
    grounds: try Grounds.of(wished.subject),
    anchors: Layout(wished).anchors,
    questions,
  }
}

// Keeps the candidates that meet the wish.
pub simd fn Census.keep_matching(self, edit found: Candidates) {
  simd512.enable()
  var ours = Places(), theirs = Places(), kept: Count = 0
  size = found.size
  for at in 0..size by lanes {
    block = found.block_at(at)
    kept =
      found.put(kept, block, @lanes_matching(block, first_lanes(size - at), edit ours, edit theirs))
  }

  found.size = kept
}

inline fn Census.lanes_matching(
  self,
  block: Block,
  among: Lanes,
  edit ours: Places,
  edit theirs: Places,
) -> Lanes {
  var passing: [Lanes; region_count] = [among; region_count], anchors = @anchors
  ours.find(@kind, block.seed_lows, block.seed_middles)
  for Question { need, grounds, wants_none } in @questions {
    if anchors == 0 { return 0 }

    theirs.find(need.kind, block.seed_lows, block.seed_middles)
    for_each_region(sites.regions_with(need.kind), region => {
      theirs.keep(region, grounds.lanes_on(block.key_lows, block.key_highs, theirs.tiles(region)))
    })

    for_each_region(anchors, region => {
      counts = need.count_near(ours, region, theirs)
      has_enough = lanes_where(lane => counts[lane] >= u16(need.wanted))
      passing[region] &= if wants_none { ~has_enough } else { has_enough }
      if passing[region] == 0 { anchors &= ~(u16(1) << region) }
    })
  }

  var matching: Lanes = 0
  for_each_region(anchors, region => {
    if passing[region] & ~matching != 0 {
      matching |= passing[region]
        & @grounds.lanes_on(block.key_lows, block.key_highs, ours.tiles(region))
    }
  })

  matching
}
