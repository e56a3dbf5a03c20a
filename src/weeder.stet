// Drops each of a walker's matches that repeats the layout of an earlier one in this run, by
// remembering them all. That's all that an unbroken `--distinct` search needs. A resumed one also
// has to allow for its earlier runs (src/twins.stet).
import cpu/simd512
import ./answer { are_the_wanted, is_match, share_layout }
import ./batch { Batch }
import ./forecast { Demand }
import ./layout_set { LayoutSet }
import ./terrain { Position, Seed }
import ./walker { Walker }
import ./wish { Wish }

pub type Weeder {
  pub readonly wishes: ProofOnly<List<Wish>>,
  pub readonly from: Position,       // This run began here,
  pub readonly sifted_to: Position,  // and its last batch ended here.
  matches: Size = 0,                 // How many the walker has found in all.
  known: LayoutSet = LayoutSet(),
}
  claim @from <= @sifted_to and are_the_layouts(@known, @wishes, @from, @sifted_to)

// They're just those of the matches from `from` up to `before`.
spec fn are_the_layouts(known: LayoutSet, wishes: [Wish], from: Int, before: Int) -> Bool {
  every layout: u32 {
    known.has(layout) == any seed: Seed {
      from <= seed < before and u32.wrap(seed) == layout and is_match(wishes, seed)
    }
  }
}

pub fn Weeder.new(wishes: [Wish], from: Position) -> Weeder {
  claim result.wishes == wishes and result.from == from and result.sifted_to == from

  Weeder { wishes: proof_only(wishes), from, sifted_to: from }
}

// Searches on, as `Walker.sift` does, for this run's first match of each layout.
pub fn Weeder.sift(edit self, edit walker: Walker, before: Position, demand: Demand) -> Batch {
  require @sifted_to < before
  proved require walker.wishes == @wishes
  claim @wishes == old @wishes and @from == old @from and walker.wishes == @wishes
  claim old @sifted_to <= result.end <= before and @sifted_to == result.end
  claim are_the_wanted(result.seeds, @wishes, @from, old @sifted_to, result.end)

  // Nearly all may be dropped, so a search that's one short of its count needs large batches too.
  wanted = Demand { ..demand, matches: max(demand.matches, @matches) }
  Batch { seeds, end } = walker.sift(@sifted_to, before, wanted)
  @matches += seeds.size
  @sifted_to = end

  // allow(slow-guard): checking a batch's order costs far less than remembering it.
  Batch { seeds: remember(edit @known, seeds), end }
}

// Adds the matches' layouts, and returns the first match for each that's new.
simd fn remember(edit known: LayoutSet, matches: [Seed]) -> List<Seed> {
  require every i in 1..matches.size { matches[i - 1] < matches[i] }
  claim every layout: u32 {
    known.has(layout)
      == ((old known).has(layout) or any seed in matches { u32.wrap(seed) == layout })
  }

  claim every seed: Seed {
    result.has(seed)
      == (matches.has(seed)
        and not (old known).has(u32.wrap(seed))
        and every other in matches { other >= seed or not share_layout(other, seed) })
  }

  simd512.enable()
  var firsts = List<Seed>()
  firsts.reserve(matches.size)
  for seed in matches {
    if known.add(u32.wrap(seed)) { firsts.push(seed) }
  }

  firsts
}
