import sim
import ./helpers { any_seed, just_met_wish, plain_anchors }
import ./wording

fn close_spacing(seed: Int) -> Spacing {
  var wished = just_met_wish(seed)
  wished.clauses.retain(clause => clause.within <= furthest)
  Spacing(wished)
}

// Returns each family's bits, with its anchors.
fn families_of(wished: [Spacing], firsts: [u32]) -> List<(u32, List<Regions>)> {
  var survivors = Box.of(Survivors { size: firsts.size })
  for i, first in firsts {
    survivors.value.firsts[i] = first
    for number, each in wished {
      survivors.value.anchors[number][i] = plain_anchors(each, first, fine_bit)
    }
  }

  var brood = Box.of(Brood(wished)), found = List<(u32, List<Regions>)>(), next: Size = 0
  brood.value.sift(wished, edit survivors.value, u64.max_value())
  while next < firsts.size {
    var families = Families {}
    next = brood.value.add_families(wished, next, edit families)
    for i in 0..families.size {
      bits = (u32(families.middles[i]) << 16) | u32(families.lows[i])
      found.push((bits, List.filled_by(wished.size, number => families.anchors[number][i])))
    }
  }

  found
}

fn plain_families(wished: [Spacing], firsts: [u32]) -> List<(u32, List<Regions>)> {
  firsts
    .flat_map(first => List.filled_by(notches, child => first +% (u32(child) << fine_bit)))
    .map(bits => (bits, wished.map(each => plain_anchors(each, bits, 32))))
    .filter(((_, anchors)) => not anchors.has(0))
}

test "the families are the children whose sites allow every wish" (_run: u64) {
  seed = any_seed()
  wished = List.filled_by(1 + Sim.below(2), _ => close_spacing(seed))
  firsts = [u32.wrap(any_seed()), u32.wrap(seed - (Sim.below(64) << fine_bit))]
  found = families_of(wished, firsts)
  expect found == plain_families(wished, firsts)
  expect found.any(((bits, _)) => bits == u32.wrap(seed))
}

test "the furthest distance fits in a byte, for more families than there's room for" {
  wished = [Spacing(wording.parse("the start with {each(1, 11)} springs within {furthest}"))]
  firsts = List.filled_by(40, i => u32(i * 1_234_567))
  expect families_of(wished, firsts) == plain_families(wished, firsts)
}
