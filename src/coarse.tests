import sim
import ./helpers { any_seed, just_met_wish, plain_anchors }

// Returns each survivor's first seed, with its anchors.
fn sifted(wished: [Spacing], first: u32, among: Children) -> Map<u32, List<Regions>> {
  var group = Box.of(Group()), survivors = Box.of(Survivors {})
  group.value.sift(wished.map(each => Test(each)), first, among, edit survivors.value)
  Survivors { size, firsts, anchors } = survivors.value
  Map.of_pairs(
    List.filled_by(size, i => (firsts[i], List.filled_by(wished.size, k => anchors[k][i])))
  )
}

test "the children that survive are those whose boxes allow every wish" (_run: u64) {
  seed = any_seed()
  wished = List.filled_by(1 + Sim.below(2), _ => Spacing(just_met_wish(seed)))
  (its_lane, its_child) = (Sim.below(64), Sim.below(64))
  first = u32.wrap(seed - its_lane - (its_child << coarse_bit))
  survivors = sifted(wished, first, u64.max_value())
  expect survivors.has(u32.wrap(seed))
  for child in 0..64 {
    prefix = u32.wrap(Int(first) + sim.one_of([its_lane, Sim.below(64)]) + (child << coarse_bit))
    anchors = wished.map(each => plain_anchors(each, prefix, fine_bit))
    expect survivors.get(prefix) == if anchors.has(0) { none } else { some(anchors) }
  }
}

test "only the children that were asked about survive" {
  expect sifted([], 7, 0b100).keys()
    == List.filled_by(64, lane => u32(7 + lane + (2 << coarse_bit)))
}
