// Searches a range by checking every seed in it.
import ./marks { Marks, tag_count }
import ./plan { Bench, Check }
import ./rows { for_each_bit }
import ./terrain { Position, Seed }

// Returns the matches in rising order.
pub fn matches(checks: [Check], from: Position, before: Position) -> List<Seed> {
  var bench = Bench {}, marks = Marks(), seeds = List<Seed>(), next = from
  while next < before {
    // The seeds of a stretch have the same high bits, and the rest are their tags.
    high_bits = next.round_down(tag_count)
    end = min(high_bits + tag_count, before)
    while next < end {
      bench.run(checks, (edit found, _, start) => { next = found.fill_with_run(next, end, start) })
      marks.add(bench.found.value)
    }

    marks.take_words((first_tag, bits) => {
      for_each_bit(bits, bit => seeds.push(high_bits + first_tag + bit))
    })
  }

  seeds
}

// Times the checks on the first seeds of a range, and puts them in the best order.
pub fn measure(edit checks: List<Check>, from: Seed, before: Position) {
  end = min(from.round_down(tag_count) + tag_count, before)
  var bench = Bench {}
  bench.measure(edit checks, (edit found, _) => { _ = found.fill_with_run(from, end, none) })
}
