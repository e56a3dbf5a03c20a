// Prints matches in order. Maps are drawn on all cores, while earlier ones are being written.
import cores
import io
import ./digits
import ./report
import ./survey
import ./terrain { Seed }
import ./wish { Wish }

// That's about 64 KB of text.
const maps_in_piece = 25
const usual_map_size = 2600

// A stop is only noticed between calls of `print`, so each should take about this long at most.
const longest_print = 20ms
const largest_appetite = 1 << 13

pub type Printer {
  is_brief: Bool,
  pub readonly appetite: Size = 4,  // How many matches to pass at once, going by the reader's pace.
}

pub fn Printer.new(is_brief: Bool) -> Printer { Printer { is_brief } }

pub fn Printer.print(edit self, seeds: [Seed], wishes: [Wish]) {
  claim write_bare.calls.size <= 1
  claim before write_bare(written) { written == seeds }
  claim if succeeds and old @is_brief and not seeds.is_empty() { write_bare returned _ }

  if seeds.is_empty() { return }

  began = Clock.monotonic()
  if @is_brief { write_bare(seeds) } else { write_maps(seeds, wishes) }
  if Clock.monotonic() - began > longest_print {
    @appetite = max(seeds.size / 2, 1)
  } else {
    @appetite = min(max(@appetite, 2 * seeds.size), largest_appetite)
  }
}

fn write_bare(seeds: [Seed]) {
  claim before io.write_stdout(bytes) {
    bytes == seeds.flat_map(seed => signed_decimal(seed) + ['\n'])
  }

  claim io.write_stdout.calls.size <= 1 and if succeeds { io.write_stdout returned _ }

  io.write_stdout(digits.lines(seeds))
}

fn write_maps(seeds: [Seed], wishes: [Wish]) {
  // A few aren't worth starting the cores for.
  if seeds.size <= 2 * maps_in_piece { return io.write_stdout(maps_of(seeds, wishes)) }

  cores.fold(
    seeds.chunks(maps_in_piece).list(),
    :in_order,
    (),
    piece => maps_of(piece, wishes),
    (edit _, take text) => io.write_stdout(text),
  )
}

fn maps_of(seeds: [Seed], wishes: [Wish]) -> Text {
  var text = ""
  text.reserve(seeds.size * usual_map_size)
  for seed in seeds {
    is_match = report.add_wishes(edit text, survey.generate(seed), wishes)
    if not is_match { panic("the sifter passed a seed that doesn't match") }
  }

  text
}
