// Prints matches in order. Their text is made on all cores, while earlier text is being written.
import cores
import io
import ./report
import ./survey
import ./terrain { Seed }
import ./wish { Wish }

// Each of these is about 64 KB of text.
const seeds_in_piece = 5000
const maps_in_piece = 25
const usual_map_size = 2600

// A stop is only noticed between calls of `print`, so each should take about this long at most.
const longest_print = 20ms
const largest_appetite = 1 << 16

pub type Printer {
  is_brief: Bool,
  pub readonly appetite: Size = 4,  // How many matches to pass at once, going by the reader's pace.
}

pub fn Printer.new(is_brief: Bool) -> Printer { Printer { is_brief } }

pub fn Printer.print(edit self, seeds: [Seed], wishes: [Wish]) {
  began = Clock.monotonic()
  write(seeds, wishes, @is_brief)
  if Clock.monotonic() - began > longest_print {
    @appetite = max(seeds.size / 2, 1)
  } else {
    @appetite = min(max(@appetite, 2 * seeds.size), largest_appetite)
  }
}

fn write(seeds: [Seed], wishes: [Wish], is_brief: Bool) {
  pieces = seeds.chunks(if is_brief { seeds_in_piece } else { maps_in_piece }).list()

  // A little text isn't worth starting the cores for.
  if pieces.size <= 2 {
    for piece in pieces { io.write_stdout(text_of(piece, wishes, is_brief)) }
    return
  }

  cores.fold(
    pieces,
    :in_order,
    (),
    piece => text_of(piece, wishes, is_brief),
    (edit _, take text) => io.write_stdout(text),
  )
}

fn text_of(seeds: [Seed], wishes: [Wish], is_brief: Bool) -> List<u8> {
  if is_brief { return report.seed_lines(seeds) }

  var text = ""
  text.reserve(seeds.size * usual_map_size)
  for seed in seeds {
    is_match = report.add_wishes(edit text, survey.generate(seed), wishes)
    if not is_match { panic("the sifter passed a seed that doesn't match") }
  }

  text.into_bytes()
}
