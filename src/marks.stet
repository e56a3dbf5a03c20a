// A set of candidates' tags. Checks leave candidates in any order, and this gathers each family's
// again.
import cpu/simd512
import ./bit_sets { members }
import ./candidates { Candidates }
import ./filling { Laps, most_rows }
import ./fine { Families }
import ./rows { lanes, lanes_where }
import ./terrain { Seed }
import ./window { Hit, Window, lap_size }

const tag_count = 1 << 16
const word_size = 32
const word_count = tag_count / word_size

pub type Marks { words: [u32; word_count] = [0; word_count] }

pub spec fn Marks.has(self, tag: u16) -> Bool { has_bit(@words[tag / word_size], tag % word_size) }

pub inline fn Marks.new() -> Marks {
  claim every tag: u16 { not result.has(tag) }

  Marks {}
}

pub fn Marks.add(edit self, found: Candidates) {
  claim every tag: u16 {
    @has(tag) == ((old self).has(tag) or any i in 0..found.size { found.tags[i] == tag })
  }

  for tag in found.tags[..found.size] { @words[tag / word_size] |= u32(1) << (tag % word_size) }
}

// The seed has a tag that's marked.
pub spec fn Marks.has_seed(self, laps: Laps, seed: Seed) -> Bool {
  any tag: u16 { @has(tag) and laps.seed_of(tag) == seed }
}

// Adds a hit for each word that isn't 0.
pub simd fn Marks.add_hits(
  self,
  families: Families,
  searched: Window,
  first_lap: Size,
  edit hits: List<Hit>,
) {
  spec laps = Laps { families, searched, first_lap }
  claim every seed: Seed {
    searched.is_hit(hits, seed) == (searched.is_hit(old hits, seed) or @has_seed(laps, seed))
  }

  simd512.enable()
  for row in 0..word_count / lanes {
    invariant every seed: Seed {
      searched.is_hit(hits, seed)
        == (searched.is_hit(old hits, seed)
          or any word in 0..row * lanes { @word_has(laps, word, seed) })
    }

    first = row * lanes
    marked = lanes_where(lane => @words[first + lane] != 0)
    for lane in members(marked) {
      invariant every k in 0..64 {
        if has_bit(_rest.left, k) { k < lanes }
      }

      invariant every seed: Seed {
        searched.is_hit(hits, seed)
          == (searched.is_hit(old hits, seed) or any word in 0..first + lanes {
            not has_bit(_rest.left, word - first) and @word_has(laps, word, seed)
          })
      }

      hits.push(@hit(families, searched, first_lap, first + lane))
    }
  }

  proof words_have_the_tags(self, laps)
}

inline fn Marks.hit(self, families: Families, searched: Window, first_lap: Size, word: Int) -> Hit {
  require 0 <= word < word_count
  spec laps = Laps { families, searched, first_lap }
  claim every seed: Seed {
    result.has(seed - searched.from) == @word_has(laps, word, seed)
  }

  number = word * word_size / most_rows
  offset = window.offset_from(searched.from, families.lows[number], families.middles[number])
  Hit(first_lap + word * word_size % most_rows, offset, @words[word])
}

// A word's tags are of seeds that are a lap apart.
spec fn Marks.word_has(self, laps: Laps, word: Int, seed: Seed) -> Bool {
  opaque

  require 0 <= word < word_count
  claim @words[word] != 0 or not result

  further = seed - laps.seed_of(u16(word * word_size))
  further % lap_size == 0 and has_bit(@words[word], further / lap_size)
}

proof fn words_have_the_tags(marks: Marks, laps: Laps) {
  claim every seed: Seed {
    (any word in 0..word_count { marks.word_has(laps, word, seed) }) == marks.has_seed(laps, seed)
  }
}
