// A set of candidates' tags. Checks leave candidates in any order, and this sorts them again.
import cpu/simd512
import ./candidates { Candidates }
import ./rows { for_each_bit, lanes, lanes_where }

pub const tag_count = 1 << 16
pub const word_size = 32

pub type Marks { words: [u32; tag_count / word_size] = [0; tag_count / word_size] }

pub fn Marks.new() -> Marks { Marks {} }

pub fn Marks.add(edit self, found: Candidates) {
  for tag in found.tags[..found.size] { @words[tag / word_size] |= u32(1) << (tag % word_size) }
}

// Empties the set. Each word that isn't 0 is passed on in order, with the tag of its lowest bit.
pub simd fn Marks.take_words(edit self, visit: fn(Int, u32)) {
  simd512.enable()
  for first in 0..@words.size by lanes {
    for_each_bit(lanes_where(lane => @words[first + lane] != 0), lane => {
      visit((first + lane) * word_size, replace(edit @words[first + lane], 0))
    })
  }
}
