// Writes seeds in decimal, one on each line.
part proofs/digits

import cpu/simd512
import ./terrain { Seed }

// A seed's tail is its last eight digits. Nearby seeds have the same head, which is the rest.
const tail_limit = 100_000_000
const longest_line = 16

pub simd fn lines(seeds: [Seed]) -> List<u8> {
  claim result == seeds.flat_map(seed => signed_decimal(seed) + ['\n'])

  simd512.enable()
  var text = List.filled(longest_line * (seeds.size + 1), u8(0)), size: Size = 0, next: Size = 0
  var tails = [u64(0); 256]
  while next < seeds.size {
    invariant next <= seeds.size and size <= longest_line * next

    // The text so far is the lines of the seeds so far.
    invariant text[..size] == written(seeds, next)

    head = seeds[next] / tail_limit
    base = head * tail_limit
    part = seeds[next..].first_items(tails.size)
    count = part.find_where(seed => u64.wrap(seed - base) >= tail_limit) else part.size
    for i in 0..count { tails[i] = eight_digits(u32.wrap(part[i] - base)) }
    (head_digits, head_size) = without_zeros(eight_digits(u32(head)))
    proof zeros_drop(eight_digits(u32(head)), head)
    if head == 0 {
      for i, tail in tails[..count] {
        invariant size <= longest_line * (next + i) and text.size == longest_line * (seeds.size + 1)
        invariant text[..size] == written(seeds, next + i)

        proof zeros_drop(tail, seeds[next + i])
        size = put_short(edit text, size, tail)
      }
    } else {
      for i, tail in tails[..count] {
        invariant text[..size] == written(seeds, next + i)

        proof head_and_tail(head, seeds[next + i] - base)
        size = put_long(edit text, size, head_digits, head_size, tail)
      }
    }

    next += count
  }

  proof written_is_lines(seeds, seeds.size)
  text.truncate(size)
  text
}

// Writes a line that has only a tail, and returns where it ends.
inline fn put_short(edit text: [u8], at: Size, tail: u64) -> Size {
  spec kept = without_zeros(tail).0
  spec kept_count = without_zeros(tail).1
  claim result == at + kept_count + 1 and result <= text.size
  claim text[..result] == (old text)[..at] + bytes_of(kept, kept_count) + ['\n']

  (digits, count) = without_zeros(tail)
  text.store_le64(at, digits)
  text[at + count] = '\n'
  at + count + 1
}

inline fn put_long(edit text: [u8], at: Size, head: u64, head_size: Int, tail: u64) -> Size {
  proved require 0 <= head_size <= 8
  claim result == at + head_size + 9 and result <= text.size
  claim text[..result] == (old text)[..at] + bytes_of(head, head_size) + bytes_of(tail, 8) + ['\n']

  edit line = text[at..][..longest_line + 1]
  line.store_le64(0, head)
  line.store_le64(head_size, tail)
  line[head_size + 8] = '\n'
  at + head_size + 9
}

const zeros: u64 = 0x3030_3030_3030_3030

// Returns the characters of a number below 10^8, with the first in the lowest byte. It's cut in
// halves, quarters and then eighths, with all of the parts divided by one multiplication.
inline fn eight_digits(number: u32) -> u64 {
  claim if number < tail_limit { bytes_of(result, 8) == padded(number, 8) }

  top = (u64(number) * 3_518_437_209) >> 45
  fours = top | ((u64(number) -% top *% 10_000) <<% 32)
  hundreds = ((fours *% 10_486) >> 20) & 0x0000_007f_0000_007f
  twos = hundreds | ((fours -% hundreds *% 100) <<% 16)
  tens = ((twos *% 103) >> 10) & 0x000f_000f_000f_000f
  proof if number < tail_limit {
    prove fours == number / 10_000 + (1 << 32) * (number % 10_000)
    fours_split(number / 10_000, number % 10_000)
    twos_split(
      number / 10_000 / 100,
      number / 10_000 % 100,
      number % 10_000 / 100,
      number % 10_000 % 100,
    )
    eight_places(number)
  }

  tens | ((twos -% tens *% 10) <<% 8) | zeros
}

// Drops leading zeros, but keeps at least one digit, and returns how many are left.
inline fn without_zeros(digits: u64) -> (u64, Int) {
  claim 1 <= result.1 <= 8

  dropped = min((digits ^ zeros).trailing_zeros() / 8, 7)
  (digits >> (8 * dropped), 8 - dropped)
}
