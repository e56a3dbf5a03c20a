// Writes seeds in decimal, one on each line.
import cpu/simd512
import ./terrain { Seed }

// A seed's tail is its last eight digits. Nearby seeds have the same head, which is the rest.
const tail_limit = 100_000_000
const longest_line = 16

pub simd fn lines(seeds: [Seed]) -> List<u8> {
  tested claim same as plain_lines

  simd512.enable()
  var text = List.filled(longest_line * (seeds.size + 1), u8(0)), size: Size = 0, next: Size = 0
  var tails = [u64(0); 256]
  while next < seeds.size {
    head = seeds[next] / tail_limit
    base = head * tail_limit
    part = seeds[next..].first_items(tails.size)
    count = part.find_where(seed => u64.wrap(seed - base) >= tail_limit) else part.size
    for i in 0..count { tails[i] = eight_digits(u32.wrap(part[i] - base)) }
    (head_digits, head_size) = without_zeros(eight_digits(u32(head)))
    if head == 0 {
      for tail in tails[..count] {
        (digits, digit_count) = without_zeros(tail)
        text.store_le64(size, digits)
        text[size + digit_count] = '\n'
        size += digit_count + 1
      }
    } else {
      for tail in tails[..count] {
        edit line = text[size..][..longest_line + 1]
        line.store_le64(0, head_digits)
        line.store_le64(head_size, tail)
        line[head_size + 8] = '\n'
        size += head_size + 9
      }
    }

    next += count
  }

  text.truncate(size)
  text
}

const zeros: u64 = 0x3030_3030_3030_3030

// Returns the characters of a number below 10^8, with the first in the lowest byte. It's cut in
// halves, quarters and then eighths, with all of the parts divided by one multiplication.
inline fn eight_digits(number: u32) -> u64 {
  top = (u64(number) * 3_518_437_209) >> 45
  fours = top | ((u64(number) -% top *% 10_000) <<% 32)
  hundreds = ((fours *% 10_486) >> 20) & 0x0000_007f_0000_007f
  twos = hundreds | ((fours -% hundreds *% 100) <<% 16)
  tens = ((twos *% 103) >> 10) & 0x000f_000f_000f_000f
  tens | ((twos -% tens *% 10) <<% 8) | zeros
}

// Drops leading zeros, but keeps at least one digit, and returns how many are left.
inline fn without_zeros(digits: u64) -> (u64, Int) {
  dropped = min((digits ^ zeros).trailing_zeros() / 8, 7)
  (digits >> (8 * dropped), 8 - dropped)
}

fn plain_lines(seeds: [Seed]) -> List<u8> { seeds.map(seed => "{seed}\n").join("").into_bytes() }
