part of digits

// The lines of the first seeds.
spec fn written(seeds: [Seed], count: Int) -> List<u8> {
  require count <= seeds.size

  if count <= 0 {
    []
  } else {
    written(seeds, count - 1) + signed_decimal(seeds[count - 1]) + ['\n']
  }
}

proof fn written_is_lines(seeds: [Seed], count: Size) {
  require count <= seeds.size
  claim written(seeds, count) == seeds[..count].flat_map(seed => signed_decimal(seed) + ['\n'])
}

// A word's lowest bytes, in the order that they're stored.
spec fn bytes_of(word: u64, count: Int) -> List<u8> {
  require 0 <= count <= 8
  claim result.size == count
  claim every i in 0..count { result[i] == u8.wrap(word >> (8 * i)) }

  range_list(0, count).map(i => u8.wrap(word >> (8 * i)))
}

// A number's last digits, with any leading zeros.
spec fn padded(number: Int, width: Int) -> List<u8> {
  require number >= 0
  decreases width
  claim result.size == max(width, 0)

  if width <= 0 { [] } else { padded(number / 10, width - 1) + [u8(48 + number % 10)] }
}

proof fn head_and_tail(head: Int, tail: Int) {
  require head > 0, 0 <= tail < tail_limit
  claim decimal(head * tail_limit + tail) == decimal(head) + padded(tail, 8)

  digits_join(head, tail, 8)
}

proof fn digits_join(head: Int, tail: Int, width: Int) {
  require head > 0, 0 <= width <= 8, 0 <= tail < Int(10).power(width)
  decreases width
  claim decimal(head * Int(10).power(width) + tail) == decimal(head) + padded(tail, width)

  if width > 0 { digits_join(head, tail / 10, width - 1) }
}

proof fn zeros_drop(digits: u64, number: Int) {
  require 0 <= number < tail_limit, bytes_of(digits, 8) == padded(number, 8)

  spec (kept, count) = (without_zeros(digits).0, without_zeros(digits).1)
  claim bytes_of(kept, count) == decimal(number)
  claim number >= 10_000_000 or count < 8

  eight_places(number)
  dropped_are_zeros(digits)
  prove count == decimal(number).size by { unfold decimal(number) 8 }
  last_digits(number, 8)
}

proof fn last_digits(number: Int, width: Int) {
  require number >= 0, decimal(number).size <= width
  claim padded(number, width)[width - decimal(number).size..] == decimal(number)
}

proof fn dropped_are_zeros(digits: u64) {
  spec (kept, count) = (without_zeros(digits).0, without_zeros(digits).1)
  claim every i in 0..8 - count { u8.wrap(digits >> (8 * i)) == '0' }
  claim count == 1 or u8.wrap(digits >> (8 * (8 - count))) != '0'
  claim bytes_of(kept, count) == bytes_of(digits, 8)[8 - count..]
}

proof fn eight_places(number: Int) {
  require 0 <= number < tail_limit

  spec (a, b, c, d) =
    (number / 10_000 / 100, number / 10_000 % 100, number % 10_000 / 100, number % 10_000 % 100)
  claim padded(number, 8) == [
    u8(48 + a / 10),
    u8(48 + a % 10),
    u8(48 + b / 10),
    u8(48 + b % 10),
    u8(48 + c / 10),
    u8(48 + c % 10),
    u8(48 + d / 10),
    u8(48 + d % 10),
  ]
}

// Each half of a word is divided by 100 at once.
proof fn fours_split(first: Int, second: Int) {
  require 0 <= first < 10_000, 0 <= second < 10_000

  spec fours = u64(first + (1 << 32) * second)
  spec hundreds = ((fours *% 10_486) >> 20) & 0x0000_007f_0000_007f
  claim hundreds | ((fours -% hundreds *% 100) <<% 16)
    == first / 100
      + (1 << 16) * (first % 100)
      + (1 << 32) * (second / 100)
      + (1 << 48) * (second % 100)

  prove hundreds == first / 100 + (1 << 32) * (second / 100)
  halves_interleave(u16(first / 100), u16(first % 100), u16(second / 100), u16(second % 100))
}

proof fn halves_interleave(a: u16, b: u16, c: u16, d: u16) {
  claim u64(a + (1 << 32) * c) | (u64(b + (1 << 32) * d) <<% 16)
    == a + (1 << 16) * b + (1 << 32) * c + (1 << 48) * d by bits
}

// Each quarter of a word is divided by 10 at once.
proof fn twos_split(a: Int, b: Int, c: Int, d: Int) {
  require 0 <= a < 100, 0 <= b < 100, 0 <= c < 100, 0 <= d < 100

  spec twos = u64(a + (1 << 16) * b + (1 << 32) * c + (1 << 48) * d)
  spec tens = ((twos *% 103) >> 10) & 0x000f_000f_000f_000f
  claim bytes_of(tens | ((twos -% tens *% 10) <<% 8) | zeros, 8) == [
    u8(48 + a / 10),
    u8(48 + a % 10),
    u8(48 + b / 10),
    u8(48 + b % 10),
    u8(48 + c / 10),
    u8(48 + c % 10),
    u8(48 + d / 10),
    u8(48 + d % 10),
  ]

  digits_interleave(
    u8(a / 10),
    u8(a % 10),
    u8(b / 10),
    u8(b % 10),
    u8(c / 10),
    u8(c % 10),
    u8(d / 10),
    u8(d % 10),
  )
}

proof fn digits_interleave(a: u8, b: u8, c: u8, d: u8, e: u8, f: u8, g: u8, h: u8) {
  require a < 10, b < 10, c < 10, d < 10, e < 10, f < 10, g < 10, h < 10

  spec tens = u64(a + (1 << 16) * c + (1 << 32) * e + (1 << 48) * g)
  spec ones = u64(b + (1 << 16) * d + (1 << 32) * f + (1 << 48) * h)
  spec word = tens | (ones <<% 8) | zeros
  claim bytes_of(word, 8) == [
    u8(48 + a),
    u8(48 + b),
    u8(48 + c),
    u8(48 + d),
    u8(48 + e),
    u8(48 + f),
    u8(48 + g),
    u8(48 + h),
  ]

  prove u8.wrap(word) == 48 + a and u8.wrap(word >> 8) == 48 + b by bits
  prove u8.wrap(word >> 16) == 48 + c and u8.wrap(word >> 24) == 48 + d by bits
  prove u8.wrap(word >> 32) == 48 + e and u8.wrap(word >> 40) == 48 + f by bits
  prove u8.wrap(word >> 48) == 48 + g and u8.wrap(word >> 56) == 48 + h by bits
}
