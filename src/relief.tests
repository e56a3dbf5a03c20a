import ./helpers { any_seed }

test "every row and column has the plain generator's terrain" (across: u8) {
  key = Key(any_seed())
  for along in 0..256 {
    for (x, y) in [(u8(along), across), (across, u8(along))] {
      index = choose(height_at(key, x, y), moisture_at(key, x, y), [0, 1, 2, 3, 4, 5])
      expect index == terrain.index_at(key, x, y)
    }
  }
}

test "a blend rounds down, whichever way it slopes" (from: u8, to: u8, part: u8) {
  expect blend(from, to, 128 * u16(part)) == (Int(from) * (256 - Int(part)) + Int(to) * part) / 256
}
