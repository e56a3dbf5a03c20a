import ./helpers { any_seed }

test "it makes the plain generator's world" (_run: u64) {
  seed = any_seed()
  expect generate(seed) == world.generate(seed)
}
