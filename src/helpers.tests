// The slow and obvious search that the real one is compared with.
import ./terrain { Seed }
import ./wish { Wish }
import ./world

pub fn plain_search(wishes: [Wish], from: Int, before: Int) -> List<Seed> {
  var seeds = List<Seed>()
  for seed in from..before {
    generated = world.generate(seed)
    if wishes.all(wished => wished.sighting(generated) is not none) { seeds.push(seed) }
  }

  seeds
}
