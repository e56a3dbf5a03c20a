import sim
import ./helpers { any_seed, just_met_wish, plain_search, plan_for }
import ./scan
import ./terrain { seed_count }
import ./window { Harvest, lap_size }
import ./wish { Wish }
import ./wording

fn first_haul(checks: Plan, searched: Window) -> Haul {
  sieve = Sieve(checks)
  var tools = Tools(sieve)
  sieve.haul(searched, Groups { first: 0, end: 1 }, edit tools)
}

// Returns the matches whose prefixes are in the window's first group.
fn swept(wishes: [Wish], searched: Window) -> List<Seed> {
  checks = plan_for(wishes).trust_sieve(List.filled_by(wishes.size, i => i + 1))
  var harvest = Harvest(searched)
  harvest.add(first_haul(checks, searched).hits)
  harvest.next_matches(1 << 20)
}

// A plain search of a whole window would be too slow, so these compare single prefixes.
fn plain_matches(wishes: [Wish], first: Int, before: Int, step: Int) -> List<Seed> {
  var seeds = List<Seed>()
  for seed in first..before by step { seeds.append(plain_search(wishes, seed, seed + 1)) }
  seeds
}

test "a 20-bit prefix has the plain search's matches, up to the window's last seed" (_run: u64) {
  seed = any_seed().clamp(1 << 28, seed_count - (1 << 28))
  wishes = List.filled_by(1 + Sim.below(2), _ => just_met_wish(seed))
  first = seed - (Sim.below(70) << coarse_bit)
  searched = Window { from: first - 1 - Sim.below(63), before: seed + Sim.below(2) }
  found = swept(wishes, searched)
  expect found.filter(each => (each - first) % (1 << coarse_bit) == 0)
    == plain_matches(wishes, first, searched.before, 1 << coarse_bit)
  expect found.all(
    each => each < searched.before and plain_search(wishes, each, each + 1) == [each]
  )
}

test "a family has the plain search's matches in every lap" {
  wishes = [
    wording.parse("a ruin with 2 other ruins within 8 and a spring within 12"),
    wording.parse("the start on {each("meadow", "hills")}"),
  ]
  var scanner = scan.Scanner {}
  family = scanner.matches(plan_for(wishes[..1]), 0, 100_000)[0]
  (first, before) =
    each((family, family + 150 * lap_size), (family + (65_536 - 70) * lap_size, seed_count))
  found = swept(wishes, Window { from: first - 9, before })
  expect found.filter(each => (each - family) % lap_size == 0)
    == plain_matches(wishes, first, before, lap_size)
  expect found.size > 3
}

test "the more bits are known, the fewer prefixes survive" {
  checks = plan_for([wording.parse("a ruin with 2 other ruins within 16 and a spring within 12")])
    .trust_sieve([1])
  var group = Box.of(Group()), survivors = Box.of(Survivors {})
  group.value.sift([Test(checks.sieved[0])], 0, u64.max_value(), edit survivors.value)
  families = first_haul(checks, Window { from: 0, before: lap_size }).families
  expect 0 < survivors.value.size < 4096 / 4 and 0 < families < 64 * survivors.value.size / 2
}
