// Forces each path that timings would choose among, and compares what it finds with a plain search.
// These windows are swept whole, on real cores, which is too slow for a unit test, so
// test/paths.sh builds this with optimization.
import error
import parallel
import /src/choices { Choices, ExactTest, Method }
import /src/search { Search }
import /src/terrain { Position, Seed, seed_count }
import /src/window { lap_size }
import /src/wish { Wish }
import /src/wording
import /src/world

const searches: List<List<Text>> = [
  ["a ruin with 2 other ruins within 8 and a spring within 12"],
  ["the start on meadow with 2 villages within 20 and no lair within 50"],
  ["a tower on peaks with the start within 10 and 3 lairs on forest within 60"],

  // Walks are checked after either path, so a search may stop with seeds waiting for them.
  [
    "a ruin with 2 other ruins within 12 on foot avoiding forest and a spring within 12",
    "the start with a village within 40 on foot and no lair within 20 on foot avoiding hills",
  ],

  // The sieve takes only four clauses of a wish, and none that reaches further than 113.
  [
    "a lair with 2 lairs within 24 and a ruin within 16 and a spring within 30 and a tower within 40 and a village within 113 and 9 ruins within 114 and no tower within 5",
  ],

  // It holds only four of these seven wishes, and not in this order. One of them repeats.
  [
    "a ruin with no lair within 40",
    "a village with a spring within 9",
    "a tower with a lair within 5",
    "the start with a ruin within 20",
    "a spring with 2 springs within 24",
    "a tower with a lair within 5",
    "a lair on hills with a ruin within 7",
  ],
]

// A window of this size has seeds in every group, and in two children of some prefixes.
const plain_size = (1 << 20) + 70_001
const deep_size = (2 << 26) + 12_345
const far_seed = 123_456_789_012_345

fn check(is_right: Bool, problem: Str) {
  if not is_right { fail error.other("{problem}") }
}

// Returns each search's matches, by generating every world normally.
fn plain_searches(all_wishes: [List<Wish>], from: Int, before: Int) -> List<List<Seed>> {
  verdicts = parallel.filled_by(before - from, i => {
    generated = world.generate(from + i)
    var met = 0
    for number, wishes in all_wishes { met |= Int(wish.meets_all(generated, wishes)) << number }
    met
  })

  List.filled_by(all_wishes.size, number => {
    var seeds = List<Seed>()
    for i, met in verdicts {
      if (met >> number) & 1 == 1 { seeds.push(from + i) }
    }

    seeds
  })
}

// Searches the range. It stops after every `most` matches, and resumes with a new search.
fn found(
  wishes: [Wish],
  from: Int,
  before: Int,
  chosen: Choices,
  most: Int,
  since: Position? = none,
) -> List<Seed> {
  var seeds = List<Seed>(), position = from
  while position < before {
    var search = Search(wishes, position, before, chosen, since)
    goal = seeds.size + most
    while not search.is_finished() and seeds.size < goal {
      seeds.append(search.step(goal - seeds.size))
    }

    has_swept = search.walker.sifter.tally is not none
    check(has_swept == (chosen.method is :sweep(_)), "{chosen} wasn't the path taken")
    position = search.position()
  }

  seeds
}

fn compare(
  wishes: [Wish],
  from: Int,
  before: Int,
  methods: [Method],
  expected: [Seed],
  since: Position? = none,
) {
  name = "{wording.write(wishes[0])}, from {from}"
  check(expected.size >= 3, "{name}: there are too few matches to compare")
  for method in methods {
    for exact_test in [ExactTest.probe, :census] {
      chosen = Choices { method, exact_test }
      most = if exact_test is :probe { expected.size / 2 } else { seed_count }
      check(
        found(wishes, from, before, chosen, most, since) == expected,
        "{name}: {chosen} differs",
      )
    }
  }
}

fn compare_with_plain_search(all_wishes: [List<Wish>], from: Int, methods: [Method]) {
  expected = plain_searches(all_wishes, from, from + plain_size)
  for number, wishes in all_wishes {
    compare(wishes, from, from + plain_size, methods, expected[number])
  }
}

// A window of over 2^26 seeds has children in both stages. That's too many for a plain search, so a
// scan stands in for it.
fn compare_with_scan(wishes: [Wish], window_size: Int) {
  before = far_seed + deep_size
  expected = found(wishes, far_seed, before, Choices { method: :scan }, seed_count)
  compare(wishes, far_seed, before, [:sweep(window_size)], expected)
}

// A window of over 64 laps is checked in two goes, and its matches are kept in three runs. Windows
// of under one lap stand in for the plain search here.
fn compare_many_laps() {
  rare = [wording.parse("a ruin with 2 other ruins within 4 and a spring on forest within 4")]
  before = far_seed + 65 * lap_size + 12_345
  expected = found(rare, far_seed, before, Choices { method: :sweep(lap_size - 1) }, seed_count)
  check(expected.all(seed => wish.meets_all(world.generate(seed), rare)), "a rare wish isn't met")
  compare(rare, far_seed, before, [:sweep(before - far_seed)], expected)
}

// Looks for new layouts in a third lap. Half of its seeds have two twins in the range, and half
// one.
fn compare_distinct(all_wishes: [List<Wish>]) {
  (from, before) = (far_seed, far_seed + plain_size)
  since = from - 2 * lap_size + plain_size / 2
  matches = plain_searches(all_wishes, from, before)
  for number, wishes in all_wishes {
    expected = matches[number].filter(seed => {
      twins = [seed - lap_size, seed - 2 * lap_size]
      not twins.any(twin => twin >= since and wish.meets_all(world.generate(twin), wishes))
    })

    compare(wishes, from, before, [:scan, :sweep(plain_size)], expected, since)
  }
}

// With the argument `short`, it takes each path with fewer ranges and sizes of window.
fn main() {
  all_wishes = searches.map(texts => texts.map(text => wording.parse(text)))

  // This range crosses a multiple of 2^32.
  compare_with_plain_search(all_wishes, 77 * lap_size - 500_003, [:scan, :sweep(plain_size)])
  for wishes in all_wishes { compare_with_scan(wishes, deep_size) }
  compare_distinct(all_wishes)
  if Env.args().any(argument => argument == "short") { return }

  compare_with_plain_search(all_wishes, seed_count - plain_size, [
    :scan,
    :sweep(plain_size),
    :sweep(700_001),
  ])
  for wishes in all_wishes { compare_with_scan(wishes, (1 << 26) + 1) }
  compare_many_laps()
}
