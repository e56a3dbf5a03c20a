// Compares the times of searches that should take about as long as each other. That needs a real
// clock and real cores, so test/speeds.sh builds this with optimization.
import error
import random { Rng }
import /src/digits
import /src/search { Search }
import /src/terrain { Position, seed_count }
import /src/wording
import /src/world { drawn_kinds }

// The promise is about twice. The rest is for a busy machine, and for a search to find its feet.
const most_times = 3
const slack = 500ms

type Runner { name: Text, search: Search, checksum: u64 = 0, time: Duration = 0s }

fn Runner.new(texts: [Text], from: Position, before: Position, since: Position? = none) -> Runner {
  wishes = texts.map(text => wording.parse(text) catch _ { panic("it's a wish") })
  distinct = since.map(first => " --distinct --since {first}") else ""
  Runner {
    name: "--from {from} --before {before}{distinct} '{texts.join("' '")}'",
    search: Search(wishes, from, before, since: since),
  }
}

// Does what a step of `search --all --brief` does, short of writing the text.
fn Runner.step(edit self) {
  began = Clock.monotonic()
  seeds = @search.step(1 << 13)
  _ = digits.lines(seeds)
  @time += Clock.monotonic() - began
  for seed in seeds { @checksum = @checksum *% 1_000_003 +% u64(seed + 1) }
}

// Returns where a search from the first seed gets to in about this long.
fn reach(texts: [Text], time: Duration) -> Position {
  var runner = Runner(texts, 0, seed_count)
  while not runner.search.is_finished() and (runner.time < time or runner.search.position() == 0) {
    runner.step()
  }

  runner.search.position()
}

// Fails if a search takes far longer than the quickest. They take turns, so that the machine's load
// slows them all alike. Returns a checksum of each one's seeds.
fn race(take runners: List<Runner>) -> ignorable List<u64> {
  var quickest: Duration? = none, found = List<u64>()
  while runners.find_min_by(runner => runner.time) is some(next) {
    edit runner = runners[next]
    if quickest is some(best) and runner.time > best * most_times + slack {
      fail error.other("{runner.name} isn't finished after {runner.time}, and another took {best}")
    }

    runner.step()
    if runner.search.is_finished() {
      Console.print("{runner.time} {runner.name}")
      quickest = quickest else runner.time
      found.push(runners.remove(next).checksum)
    }
  }

  found
}

// A slow walk that few seeds need to get to costs little, even if it's written first.
fn race_slow_walks_first() {
  village = "a lair within 8 and no lair within 16 on foot"
  race([
    Runner(["a village with 10 ruins within 200 on foot and {village}"], 0, 12_000_000),
    Runner(["a village with {village}"], 0, 12_000_000),
  ])

  shore = "a spring within 6 and no spring within 12 on foot"
  race([
    Runner(["the start on shore with 8 villages within 200 on foot and {shore}"], 0, 1 << 32),
    Runner(["the start on shore with 8 villages within 200 and {shore}"], 0, 1 << 32),
  ])

  slow = "a ruin with 10 other ruins within 200 on foot and a lair within 30 and no lair within 200 on foot"
  quick = "a village with a tower within 40 and no tower within 60 on foot"
  race([Runner([slow, quick], 0, 100_000), Runner([quick], 0, 100_000)])
}

fn race_distinct(texts: [Text], from: Position, before: Position) {
  race([Runner(texts, from, before), Runner(texts, from, before, since: from)])
}

// These have over half a million layouts, and few of a layout's seeds match.
fn race_distinct_on_long_ranges() {
  race_distinct(
    ["the start on peaks with a ruin within 3 and a tower within 3 and no lair within 70"],
    0,
    10_000_000_000_000,
  )
  race_distinct(
    [
      "a ruin with 2 other ruins within 12 and a spring within 12",
      "the start on shore with no lair within 40 and no tower within 40 and no village within 40",
    ],
    0,
    10_000_000_000_000,
  )
}

data Draft { subject: Text, clauses: List<Text> }

fn words_of(drafts: [Draft]) -> List<Text> {
  drafts.map(draft => "a {draft.subject} with {draft.clauses.join(" and ")}")
}

fn any_kind(edit rng: Rng) -> Text { drawn_kinds[rng.below(drawn_kinds.size)].name }

// Makes up a wish with a few long walks. It may have a landmark just across the water too, which is
// quick to check and rare, so that few seeds need the long walks.
fn wish_on_foot(edit rng: Rng, is_rare: Bool) -> Draft {
  var clauses = List.filled_by(rng.between(1, 3), _ => {
    way = if rng.chance(0.3) { "on foot avoiding peaks" } else { "on foot" }
    "{rng.between(2, 6)} {any_kind(edit rng)}s within {rng.between(150, 255)} {way}"
  })

  if is_rare {
    (kind, steps) = (any_kind(edit rng), rng.between(8, 20))
    clauses.push("a {kind} within {steps}")
    clauses.push("no {kind} within {2 * steps} on foot")
  }

  Draft { subject: if rng.chance(0.25) { "start" } else { any_kind(edit rng) }, clauses }
}

// Makes up a wish with many straight clauses that most landmarks meet, and then one that few do.
fn wordy_wish(edit rng: Rng) -> Draft {
  var clauses = List.filled_by(rng.between(30, 60), _ => {
    "{rng.between(1, 2)} {any_kind(edit rng)}s within {rng.between(210, 255)}"
  })

  (kind, steps) = (any_kind(edit rng), rng.between(4, 8))
  clauses.append(match rng.below(3) {
    0 => ["no {kind} within {steps + 200}"]
    1 => ["15 {kind}s within {steps + 150}"]
    else => ["a {kind} within {steps} on foot", "no {kind} on hills within {2 * steps} on foot"]
  })

  Draft { subject: any_kind(edit rng), clauses }
}

// Returns the wishes as they are, backwards, and shuffled, each with its clauses likewise.
fn orders_of(drafts: [Draft], edit rng: Rng) -> List<List<Text>> {
  backwards = drafts.reversed().map(draft => Draft { ..draft, clauses: draft.clauses.reversed() })
  var shuffled = copy drafts
  rng.shuffle(edit shuffled)
  for edit draft in shuffled { rng.shuffle(edit draft.clauses) }
  [words_of(drafts), words_of(backwards), words_of(shuffled)]
}

fn race_to_same_seeds(take runners: List<Runner>) {
  name = copy runners[0].name
  found = race(runners)
  if found.any(checksum => checksum != found[0]) { fail error.other("{name} depends on its order") }
}

// However wishes and their clauses are ordered, they give the same seeds in about the same time.
fn race_orders(drafts: [Draft], edit rng: Rng) {
  orders = orders_of(drafts, edit rng)
  before = orders.map(texts => reach(texts, 150ms)).max() else panic("there are three")
  race_to_same_seeds(orders.map(texts => Runner(texts, 0, before)))
}

// A search that's resumed right at a match spends its time on that one's twins.
fn race_orders_of_twins() {
  slow = "a ruin with 7 ruins within 255 on foot and 4 towers within 255 on foot"
    + " and 4 lairs within 255 on foot"
  quick = "a village with a lair within 12 and no lair within 24 on foot"
  seed = 281_470_000_095_553
  race_to_same_seeds([
    Runner([slow, quick], seed, seed + 1, since: 0),
    Runner([quick, slow], seed, seed + 1, since: 0),
  ])
}

// Loose straight clauses cost little, even if they're written before a strict one. That goes for a
// census, and for finding the anchors to walk from.
fn race_loose_clauses_first() {
  loose = drawn_kinds
    .flat_map(kind => [190, 200, 210].map(steps => "a {kind.name} within {steps}"))
    .join(" and ")
  for (strict, before) in [
    ("no lair on hills within 255 and no lair on forest within 255", 30_000_000),
    ("a lair within 4 and no lair within 8 on foot", 5_000_000),
  ] {
    race_to_same_seeds([
      Runner(["a ruin with {loose} and {strict}"], 0, before),
      Runner(["a ruin with {strict} and {loose}"], 0, before),
    ])
  }
}

// Makes up a wish about the start that has thousands of layouts or billions, by its wanted clauses.
// The rest decide whether most of a layout's seeds match, or few.
fn wish_with_layouts(edit rng: Rng) -> Text {
  [first, second, third] = rng.sample(drawn_kinds, 3) else panic("there are five")
  steps = rng.between(2, 4) * if rng.chance(0.3) { 8 } else { 1 }
  wanted = "a {first.name} within {steps} and a {second.name} within {steps}"
  if rng.chance(0.3) { return "the start with {wanted}" }
  "the start with {wanted} and no {third.name} within {rng.between(60, 100)}"
}

// An argument seeds the wishes that are made up, for trying others by hand.
fn main() {
  var rng = random.new(Env.args().first()?.to_u64() else 1)
  race_slow_walks_first()
  race_orders_of_twins()
  race_loose_clauses_first()
  race_distinct_on_long_ranges()

  for _ in 0..8 {
    count = rng.between(1, 3)
    race_orders(List.filled_by(count, i => wish_on_foot(edit rng, i == count - 1)), edit rng)
  }

  for _ in 0..6 { race_orders([wordy_wish(edit rng)], edit rng) }

  // An unbroken search takes about as long with --distinct, wherever it begins.
  for _ in 0..8 {
    texts = [wish_with_layouts(edit rng)]
    size = reach(texts, 1s)
    from = rng.below(seed_count - size + 1)
    race_distinct(texts, from, from + size)
  }
}
