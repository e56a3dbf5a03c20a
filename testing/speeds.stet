// Compares the times of searches that should take about as long as each other. That needs a real
// clock and real cores, so test/speeds.sh builds this with optimization.
import error
import /src/digits
import /src/search { Search }
import /src/terrain { Position }
import /src/wording

// The promise is about twice. The rest is for a busy machine, and for a search to find its feet.
const most_times = 3
const slack = 500ms

type Runner { name: Text, search: Search, time: Duration = 0s }

fn Runner.new(texts: [Text], from: Position, before: Position, since: Position? = none) -> Runner {
  wishes = texts.map(text => wording.parse(text) catch _ { panic("it's a wish") })
  distinct = since.map(first => " --distinct --since {first}") else ""
  Runner {
    name: "--from {from} --before {before}{distinct} '{texts.join("' '")}'",
    search: Search(wishes, from, before, since: since),
  }
}

// Does what a step of `search --all --brief` does, short of writing the text.
fn Runner.step(edit self) {
  began = Clock.monotonic()
  _ = digits.lines(@search.step(1 << 13))
  @time += Clock.monotonic() - began
}

// Fails if a search takes far longer than the quickest. They take turns, so that the machine's load
// slows them all alike.
fn race(take runners: List<Runner>) {
  var quickest: Duration? = none
  while runners.find_min_by(runner => runner.time) is some(next) {
    edit runner = runners[next]
    if quickest is some(best) and runner.time > best * most_times + slack {
      fail error.other("{runner.name} isn't finished after {runner.time}, and another took {best}")
    }

    runner.step()
    if runner.search.is_finished() {
      Console.print("{runner.time} {runner.name}")
      quickest = quickest else runner.time
      _ = runners.remove(next)
    }
  }
}

// A slow walk that few seeds need to get to costs little, even if it's written first.
fn race_slow_walks_first() {
  village = "a lair within 8 and no lair within 16 on foot"
  race([
    Runner(["a village with 10 ruins within 200 on foot and {village}"], 0, 12_000_000),
    Runner(["a village with {village}"], 0, 12_000_000),
  ])

  shore = "a spring within 6 and no spring within 12 on foot"
  race([
    Runner(["the start on shore with 8 villages within 200 on foot and {shore}"], 0, 1 << 32),
    Runner(["the start on shore with {shore}"], 0, 1 << 32),
  ])

  slow = "a ruin with 10 other ruins within 200 on foot and a lair within 30 and no lair within 200 on foot"
  quick = "a village with a tower within 40 and no tower within 60 on foot"
  race([Runner([slow, quick], 0, 100_000), Runner([quick], 0, 100_000)])
}

fn main() { race_slow_walks_first() }
