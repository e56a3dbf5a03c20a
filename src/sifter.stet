// Finds the matching seeds in a range, a batch at a time. It begins by checking every seed, and
// turns to a sieve when that will pay. Which it uses changes only the speed, and never the seeds.
import cores
import ./answer { are_the_matches, are_verdicts }
import ./batch { Batch, BatchSize }
import ./candidates
import ./choices { Choices, Method }
import ./crew { Crew }
import ./forecast { Demand, Forecast, smallest_window }
import ./meaning { Origin }
import ./plan { Bench, Check, Plan }
import ./scan { Scanner }
import ./sweeper { Sweep, Sweeper, Tally }
import ./terrain { Position, Seed }
import ./window { Harvest, Window }
import ./wish { Wish }

// A seed takes nanoseconds to scan, so a batch of fewer would stop a search no sooner.
const first_batch = 256

// A window's matches are already found, so they're handed on in batches that stay in the cache.
const reaped_matches = 1 << 13

// The checks are timed again each time that the seeds searched have grown by this factor.
const measure_growth = 32

type Stage = scanning | sweeping(Sweep) | harvesting(Harvest)

pub type Sifter {
  pub readonly wishes: List<Wish>,
  scan_plan: Plan?,  // This is none if the ground or the regions rule a wish out.
  scanners: Crew<Scanner>,
  method: Method,
  stage: Stage = :scanning,
  scan_size: BatchSize = BatchSize(first_batch),
  measure_at: Int = 0,
  has_tried_sieve: Bool = false,
  sweeper: Sweeper? = none,
  searched: Int = 0,
  matches: Int = 0,
  pub readonly tally: Tally? = none,  // This is for the last window, if there was one.
  pub readonly checked: Int = 0,      // How many seeds have gone to the checks.
}
  claim if @scan_plan is some(scanning) {
    scanning.wishes == @wishes
  } else {
    every origin: Origin { not meaning.meets_all(@wishes, origin) }
  }
  claim @stage.is_for(@wishes)
  claim every wished in @wishes { wished.is_straight() }

spec fn Stage.is_for(self, wishes: [Wish]) -> Bool {
  match self {
    :scanning => true
    :sweeping(current) => current.wishes == wishes and current.first_group == 0
    :harvesting(harvest) => sweeper.has_the_matches(harvest, wishes)
  }
}

// Whether the next batch may begin at `from`, in a range that ends at `before`.
fn Stage.is_at(self, from: Position, before: Position) -> Bool {
  match self {
    :scanning => true
    :sweeping(current) =>
      current.found.window.from == from and current.found.window.before <= before
    :harvesting(harvest) => harvest.position() == from and harvest.window.before <= before
  }
}

pub fn Sifter.new(wishes: [Wish], chosen: Choices = Choices {}) -> Sifter {
  require every wished in wishes { wished.is_straight() }
  claim result.wishes == wishes

  Sifter {
    wishes,
    scan_plan: Plan.of(wishes, chosen.exact_test),
    scanners: Crew(cores.count()),
    method: chosen.method,
  }
}

pub fn Sifter.is_possible(self) -> Bool { @scan_plan is not none }

// Returns the checks that are run, in order.
pub fn Sifter.checks(self) -> [Check] {
  if @tally is not none and @sweeper is some(sweeping) { return sweeping.sieve.plan.checks }
  if @scan_plan is some(scanning) { scanning.checks } else { [] }
}

// Says whether each of a few seeds matches, wherever they are. Only this core is used.
pub fn Sifter.verdicts(self, seeds: [Seed], edit bench: Bench) -> List<Bool> {
  require @is_possible()
  claim are_verdicts(result, @wishes, seeds)

  scanning = @scan_plan else panic("possible wishes have a plan")
  scan.verdicts(scanning, seeds, edit bench)
}

// Searches the first part of from..before, where `from` is the end of the last batch. That part is
// empty if the time went on a window that isn't finished.
pub fn Sifter.sift(
  edit self,
  from: Position,
  before: Position,
  demand: Demand = Demand {},
) -> Batch {
  require from < before, @stage.is_at(from, before)
  claim @wishes == old @wishes and from <= result.end <= before
  claim are_the_matches(result.seeds, @wishes, from, result.end)

  if not @is_possible() {
    prove every seed: Seed { not answer.is_match(@wishes, seed) } by {
      meaning.matches_by_sites(@wishes, seed)
    }

    return Batch { seeds: [], end: before }
  }

  if @should_give_up(demand) { @stage = :scanning }
  if @stage is :scanning and @window_size(before - from, demand) is some(size) {
    @stage = :sweeping(Sweep(@wishes, Window { from, before: from + size }))
    @scanners = Crew(@scanners.size)  // This frees their memory.
  }

  batch = match take replace(edit @stage, :scanning) {
    :scanning => @scan(from, min(from + @scan_size.next, before))
    :sweeping(current) => @sweep(current, from)
    :harvesting(harvest) => @reap(harvest, demand)
  }

  @searched += batch.end - from
  @matches += batch.seeds.size
  batch
}

fn Sifter.scan(edit self, from: Position, end: Position) -> Batch {
  claim @wishes == old @wishes
    and result.end == end
    and are_the_matches(result.seeds, @wishes, from, end)

  edit scanning = @scan_plan else panic("only possible wishes are scanned for")
  if @searched >= @measure_at {
    scan.measure(edit scanning, from, min(end - from, candidates.capacity))
    @measure_at = measure_growth * max(@searched, first_batch)
  }

  began = Clock.monotonic()
  seeds = scan.matches_on_all_cores(edit @scanners, scanning, from, end)
  @scan_size.adjust(end - from, Clock.monotonic() - began, seeds.size)
  @checked += end - from
  Batch { seeds, end }
}

fn Sifter.sweep(edit self, take current: Sweep, from: Position) -> Batch {
  proved require current.wishes == @wishes, current.first_group == 0
  claim @wishes == old @wishes and result.end == from and result.seeds.is_empty()

  edit sweeping = @sweeper else panic("a window is only begun if there's a sieve")
  @checked += sweeping.step(edit current)
  @tally = current.tally()
  @stage = if current.is_finished() { :harvesting(current.harvest()) } else { :sweeping(current) }
  Batch { seeds: [], end: from }
}

fn Sifter.reap(edit self, take harvest: Harvest, demand: Demand) -> Batch {
  proved require sweeper.has_the_matches(harvest, @wishes)
  claim @wishes == old @wishes
    and (old harvest).position() <= result.end <= (old harvest).window.before
  claim are_the_matches(result.seeds, @wishes, (old harvest).position(), result.end)

  // One more than is wanted lets a stopped search resume right at its next match.
  seeds = harvest.next_matches(min(demand.matches, reaped_matches - 1) + 1)
  end = harvest.position()
  if not harvest.is_finished() { @stage = :harvesting(harvest) }
  Batch { seeds, end }
}

// Returns how many seeds to sweep next, or none to scan on.
fn Sifter.window_size(edit self, left: Int, demand: Demand) -> Int? {
  proved require left > 0
  claim @wishes == old @wishes and @stage == old @stage
  claim if result is some(size) { 0 < size <= left }

  // Until then, the checks' times are rough, and building a sieve would be a large part of the
  // work.
  is_early = @searched < 2 * candidates.capacity - first_batch
  if @method is :scan or @method is :timed and (is_early or left < smallest_window) { return none }

  scanning = try @scan_plan
  if not @has_tried_sieve {
    @sweeper = Sweeper.of(scanning, @scanners.size)
    @has_tried_sieve = true
  }

  sweeping = try @sweeper
  if @method is :sweep(size) { return min(size, left) }
  @forecast(scanning, sweeping).window_size(@searched, left, demand)
}

// Whether the window that's being swept has turned out so slow that it's best to choose again.
fn Sifter.should_give_up(self, demand: Demand) -> Bool {
  :sweeping(current) = @stage else return false
  (some(scanning), some(sweeping)) = (@scan_plan, @sweeper) else panic("a window has a sieve")
  @method is :timed
    and @forecast(scanning, sweeping).is_too_long(sweeping.time_after_step(current), demand)
}

fn Sifter.forecast(self, scanning: Plan, sweeping: Sweeper) -> Forecast {
  core_count = F64(@scanners.size)
  Forecast {
    scan_time: plan.seconds_each(scanning.checks) / core_count,
    sieve_time: sweeping.sieve_time / core_count,
    sweep_time: sweeping.sweep_time() / core_count,
    match_rate: F64(@matches + sweeping.sample_matches + 1)
      / (F64(@searched) + sweeping.sample_seeds),
    slowness: sweeping.pace.slowness(),
  }
}
