// Builds a sieve for the wishes that low bits help with, measures it, and sweeps windows with it on
// all cores, a step at a time.
import ./coarse { group_count, most_wishes }
import ./crew { Crew }
import ./filling
import ./fine { Families }
import ./forecast { Pace }
import ./grounds { any_footing }
import ./plan { Bench, Plan }
import ./scan
import ./spacing { Spacing }
import ./sweep { Groups, Haul, Sieve, Tools, group_of, is_match_in }
import ./terrain { Seed }
import ./window { Harvest, Hit, Window, lap_size }
import ./wish { Wish }

// A wish is left out of the sieve if its spacing lets more than this share of the seeds through.
const loosest_spacing = 0.85

// The sample has up to this many groups, or stops growing at this many families.
const sample_groups = 64
const sample_families = 128
const sample_window = Window { from: 0, before: 64 * lap_size }

// The time that a core spends on one piece of a step, and how many pieces each core gets.
const piece_time = 0.0007
const pieces_each = 64

// The times are in seconds, on one core.
pub type Sweeper {
  pub readonly sieve: Sieve,
  crew: Crew<Tools>,
  pub readonly sieve_time: F64,      // To sieve a window.
  candidate_time: F64,               // To check one member of a family.
  survival: F64,                     // The share of the prefixes that survive.
  pub readonly sample_seeds: F64,    // How many seeds the sample stands for,
  pub readonly sample_matches: Int,  // and how many of them matched.
  pub readonly pace: Pace = Pace(),
}

// Returns none if low bits don't help with any wish.
pub fn Sweeper.of(scan_plan: Plan, core_count: Int) -> Sweeper? {
  chosen = tightest_wishes(scan_plan.wishes)
  if chosen.is_empty() { return none }

  Sweeper(Sieve(scan_plan.trust_sieve(chosen)), core_count)
}

pub fn Sweeper.new(take sieve: Sieve, core_count: Int) -> Sweeper {
  var tools = Tools(sieve), hits = List<Hit>()
  sample = take_sample(sieve, edit tools)
  if sample.families > 0 {
    sieve.measure(edit tools.bench, (edit found, families) => {
      _ = filling.with_families(edit found, families, 0, sample_window, 0, any_footing)
    })

    sweep.check_families(sieve.plan, sample_window, edit tools.bench, edit hits)
  }

  checked = tools.bench.families.value.size * sample_window.lap_count()
  survival = F64(sample.families + 1) / F64(sample.groups * (lap_size / group_count))
  Sweeper {
    candidate_time: plan.seconds_each(sieve.plan.checks),
    sieve,
    crew: Crew(core_count, [tools]),
    sieve_time: sample.group_time * F64(group_count),
    survival,
    sample_seeds: F64(checked + 1) / survival,
    sample_matches: hits.sum(found => found.match_count()),
  }
}

data Choice { wish_number: Int, share: F64 }

// Returns the numbers of the wishes that low bits help with most.
fn tightest_wishes(wishes: [Wish]) -> List<Int> {
  var choices = List<Choice>(), bench = Bench {}
  for index, wished in wishes {
    spacing = fine.testable_part(Spacing(wished))
    if spacing.needs.is_empty() { continue }
    share = scan.share_allowed(spacing, edit bench)
    if share <= loosest_spacing { choices.push(Choice { wish_number: index + 1, share }) }
  }

  choices.sort_by(choice => choice.share)
  choices.first_items(most_wishes).map(choice => choice.wish_number)
}

data Sample { groups: Int, families: Int, group_time: F64 }

// Times the sieve on more and more groups, and leaves some of their families on the bench.
fn take_sample(sieve: Sieve, edit tools: Tools) -> Sample {
  var groups = 2, group_time = F64.infinity()
  loop {
    var families = 0, kept = Families {}
    began = Clock.monotonic()
    var left = Groups { first: 0, end: groups }, has_more = true
    while has_more {
      edit next = tools.bench.families.value
      has_more = sieve.fill(sample_window, edit left, edit tools.scratch, edit next)
      if families == 0 { kept = next }
      families += next.size
    }

    // The first try warms the caches, and any may be interrupted, so the quickest one counts.
    time = Clock.monotonic() - began + 1us  // The clock may not have ticked.
    group_time = min(group_time, time.float_seconds() / F64(groups))
    if groups > 2 and (families >= sample_families or groups == sample_groups) {
      tools.bench.families.value = Families { ..kept, size: min(kept.size, 2 * sample_families) }
      return Sample { groups, families, group_time }
    }

    groups *= 2
  }
}

// Returns the time to check what the sieve leaves of one seed.
pub fn Sweeper.sweep_time(self) -> F64 { @survival * @candidate_time }

// A window that's being swept.
pub type Sweep {
  pub readonly wishes: List<Wish>,
  pub readonly found: Harvest,
  pub readonly first_group: Size,  // Only tests leave any groups out.
  next_group: Size,
  survivors: Int = 0,
}
  claim @found.position() == @found.window.from
  claim every seed: Seed {
    if @found.has(seed) { is_match_in(@wishes, @found.window, seed) }
  }
  claim every seed: Seed {
    if is_match_in(@wishes, @found.window, seed)
        and @first_group <= group_of(@found.window, u32.wrap(seed)) < @next_group {
      @found.has(seed)
    }
  }

pub fn Sweep.new(wishes: [Wish], searched: Window, first_group: Size = 0) -> Sweep {
  claim result.wishes == wishes
    and result.found.window == searched
    and result.first_group == first_group

  Sweep { wishes, found: Harvest(searched), first_group, next_group: first_group }
}

pub fn Sweep.is_finished(self) -> Bool { @next_group == group_count }

pub fn Sweep.harvest(take self) -> Harvest {
  require @is_finished()
  claim result.window == (old self).found.window and result.position() == result.window.from
  claim if (old self).first_group == 0 { has_the_matches(result, (old self).wishes) }

  take @found
}

// The harvest has just the matches in its window.
pub spec fn has_the_matches(harvest: Harvest, wishes: [Wish]) -> Bool {
  every seed: Seed {
    harvest.has(seed) == is_match_in(wishes, harvest.window, seed)
  }
}

pub spec fn Sweep.is_same_as(self, other: Sweep) -> Bool {
  @wishes == other.wishes
    and @found.window == other.found.window
    and @first_group == other.first_group
}

// Adds what was found in the next groups.
fn Sweep.add(edit self, haul: Haul) {
  require haul.wishes == @wishes, haul.searched == @found.window, haul.groups.first == @next_group
  claim @is_same_as(old self)

  @found.add(haul.hits)
  @survivors += haul.families
  @next_group = haul.groups.end
}

// How many 32-bit prefixes the sieve has looked at, and how many of them survived.
pub data Tally { prefixes: Int, survivors: Int }

pub fn Sweep.tally(self) -> Tally {
  Tally {
    prefixes: @next_group * (sweep.prefix_count(@found.window) / group_count),
    survivors: @survivors,
  }
}

fn Sweeper.group_time(self, searched: Window) -> F64 {
  (@sieve_time + F64(searched.size()) * @sweep_time()) / F64(group_count)
}

// Returns the group that the next step ends at, and how many groups go in each of its pieces.
fn Sweeper.next_step(self, current: Sweep) -> (Int, Int) {
  group_time = @group_time(current.found.window) * @pace.slowness()
  piece_size = (piece_time / group_time).to_int_clamped(1, group_count / 64)
  (min(current.next_group + piece_size * pieces_each * @crew.size, group_count), piece_size)
}

// Returns the forecast for what the next step would leave of the window, on all cores.
pub fn Sweeper.time_after_step(self, current: Sweep) -> F64 {
  (end, _) = @next_step(current)
  F64(group_count - end) * @group_time(current.found.window) / F64(@crew.size)
}

// Sweeps the window's next groups, and returns how many seeds that checked.
pub fn Sweeper.step(edit self, edit current: Sweep) -> Int {
  claim current.is_same_as(old current)

  (searched, first) = (current.found.window, current.next_group)
  (end, piece_size) = @next_step(current)
  began = Clock.monotonic()
  hauls = @crew.map(
    (end - first).ceil_div(piece_size),
    () => Tools(@sieve),
    (edit tools, piece) => {
      from = first + piece * piece_size
      @sieve.haul(searched, Groups { first: from, end: min(from + piece_size, end) }, edit tools)
    },
  )

  @pace.add_step(
    forecast: F64(end - first) * @group_time(searched) / F64(@crew.size),
    taken: (Clock.monotonic() - began).float_seconds(),
  )
  checked = hauls.sum(haul => haul.checked)
  for haul in take hauls { current.add(haul) }

  if current.is_finished() {
    Tally { prefixes, survivors } = current.tally()
    @survival = F64(survivors + 1) / F64(prefixes)
    @crew = Crew(@crew.size)  // This frees their memory, for printing the matches.
  }

  checked
}
