// Searches a window family by family. Prefixes are extended depth first, and each family that
// survives is checked in all of the window's laps at once, so the survivors are never stored.
part proofs/sweep

import cpu/simd512
import ./answer { is_match }
import ./candidates { Candidates, Entry }
import ./coarse { Group, Survivors, Test, group_count, group_size }
import ./filling { Laps, most_rows }
import ./fine { Brood, Families, brood_size }
import ./marks { Marks }
import ./meaning { origin_of }
import ./plan { Bench, Plan }
import ./spacing { Spacing, all_allow }
import ./terrain { Seed }
import ./wheel { coarse_bit, fine_bit }
import ./window { Hit, Window, lap_size }
import ./wish { Wish }

// The tests on low bits, for the wishes that the plan trusts to them.
pub type Sieve { pub readonly plan: Plan, tests: List<Test> }
  claim coarse.are_for(@tests, @plan.sieved)

pub fn Sieve.new(take trusting: Plan) -> Sieve {
  tests = trusting.sieved.map(wished => Test(wished))
  Sieve { plan: trusting, tests }
}

// Times the checks on the sample that `fill` adds, and puts them in the best order.
pub fn Sieve.measure(edit self, edit bench: Bench, fill: fn(edit Candidates, Families)) {
  @plan.measure(edit bench, fill)
}

// The groups of 20-bit prefixes that are numbered first..end, counting from a window's start.
pub data Groups { first: Size, end: Size }

// The group of a seed that has these low bits.
pub spec fn group_of(searched: Window, bits: u32) -> Int {
  (bits -% u32.wrap(searched.from)) % (1 << coarse_bit) / group_size
}

// Returns how many 32-bit prefixes a sweep of the window looks at.
pub fn prefix_count(searched: Window) -> Int {
  children = wheel.children_below(searched.size(), coarse_bit).count_ones()
  (children * wheel.children_below(searched.size(), fine_bit).count_ones()) << coarse_bit
}

// What one core needs to sieve in.
pub type Scratch {
  group: Box<Group>,
  survivors: Box<Survivors>,
  brood: Box<Brood>,
  next_prefix: Size = 0,  // The first of the brood whose families haven't been passed on.
}

pub fn Scratch.new(sieve: Sieve) -> Scratch {
  Scratch {
    group: Box.of(Group()),
    survivors: Box.of(Survivors {}),
    brood: Box.of(Brood(sieve.plan.sieved)),
  }
}

// Starts `families` again with the next that survive in the groups that are left. Returns whether
// more are to come.
pub fn Sieve.fill(
  self,
  searched: Window,
  edit left: Groups,
  edit scratch: Scratch,
  edit families: Families,
) -> Bool {
  require left.end <= group_count

  // No prefix that the wishes allow is dropped.
  claim left.end == (old left).end and every bits: u32 {
    if @is_to_come(searched, old left, old scratch, bits) {
      families.has(@plan.sieved, bits) or result and @is_to_come(searched, left, scratch, bits)
    }
  }

  families.size = 0
  loop {
    // Each pass moves prefixes on: from a group to the survivors, to the brood, to the families.
    invariant left.end == (old left).end and every bits: u32 {
      if @is_to_come(searched, old left, old scratch, bits) {
        families.has(@plan.sieved, bits) or @is_to_come(searched, left, scratch, bits)
      }
    }

    scratch.next_prefix =
      scratch.brood.value.add_families(@plan.sieved, scratch.next_prefix, edit families)
    if scratch.next_prefix < scratch.brood.value.size { return true }

    // Full broods and benches are the cheapest, so what's left over waits for the next group.
    has_groups = left.first < left.end
    if has_groups and scratch.survivors.value.size < brood_size {
      @sift_group(searched, left.first, edit scratch.group.value, edit scratch.survivors.value)
      left.first += 1
    } else if scratch.survivors.value.size > 0 {
      @sift_brood(searched, edit scratch.survivors.value, edit scratch.brood.value)
      scratch.next_prefix = 0
    } else {
      return false
    }
  }
}

fn Sieve.sift_group(
  self,
  searched: Window,
  number: Size,
  edit group: Group,
  edit survivors: Survivors,
) {
  require number < group_count
  spec base = u32.wrap(searched.from)
  claim every bits: u32 {
    if (old survivors).has(@plan.sieved, base, bits)
        or group_of(searched, bits) == number and @has_to_keep(searched, bits) {
      survivors.has(@plan.sieved, base, bits)
    }
  }

  first = u32.wrap(searched.from + number * group_size)
  among = wheel.children_below(searched.size(), coarse_bit)
  group.sift(@tests, first, among, edit survivors)
}

fn Sieve.sift_brood(self, searched: Window, edit survivors: Survivors, edit brood: Brood) {
  spec base = u32.wrap(searched.from)
  claim every bits: u32 {
    if (old survivors).has(@plan.sieved, base, bits) and @has_to_keep(searched, bits) {
      survivors.has(@plan.sieved, base, bits) or brood.has(0, @plan.sieved, bits)
    }
  }

  among = wheel.children_below(searched.size(), fine_bit)
  brood.sift(@plan.sieved, edit survivors, among)
}

// What one core needs to sweep with.
pub data Tools { scratch: Scratch, bench: Bench }

pub fn Tools.new(sieve: Sieve) -> Tools { Tools { scratch: Scratch(sieve), bench: Bench {} } }

pub spec fn is_match_in(wishes: [Wish], searched: Window, seed: Seed) -> Bool {
  searched.from <= seed < searched.before and is_match(wishes, seed)
}

// What was found in some of a window's groups. A proof can't follow it back from the core that
// found it, so it says what it's for.
pub type Haul {
  pub readonly wishes: List<Wish>,
  pub readonly searched: Window,
  pub readonly groups: Groups,
  pub readonly hits: List<Hit>,
  pub readonly families: Int,
  pub readonly checked: Int,  // How many members they have in the window.
}
  claim every seed: Seed {
    if @searched.is_hit(@hits, seed) { is_match_in(@wishes, @searched, seed) }
  }
  claim every seed: Seed {
    if is_match_in(@wishes, @searched, seed)
        and @groups.first <= group_of(@searched, u32.wrap(seed)) < @groups.end {
      @searched.is_hit(@hits, seed)
    }
  }

pub fn Sieve.haul(self, searched: Window, groups: Groups, edit tools: Tools) -> Haul {
  var left = groups, hits = List<Hit>(), families = 0, checked = 0
  proof matches_have_to_be_kept(self, searched)
  loop {
    invariant every seed: Seed {
      if is_match_in(@plan.wishes, searched, seed)
          and groups.first <= group_of(searched, u32.wrap(seed)) < groups.end {
        searched.is_hit(hits, seed) or @is_to_come(searched, left, tools.scratch, u32.wrap(seed))
      }
    }

    has_more = @fill(searched, edit left, edit tools.scratch, edit tools.bench.families.value)
    families += tools.bench.families.value.size
    checked += member_count(tools.bench.families.value, searched)
    check_families(@plan, searched, edit tools.bench, edit hits)
    if not has_more { break }
  }

  hits.shrink_to_fit()
  Haul { wishes: @plan.wishes, searched, groups, hits, families, checked }
}

// Each family has a member in every whole lap, and some have one in the rest of the window.
simd fn member_count(families: Families, searched: Window) -> Int {
  simd512.enable()
  rest = u32.wrap(searched.size())
  var in_rest: u32 = 0
  for i in 0..families.size {
    in_rest += u32(window.offset_from(searched.from, families.lows[i], families.middles[i]) < rest)
  }

  families.size * (searched.size() / lap_size) + in_rest
}

// Adds hits for the matches in the bench's families.
pub fn check_families(checks: Plan, searched: Window, edit bench: Bench, edit hits: List<Hit>) {
  claim bench.families == (old bench).families
  claim have_hits(hits, old hits, checks, searched, bench.families.value, searched.lap_count())

  var first_lap: Size = 0
  while first_lap < searched.lap_count() and bench.families.value.size > 0 {
    var marks = Marks()
    mark_matches(checks, searched, first_lap, edit bench, edit marks)
    proof marks_are_matches(marks, checks, Laps {
      families: bench.families.value,
      searched,
      first_lap,
    })

    marks.add_hits(bench.families.value, searched, first_lap, edit hits)
    first_lap += most_rows
  }
}

// Marks the families' members that match, in up to 64 laps.
fn mark_matches(
  checks: Plan,
  searched: Window,
  first_lap: Size,
  edit bench: Bench,
  edit marks: Marks,
) {
  spec laps = Laps { families: (old bench).families.value, searched, first_lap }
  proved require every tag: u16 { not marks.has(tag) }
  claim bench.families == (old bench).families
    and are_marked(marks, checks, laps, laps.families.size)

  (start, done) = checks.footing()
  var next: Size = 0
  while next < bench.families.value.size {
    spec (first, had_marks) = (next, marks)
    next = filling.with_families(
      edit bench.found.value,
      bench.families.value,
      next,
      searched,
      first_lap,
      start,
    )
    bench.run(checks, done, checks.checks.size)
    marks.add(bench.found.value)
    proof found_are_marked(had_marks, marks, bench.found.value, checks, laps, first, next)
  }
}
