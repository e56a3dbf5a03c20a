// Searches a window family by family. Prefixes are extended depth first, and each family that
// survives is checked in all of the window's laps at once, so the survivors are never stored.
import ./filling { most_rows }
import ./coarse { Group, Survivors, Test, group_size }
import ./fine { Brood, brood_size }
import ./layout { Layout }
import ./marks { Marks }
import ./plan { Bench, Plan }
import ./wheel { coarse_bit, fine_bit }
import ./window { Hit, Window }

// The tests on low bits, for the wishes that the plan trusts to them.
pub type Sieve { layouts: List<Layout>, tests: List<Test> }

pub fn Sieve.new(plan: Plan) -> Sieve {
  Sieve { layouts: plan.sieved, tests: plan.sieved.map(wished => Test(wished)) }
}

// The groups of 20-bit prefixes that are numbered first..end, counting from a window's start.
pub data Groups { first: Int, end: Int }

// Returns how many 32-bit prefixes a sweep of the window looks at.
pub fn prefix_count(searched: Window) -> Int {
  children = wheel.children_below(searched.size(), coarse_bit).count_ones()
  (children * wheel.children_below(searched.size(), fine_bit).count_ones()) << coarse_bit
}

// What one core needs to sieve in.
pub type Scratch { group: Box<Group>, survivors: Box<Survivors>, brood: Box<Brood> }

pub fn Scratch.new(sieve: Sieve) -> Scratch {
  Scratch {
    group: Box.of(Group()),
    survivors: Box.of(Survivors {}),
    brood: Box.of(Brood(sieve.layouts)),
  }
}

// Passes on the groups' surviving families, as many at a time as the bench holds.
pub fn Sieve.each_benchful(
  self,
  searched: Window,
  groups: Groups,
  edit scratch: Scratch,
  edit bench: Bench,
  visit: fn(edit Bench),
) {
  edit survivors = scratch.survivors.value
  edit brood = scratch.brood.value
  coarse_children = wheel.children_below(searched.size(), coarse_bit)
  fine_children = wheel.children_below(searched.size(), fine_bit)
  bench.families.value.size = 0
  for number in groups.first..groups.end {
    first = u32.wrap(searched.from + number * group_size)
    scratch.group.value.sift(@tests, first, coarse_children, edit survivors)

    // Full broods and benches are the cheapest, so what's left over waits for the next group.
    while survivors.size >= if number + 1 == groups.end { 1 } else { brood_size } {
      brood.sift(@layouts, edit survivors, fine_children)
      var next = brood.add_families(@layouts, 0, edit bench.families.value)
      while next < brood.size {
        visit(edit bench)
        bench.families.value.size = 0
        next = brood.add_families(@layouts, next, edit bench.families.value)
      }
    }
  }

  if bench.families.value.size > 0 { visit(edit bench) }
}

// What one core needs to sweep with.
pub data Tools { scratch: Scratch, bench: Bench, marks: Box<Marks> }

pub fn Tools.new(sieve: Sieve) -> Tools {
  Tools { scratch: Scratch(sieve), bench: Bench {}, marks: Box.of(Marks()) }
}

// What was found in some of a window's groups.
pub data Haul { hits: List<Hit> = [], families: Int = 0, checked: Int = 0 }

pub fn Sieve.haul(self, plan: Plan, searched: Window, groups: Groups, edit tools: Tools) -> Haul {
  var haul = Haul {}
  @each_benchful(
    searched,
    groups,
    edit tools.scratch,
    edit tools.bench,
    (edit full) => check_families(plan, searched, edit full, edit tools.marks.value, edit haul),
  )
  haul.hits.shrink_to_fit()
  haul
}

pub fn check_families(
  plan: Plan,
  searched: Window,
  edit bench: Bench,
  edit marks: Marks,
  edit haul: Haul,
) {
  size = bench.families.value.size
  (start, done) = plan.footing()
  for first_lap in 0..searched.lap_count() by most_rows {
    var next: Size = 0
    while next < size {
      next = filling.with_families(
        edit bench.found.value,
        bench.families.value,
        next,
        searched,
        first_lap,
        start,
      )
      bench.run(plan, done, plan.checks.size)
      marks.add(bench.found.value)
    }

    marks.take_words((first_tag, laps) => {
      families = bench.families.value
      number = first_tag / most_rows
      offset = window.offset_from(searched.from, families.lows[number], families.middles[number])
      haul.hits.push(Hit(first_lap + first_tag % most_rows, offset, laps))
    })
  }

  haul.families += size
  haul.checked += size * searched.lap_count()
}
