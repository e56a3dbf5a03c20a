// The checks of all of a search's walks, and the order to run them in. Now and then they're timed
// on a few seeds, and put in the quickest order. That can change the speed but never the seeds.
import cores
import ./audition { Audition, try_for }
import ./batch { longest_batch }
import ./clause_order
import ./crew { Crew }
import ./terrain { Seed }
import ./walk_check { WalkCheck, meets }
import ./wish { Wish }

// The walks are put in order each time that the time spent on them has doubled, and that's given
// this part of it, up to the time of a batch.
const order_part = 32

// But it takes at least one seed through every walk. So it first waits this long for each of them.
const first_wait = 1ms

pub type WalkPlan {
  pub readonly wishes: ProofOnly<List<Wish>>,
  pub readonly checks: List<WalkCheck>,
  crew: Crew<()>,
  time: Duration = 0s,  // What its walks have taken in all.
  order_at: Duration,
}
  claim every seed: Seed { all_pass(@checks, seed) == meets_on_foot(@wishes, seed) }

// The seed's world meets each wish that has a clause on foot.
pub spec fn meets_on_foot(wishes: [Wish], seed: Seed) -> Bool {
  every wished in wishes { wished.is_straight() or meets(wished, seed) }
}

spec fn all_pass(checks: [WalkCheck], seed: Seed) -> Bool {
  every check in checks { meets(check.wished, seed) }
}

pub fn WalkPlan.new(wishes: [Wish]) -> WalkPlan {
  claim result.wishes == wishes

  var checks = List<WalkCheck>()
  for index, wished in wishes {
    invariant every done in wishes[..index] {
      done.is_straight() or any check in checks { check.wished == done }
    }

    if not wished.is_straight() { checks.push(WalkCheck(wished, index + 1)) }
  }

  checks.sort_by(check => check.walks.sum(clause_order.walk_cost))
  WalkPlan {
    wishes: proof_only(wishes),
    order_at: first_wait * checks.sum(check => check.walks.size),
    checks,
    crew: Crew(cores.count()),
  }
}

// Checks one seed, on this core.
pub fn WalkPlan.passes(self, seed: Seed) -> Bool {
  claim result == meets_on_foot(@wishes, seed)

  @checks.all(check => check.passes(seed))
}

// Returns the seeds that pass every check. It uses all of the cores.
pub fn WalkPlan.apply(edit self, take seeds: List<Seed>) -> List<Seed> {
  claim @wishes == old @wishes
  claim every seed: Seed {
    result.has(seed) == ((old seeds).has(seed) and meets_on_foot(@wishes, seed))
  }

  for i in 0..@checks.size {
    invariant every seed: Seed {
      seeds.has(seed)
        == ((old seeds).has(seed) and every k in 0..i { meets((old @checks)[k].wished, seed) })
    }

    if not seeds.is_empty() { seeds = @checks[i].apply(seeds, edit @crew) }
  }

  seeds
}

// Counts the time of a batch that used the checks.
pub fn WalkPlan.add_time(edit self, time: Duration) { @time += time }

pub fn WalkPlan.is_due_for_ordering(self) -> Bool {
  @time >= @order_at and (@checks.size > 1 or @checks.any(check => check.walks.size > 1))
}

// Orders each wish's walks and then the wishes, by timing them on the first of the sample's seeds.
pub fn WalkPlan.order(edit self, sample: [Seed]) {
  claim @wishes == old @wishes

  time_each = min(@time / order_part, longest_batch) / 2
  var checks = @checks.map(check => check.with_best_order(sample, time_each / @checks.size))
  var audition = Audition(checks.size)
  if checks.size > 1 {
    try_for(time_each, sample, seed => audition.add_case(checks, check => check.passes(seed)))
  }

  best = audition.best_order(checks)
  prove every seed: Seed { all_pass(best, seed) == all_pass(checks, seed) }
  (@checks, @order_at) = (best, 2 * @time)
}
