// The test of one wish that has a clause on foot. It generates each seed's world, and tries the
// walks from every anchor that the rest of the wish allows.
import ./audition { Audition, try_for }
import ./clause_order
import ./crew { Crew }
import ./pieces { Filter, Piece, keep_on_all_cores }
import ./plan { Trial }
import ./survey
import ./terrain { Seed }
import ./wish { Clause, Wish, is_met }
import ./world { Landmark, World }

// The time that a core spends on one piece of a batch, in seconds.
const piece_time = 0.0005

pub spec fn meets(wished: Wish, seed: Seed) -> Bool {
  opaque

  is_met(wished, world.generate(seed))
}

// Its trial is of every seed that has got to it.
pub type WalkCheck {
  pub readonly wished: Wish,
  pub readonly wish_number: Int,
  pub readonly trial: Trial = Trial {},
  pub readonly walks: List<Clause>,  // Its clauses on foot, in the order that they're tried.
}
  claim every clause: Clause {
    @walks.has(clause) == (@wished.clauses.has(clause) and clause.on_foot is not none)
  }

pub fn WalkCheck.new(wished: Wish, wish_number: Int) -> WalkCheck {
  claim result.wished == wished

  walks = wished.clauses.filter(clause => clause.on_foot is not none)
  WalkCheck { wished, wish_number, walks: walks.sorted_by(clause_order.walk_cost) }
}

pub fn WalkCheck.passes(self, seed: Seed) -> Bool {
  claim result == meets(@wished, seed)

  @has_anchor(
    seed,
    (generated, anchor) => @walks.all(clause => clause.walks_hold(generated, anchor)),
  )
}

// Goes through the anchors that only walks could rule out, until `walks_hold` accepts one.
inline fn WalkCheck.has_anchor(self, seed: Seed, walks_hold: fn(World, Landmark) -> Bool) -> Bool {
  generated = survey.generate(seed)
  generated.landmarks.any(
    anchor => @wished.is_hopeful(generated, anchor) and walks_hold(generated, anchor)
  )
}

// Keeps the seeds whose worlds meet the wish.
data Meeting { wished: Wish }

Meeting is Filter {
  spec fn keeps(self, seed: Seed) -> Bool { meets(@wished, seed) }
}

// Returns the seeds that pass, and adds them all to the trial.
pub fn WalkCheck.apply(edit self, seeds: [Seed], edit crew: Crew<()>) -> List<Seed> {
  claim @wished == old @wished
  claim every seed: Seed {
    result.has(seed) == (seeds.has(seed) and meets(@wished, seed))
  }

  // One wish's walks may take a thousand times as long as another's, so pieces are sized by time.
  seconds = (@trial.time + 1us).float_seconds()  // The clock may not have ticked.
  piece_size = (piece_time * F64(@trial.tried) / seconds).to_int_clamped(1, seeds.size)
  busy_cores = min(seeds.size.ceil_div(piece_size), crew.size)

  (filter, began) = (Meeting { wished: @wished }, Clock.monotonic())
  kept = keep_on_all_cores(
    edit crew,
    filter,
    seeds,
    piece_size,
    () => (),
    (edit _, tried) => Piece(filter, tried, tried.filter(seed => @passes(seed))),
  )

  @trial.time += (Clock.monotonic() - began) * busy_cores
  @trial.tried += seeds.size
  @trial.rejected += seeds.size - kept.size
  kept
}

// Times its walks on the first of the sample's seeds. The cases are the anchors that they're tried
// from, which are the same in any order.
pub fn WalkCheck.with_best_order(self, sample: [Seed], time: Duration) -> WalkCheck {
  claim result.wished == @wished

  if @walks.size == 1 { return self }

  var audition = Audition(@walks.size)
  try_for(time, sample, seed => {
    _ = @has_anchor(seed, (generated, anchor) => {
      audition.add_case(@walks, clause => clause.walks_hold(generated, anchor))
    })
  })

  WalkCheck { ..self, walks: audition.best_order(@walks) }
}
