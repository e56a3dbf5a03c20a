import sim
import ./filling
import ./grounds { any_footing }
import ./helpers { any_seed }
import ./terrain { Seed, Terrain }
import ./wish { Thing, steps_between }

// Fills with at most 100 seeds, and returns them too.
fn some_run(start: Footing) -> (Box<Candidates>, List<Seed>) {
  from = any_seed()
  before = min(from + 1 + Sim.below(100), (from | 0xffff) + 1)
  var filled = Box.of(Candidates {})
  expect filling.with_run(edit filled.value, from, before, start) == before
  (filled, List.filled_by(before - from, i => Seed(from + i)))
}

fn Candidates.holds(self, seeds: [Seed]) -> Bool {
  @size == seeds.size and List.filled_by(@size, i => i).all(i => {
    Key { low: @key_lows[i], high: @key_highs[i] } == Key(seeds[i])
      and (@seed_lows[i], @seed_middles[i]) == (u16.wrap(seeds[i]), u16.wrap(seeds[i] >> 16))
      and @tags[i] == u16.wrap(seeds[i])
  })
}

test "the start's ground is tested as seeds are added, or afterward" (ground: Terrain, _run: u64) {
  start = Footing(ground)
  is_early = Sim.below(2) == 0
  var (filled, seeds) = some_run(if is_early { start } else { any_footing })
  if not is_early { filled.value.keep_starting_on(start) }
  expect filled.value.holds(seeds.filter(seed => terrain.at(seed, world.start_tile) == ground))
}

test "a site near the start rejects the seeds in which it stands" (within: Steps, _run: u64) {
  id = 1 + Sim.below(world.site_count - 1)
  site = sites.all[id]
  var (filled, seeds) = some_run(any_footing)
  grounds = Grounds.of(Thing { kind: site.kind }) else panic("every kind stands somewhere")
  filled.value.keep_clear_of(id, within, grounds)
  expect filled.value.holds(seeds.filter(seed => {
    tile = site.tile(u32.wrap(seed))
    steps_between(tile, world.start_tile) > within
      or not world.can_stand(site.kind, terrain.at(seed, tile))
  }))
}

test "filling stops when there's no more room" {
  var filled = Box.of(Candidates {})
  expect filling.with_run(edit filled.value, 5, 1 << 16, any_footing) == 5 + capacity
    and filled.value.size == capacity
}
