part of filling

// The seeds and tags that a stream has in each row and lane.
spec data Grid { seeds: List<Int>, step: Int, tags: List<Int>, tag_step: Int }

spec fn Grid.seed(self, row: Int, lane: Int) -> Int { (@seeds.get(lane) else 0) + row * @step }

spec fn Grid.tag(self, row: Int, lane: Int) -> u16 {
  u16(((@tags.get(lane) else 0) + row * @tag_step).floor_mod(65_536))
}

spec fn Stream.is_at(self, grid: Grid, row: Int) -> Bool {
  @step == grid.step
    and @tag_step == grid.tag_step
    and (@step == lanes and @tag_step == lanes or @step == lap_size and @tag_step == 1)
    and every lane in 0..lanes {
      0 <= grid.seed(0, lane) < 1 << 50
        and 0 <= row <= most_rows
        and @keys.is_at(lane, u64(grid.seed(row, lane)))
        and @tags[lane] == grid.tag(row, lane)
    }
}

spec fn Grid.has_seeds(self, row_count: Int, among: Lanes) -> Bool {
  every row in 0..row_count {
    every lane in 0..lanes {
      if has_bit(among, lane) { 0 <= @seed(row, lane) < seed_count }
    }
  }
}

// The candidate has this seed's key, and this tag. Its bits may not be there yet.
spec fn is_keyed(found: Candidates, i: Int, seed: Int, tag: u16) -> Bool {
  0 <= i < room
    and 0 <= seed < seed_count
    and found.entry(i).origin.key == origin_of(seed).key
    and found.tags[i] == tag
}

spec fn may_start(start: Footing, seed: Int) -> Bool {
  opaque

  0 <= seed < seed_count and start.allows(origin_of(seed).key)
}

spec fn has_keyed(found: Candidates, first: Int, end: Int, seed: Int, tag: u16) -> Bool {
  any i in first..end { is_keyed(found, i, seed, tag) }
}

spec fn Grid.is_from(
  self,
  row_count: Int,
  among: Lanes,
  start: Footing,
  found: Candidates,
  i: Int,
) -> Bool {
  any row in 0..row_count {
    any lane in 0..lanes {
      has_bit(among, lane)
        and may_start(start, @seed(row, lane))
        and is_keyed(found, i, @seed(row, lane), @tag(row, lane))
    }
  }
}

spec fn Grid.is_poured(
  self,
  row_count: Int,
  among: Lanes,
  start: Footing,
  found: Candidates,
  at: Int,
  end: Int,
) -> Bool {
  (every i in at..end { @is_from(row_count, among, start, found, i) })
    and every row in 0..row_count {
      every lane in 0..lanes {
        if has_bit(among, lane) and may_start(start, @seed(row, lane)) {
          has_keyed(found, at, end, @seed(row, lane), @tag(row, lane))
        }
      }
    }
}

proof fn row_is_poured(
  grid: Grid,
  row: Int,
  among: Lanes,
  start: Footing,
  stream: Stream,
  chosen: Lanes,
  before: Candidates,
  found: Candidates,
  at: Count,
  begin: Int,
) {
  spec end = begin + rows.size_of(chosen)

  require 0 <= row,
    at <= begin <= room - lanes,
    stream.is_at(grid, row),
    grid.has_seeds(row + 1, among)
  require grid.is_poured(row, among, start, before, at, begin)
  require every lane in 0..lanes {
    has_bit(chosen, lane)
      == (has_bit(among, lane)
        and start.allows(grounds.key_at(stream.keys.lows, stream.keys.highs, lane)))
  }

  require every i in 0..begin { found.entry(i) == before.entry(i) }
  require every i in begin..end {
    found.entry(i).origin.key
        == grounds.key_at(stream.keys.lows, stream.keys.highs, rows.nth_lane(chosen, i - begin))
      and found.tags[i] == stream.tags[rows.nth_lane(chosen, i - begin)]
  }

  claim grid.is_poured(row + 1, among, start, found, at, end)

  rows.just_the_chosen_are_packed(chosen)
  prove every lane in 0..lanes {
    if has_bit(among, lane) {
      grounds.key_at(stream.keys.lows, stream.keys.highs, lane)
          == origin_of(grid.seed(row, lane)).key
        and has_bit(chosen, lane) == may_start(start, grid.seed(row, lane))
    }
  }

  prove every i in begin..end {
    is_keyed(
      found,
      i,
      grid.seed(row, rows.nth_lane(chosen, i - begin)),
      grid.tag(row, rows.nth_lane(chosen, i - begin)),
    )
  }

  prove every i in at..end { grid.is_from(row + 1, among, start, found, i) } by {
    if i < begin {
      prove grid.is_from(row, among, start, before, i)
    } else {
      prove may_start(start, grid.seed(row, rows.nth_lane(chosen, i - begin)))
    }
  }

  prove every earlier in 0..row {
    every lane in 0..lanes {
      if has_bit(among, lane) and may_start(start, grid.seed(earlier, lane)) {
        has_keyed(found, at, end, grid.seed(earlier, lane), grid.tag(earlier, lane))
      }
    }
  } by {
    keyed_stays(before, found, at, begin, end, grid.seed(earlier, lane), grid.tag(earlier, lane))
  }

  prove every lane in 0..lanes {
    if has_bit(chosen, lane) {
      has_keyed(found, at, end, grid.seed(row, lane), grid.tag(row, lane))
    }
  }
}

proof fn keyed_stays(
  before: Candidates,
  found: Candidates,
  at: Int,
  begin: Int,
  end: Int,
  seed: Int,
  tag: u16,
) {
  require begin <= end, begin <= room, every i in 0..begin { found.entry(i) == before.entry(i) }
  claim if has_keyed(before, at, begin, seed, tag) { has_keyed(found, at, end, seed, tag) }
}

proof fn row_follows(grid: Grid, row: Int, before: Stream, after: Stream) {
  require row < most_rows,
    before.is_at(grid, row),
    after.step == before.step,
    after.tag_step == before.tag_step
  require every lane in 0..lanes { after.tags[lane] == before.tags[lane] +% before.tag_step }
  require every lane in 0..lanes {
    every seed: u64 {
      if before.keys.is_at(lane, seed) { after.keys.is_at(lane, seed +% before.step) }
    }
  }

  claim after.is_at(grid, row + 1)
}

spec fn run_from(first: Int) -> Grid {
  claim result.step == lanes and result.tag_step == lanes
  claim every lane in 0..lanes {
    result.seeds.get(lane) == first + lane and result.tags.get(lane) == first + lane
  }

  Grid {
    seeds: range_list(first, first + lanes),
    step: lanes,
    tags: range_list(first, first + lanes),
    tag_step: lanes,
  }
}

// The first candidates have the keys and tags of just those seeds that may start.
spec fn has_run(found: Candidates, size: Int, from: Seed, before: Int, start: Footing) -> Bool {
  (every i in 0..size {
    any seed in from..before {
      may_start(start, seed) and is_keyed(found, i, seed, u16.wrap(seed))
    }
  })
    and every seed in from..before {
      if may_start(start, seed) {
        any i in 0..size { is_keyed(found, i, seed, u16.wrap(seed)) }
      }
    }
}

proof fn run_goes_on(
  earlier: Candidates,
  found: Candidates,
  begin: Count,
  size: Count,
  from: Seed,
  next: Int,
  end: Int,
  row_count: Int,
  among: Lanes,
  start: Footing,
) {
  require from <= next < end <= seed_count,
    begin <= size,
    has_run(earlier, begin, from, next, start)
  require row_count == ((end - next) / lanes).clamp(1, most_rows)
  require every lane in 0..lanes { has_bit(among, lane) == (lane < end - next) }
  require every i in 0..begin { found.entry(i) == earlier.entry(i) }
  require run_from(next).is_poured(row_count, among, start, found, begin, size)
  claim has_run(found, size, from, min(next + row_count * lanes, end), start)

  spec (grid, after) = (run_from(next), min(next + row_count * lanes, end))
  prove every row in 0..row_count {
    every lane in 0..lanes {
      if has_bit(among, lane) {
        next <= grid.seed(row, lane) < after
          and grid.tag(row, lane) == u16.wrap(grid.seed(row, lane))
      }
    }
  }

  prove every seed in next..after {
    if may_start(start, seed) {
      any i in begin..size { is_keyed(found, i, seed, u16.wrap(seed)) }
    }
  } by {
    prove grid.seed((seed - next) / lanes, (seed - next) % lanes) == seed
  }
}

proof fn run_is_whole(
  poured: Candidates,
  found: Candidates,
  from: Seed,
  before: Int,
  start: Footing,
) {
  require before <= from - from % stretch_size + stretch_size,
    has_run(poured, found.size, from, before, start)
  require found.key_lows == poured.key_lows,
    found.key_highs == poured.key_highs,
    found.tags == poured.tags
  require every i in 0..found.size {
    found.seed_lows[i] == found.tags[i] and found.seed_middles[i] == u16.wrap(from >> 16)
  }

  claim every i in 0..found.size {
    is_from_run(found.entry(i), from, before) and start.allows(found.entry(i).origin.key)
  }

  claim every seed in from..before {
    if start.allows(origin_of(seed).key) {
      found.has(Entry { origin: origin_of(seed), tag: u16.wrap(seed) })
    }
  }

  prove every seed in from..before {
    seed == from - from % stretch_size + u16.wrap(seed)
      and sites.joined(u16.wrap(seed), u16.wrap(from >> 16)) == u32.wrap(seed)
  }
}

spec fn Laps.offset(self, number: Int) -> Int {
  require 0 <= number < fine.most_families + lanes

  window.offset_from(@searched.from, @families.lows[number], @families.middles[number])
}

// The laps are some whole ones, and maybe the window's last, which is cut short.
spec fn Laps.are_cut(self, next: Int, whole_laps: Int, lap_count: Int) -> Bool {
  0 <= next < @families.size
    and next % lanes == 0
    and 0 <= @first_lap < @searched.lap_count()
    and lap_count == min(@searched.lap_count() - @first_lap, most_rows)
    and whole_laps == min(@searched.size() / lap_size - @first_lap, lap_count)
}

spec fn Laps.grid(self, next: Int, lap: Int) -> Grid {
  require 0 <= next <= fine.most_families
  claim result.step == lap_size and result.tag_step == 1
  claim every lane in 0..lanes {
    result.seeds.get(lane) == @searched.from + (@first_lap + lap) * lap_size + @offset(next + lane)
      and result.tags.get(lane) == (next + lane) * most_rows + lap
  }

  Grid {
    seeds: range_list(0, lanes)
      .map(lane => @searched.from + (@first_lap + lap) * lap_size + @offset(next + lane)),
    step: lap_size,
    tags: range_list(0, lanes).map(lane => (next + lane) * most_rows + lap),
    tag_step: 1,
  }
}

proof fn laps_move_on(stream: Stream, laps: Laps, next: Int, lap: Int) {
  require 0 <= next <= fine.most_families,
    0 <= laps.first_lap < 65_536,
    stream.is_at(laps.grid(next, 0), lap)
  claim stream.is_at(laps.grid(next, lap), 0)
}

spec fn Laps.may_start(self, tag: u16, first: Int, end: Int, start: Footing) -> Bool {
  first <= tag / most_rows < end and @member(tag) is some(seed) and may_start(start, seed)
}

spec fn Laps.is_keyed(self, found: Candidates, i: Int, tag: u16) -> Bool {
  @member(tag) is some(seed) and is_keyed(found, i, seed, tag)
}

// These candidates have the keys and tags of just those members of a row of families that may
// start.
spec fn has_member_keys(
  found: Candidates,
  begin: Count,
  end: Count,
  laps: Laps,
  next: Int,
  start: Footing,
) -> Bool {
  (every i in begin..end {
    laps.may_start(found.tags[i], next, next + lanes, start)
      and laps.is_keyed(found, i, found.tags[i])
  })
    and every tag: u16 {
      if laps.may_start(tag, next, next + lanes, start) {
        any i in begin..end { found.tags[i] == tag }
      }
    }
}

proof fn members_are_poured(
  halfway: Candidates,
  found: Candidates,
  begin: Count,
  middle: Count,
  end: Count,
  laps: Laps,
  next: Int,
  whole_laps: Int,
  lap_count: Int,
  present: Lanes,
  in_last_lap: Lanes,
  start: Footing,
) {
  require begin <= middle <= end, laps.are_cut(next, whole_laps, lap_count)
  require every lane in 0..lanes { has_bit(present, lane) == (next + lane < laps.families.size) }
  require every lane in 0..lanes {
    has_bit(in_last_lap, lane)
      == (next + lane < laps.families.size
        and laps.offset(next + lane) < laps.searched.size() % lap_size)
  }

  require laps.grid(next, 0).is_poured(whole_laps, present, start, halfway, begin, middle)
  require laps.grid(next, whole_laps)
    .is_poured(lap_count - whole_laps, in_last_lap, start, found, middle, end)
  require every i in 0..middle { found.entry(i) == halfway.entry(i) }
  claim has_member_keys(found, begin, end, laps, next, start)

  spec (whole, last) = (laps.grid(next, 0), laps.grid(next, whole_laps))
  prove every row in 0..whole_laps {
    every lane in 0..lanes {
      if has_bit(present, lane) {
        laps.member(whole.tag(row, lane)) == whole.seed(row, lane)
          and whole.tag(row, lane) / most_rows == next + lane
      }
    }
  }

  prove every row in 0..lap_count - whole_laps {
    every lane in 0..lanes {
      if has_bit(in_last_lap, lane) {
        laps.member(last.tag(row, lane)) == last.seed(row, lane)
          and last.tag(row, lane) / most_rows == next + lane
      }
    }
  }

  prove every tag: u16 {
    if laps.may_start(tag, next, next + lanes, start) {
      any i in begin..end { found.tags[i] == tag }
    }
  } by {
    spec (lap, lane) = (tag % most_rows, tag / most_rows - next)
    if lap < whole_laps {
      prove whole.tag(lap, lane) == tag
        and has_bit(present, lane)
        and may_start(start, whole.seed(lap, lane))
    } else {
      prove last.tag(lap - whole_laps, lane) == tag
        and has_bit(in_last_lap, lane)
        and may_start(start, last.seed(lap - whole_laps, lane))
    }
  }
}

spec fn has_family_bits(found: Candidates, i: Int, lows: Row, middles: Row) -> Bool {
  require 0 <= i < room

  lane = found.tags[i] / most_rows % lanes
  found.seed_lows[i] == lows[lane] and found.seed_middles[i] == middles[lane]
}

// These candidates are just those members of the families `first..last` that may start.
spec fn has_members(
  found: Candidates,
  begin: Count,
  end: Count,
  laps: Laps,
  first: Int,
  last: Int,
  start: Footing,
) -> Bool {
  (every i in begin..end {
    laps.has(found.entry(i)) and start.allows(found.entry(i).origin.key)
  })
    and every entry: Entry {
      if first <= entry.tag / most_rows < last
          and laps.has(entry)
          and start.allows(entry.origin.key) {
        any i in begin..end { found.entry(i) == entry }
      }
    }
}

proof fn members_are_whole(
  poured: Candidates,
  found: Candidates,
  begin: Count,
  end: Count,
  laps: Laps,
  next: Int,
  start: Footing,
) {
  require 0 <= next < fine.most_families,
    next % lanes == 0,
    has_member_keys(poured, begin, end, laps, next, start)
  require found.key_lows == poured.key_lows,
    found.key_highs == poured.key_highs,
    found.tags == poured.tags
  require every i in begin..end {
    found.seed_lows[i] == laps.families.lows[next + found.tags[i] / most_rows % lanes]
      and found.seed_middles[i] == laps.families.middles[next + found.tags[i] / most_rows % lanes]
  }

  claim has_members(found, begin, end, laps, next, next + lanes, start)

  prove every i in begin..end {
    laps.has(found.entry(i)) and start.allows(found.entry(i).origin.key)
  }
}
