part of sweep

// The window has a seed with these low bits, and the sieve's wishes all allow them.
spec fn Sieve.has_to_keep(self, searched: Window, bits: u32) -> Bool {
  bits -% u32.wrap(searched.from) < searched.before - searched.from
    and all_allow(@plan.sieved, bits)
}

// The family has to be kept, and is somewhere on its way through the sieve.
spec fn Sieve.is_to_come(
  self,
  searched: Window,
  left: Groups,
  scratch: Scratch,
  bits: u32,
) -> Bool {
  @has_to_keep(searched, bits)
    and (left.first <= group_of(searched, bits) < left.end
      or scratch.survivors.value.has(@plan.sieved, u32.wrap(searched.from), bits)
      or scratch.brood.value.has(scratch.next_prefix, @plan.sieved, bits))
}

proof fn matches_have_to_be_kept(sieve: Sieve, searched: Window) {
  claim every seed: Seed {
    if is_match_in(sieve.plan.wishes, searched, seed) {
      sieve.has_to_keep(searched, u32.wrap(seed))
    }
  } by {
    meaning.matches_by_sites(sieve.plan.wishes, seed)
  }
}

// Every new hit is a match, and the families' matches in the first laps are hits.
spec fn have_hits(
  hits: [Hit],
  before: [Hit],
  checks: Plan,
  searched: Window,
  families: Families,
  lap_count: Int,
) -> Bool {
  every seed: Seed {
    if searched.is_hit(hits, seed) {
      searched.is_hit(before, seed) or is_match_in(checks.wishes, searched, seed)
    } else {
      not searched.is_hit(before, seed)
        and not (is_match_in(checks.wishes, searched, seed)
          and seed - searched.from < lap_count * lap_size
          and families.has(checks.sieved, u32.wrap(seed)))
    }
  }
}

// Every marked member is a match, and the matches of the first families are marked.
spec fn are_marked(marks: Marks, checks: Plan, laps: Laps, end: Int) -> Bool {
  every tag: u16 {
    if laps.member(tag) is some(seed) and is_match(checks.wishes, seed) {
      marks.has(tag)
        or tag / most_rows >= end
        or not laps.families.is_of(tag / most_rows, checks.sieved, u32.wrap(seed))
    } else {
      not marks.has(tag)
    }
  }
}

proof fn found_are_marked(
  before: Marks,
  marks: Marks,
  found: Candidates,
  checks: Plan,
  laps: Laps,
  first: Int,
  end: Int,
) {
  require are_marked(before, checks, laps, first)
  require every entry: Entry {
    if found.has(entry) {
      laps.has(entry) and checks.have_passed(checks.checks.size, entry.origin)
    }
  }

  require every entry: Entry {
    if first <= entry.tag / most_rows < end
        and laps.has(entry)
        and checks.is_wanted(laps.families, entry) {
      found.has(entry)
    }
  }

  require every tag: u16 {
    marks.has(tag) == (before.has(tag) or any i in 0..found.size { found.tags[i] == tag })
  }

  claim are_marked(marks, checks, laps, end)

  prove every i in 0..found.size {
    laps.member(found.tags[i]) is some(seed) and is_match(checks.wishes, seed)
  } by {
    prove found.has(found.entry(i))
    if laps.member(found.tags[i]) is some(seed) { meaning.matches_by_sites(checks.wishes, seed) }
  }

  prove every tag: u16 {
    if laps.member(tag) is some(seed)
        and is_match(checks.wishes, seed)
        and first <= tag / most_rows < end
        and laps.families.is_of(tag / most_rows, checks.sieved, u32.wrap(seed)) {
      marks.has(tag)
    }
  } by {
    if laps.member(tag) is some(seed) {
      prove checks.is_wanted(laps.families, Entry { origin: origin_of(seed), tag })
    }
  }
}

proof fn marks_are_matches(marks: Marks, checks: Plan, laps: Laps) {
  require laps.first_lap >= 0, are_marked(marks, checks, laps, laps.families.size)
  claim every seed: Seed {
    if marks.has_seed(laps, seed) { is_match_in(checks.wishes, laps.searched, seed) }
  }

  claim every seed: Seed {
    if is_match_in(checks.wishes, laps.searched, seed)
        and laps.first_lap <= (seed - laps.searched.from) / lap_size < laps.first_lap + most_rows
        and laps.families.has(checks.sieved, u32.wrap(seed)) {
      marks.has_seed(laps, seed)
    }
  } by {
    prove every i in 0..laps.families.size {
      if laps.families.is_of(i, checks.sieved, u32.wrap(seed)) { marks.has_seed(laps, seed) }
    } by {
      spec tag = u16(i * most_rows + (seed - laps.searched.from) / lap_size - laps.first_lap)
      prove tag / most_rows == i and laps.seed_of(tag) == seed
    }
  }
}
