// Small numbers, such as regions or lanes, held as the bits of a word.

pub type Member = Int where 0 <= it < 64

// The members that a loop has yet to visit.
pub type Members { pub readonly left: u64 }

// Visits a set's members, from the lowest up.
pub inline fn members(set: u64) -> Members { Members { left: set } }

pub Members is Iterator {
  inline fn next(edit self) -> Member? {
    claim (result is none) == (old @left == 0)
    claim result is not none or @left == 0
    claim if result is some(first) {
      listed(old @left) == [first] + listed(@left)
        and has_bit(old @left, first)
        and every k in 0..64 { has_bit(@left, k) == (has_bit(old @left, k) and k != first) }
    }

    if @left == 0 { return none }
    first = @left.trailing_zeros()
    @left &= @left - 1
    Member(first)
  }
}

pub spec fn Members.remaining(self) -> List<Member> { listed(@left) }

// A set's members, from the lowest up.
pub spec fn listed(set: u64) -> List<Member> {
  opaque

  decreases set
  claim (result.size == 0) == (set == 0)

  if set == 0 { [] } else { [Member(set.trailing_zeros())] + listed(set & u64(set - 1)) }
}

pub proof fn first_is_dropped(set: u64) {
  require set != 0

  spec (first, rest) = (set.trailing_zeros(), set & u64(set - 1))
  claim first < 64 and has_bit(set, first) and rest < set
  claim every k in 0..64 { has_bit(rest, k) == (has_bit(set, k) and k != first) }
  claim listed(set) == [Member(first)] + listed(rest)
}

pub proof fn listed_are_the_members(set: u64) {
  decreases set
  claim every k in 0..64 { listed(set).has(k) == has_bit(set, k) }
  claim listed(set).size == set.count_ones()

  if set != 0 { listed_are_the_members(set & u64(set - 1)) }
}

// Counting a set's members is counting the numbers that are in it.
pub proof fn count_listed(set: u16, test: fn(Int) -> Bool) {
  decreases set
  claim listed(set).count(k => test(k)) == range_list(0, 16).count(k => has_bit(set, k) and test(k))

  if set != 0 {
    spec rest = set & u16(set - 1)
    first_is_dropped(set)
    count_listed(rest, test)
    count_differs_at(
      range_list(0, 16),
      set.trailing_zeros(),
      k => has_bit(set, k) and test(k),
      k => has_bit(rest, k) and test(k),
    )
  }
}
