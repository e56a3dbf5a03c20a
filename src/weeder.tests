import ./helpers { plain_distinct }
import ./window { lap_size }
import ./wording

// Lets a test reach another lap. None of the seeds between may share a layout with those it tries.
pub fn skip_to(edit weeder: Weeder, position: Position) { weeder.sifted_to = position }

test "a search that goes on for laps finds just the new layouts" {
  (wishes, first) = ([wording.parse("the start on shore")], 3 * lap_size)
  var walker = Walker(wishes, first), weeder = Weeder(wishes, first)
  for lap in 0..6 {
    from = first + lap * lap_size
    skip_to(edit weeder, from)
    expect weeder.sift(edit walker, from + 40, Demand {})
      == Batch { seeds: plain_distinct(wishes, first, from, from + 40), end: from + 40 }
  }
}

test "a match whose layout is remembered is dropped at once" {
  var known = LayoutSet()
  expect remember(edit known, [5, 9, lap_size + 5]) == [5, 9]
  expect remember(edit known, [lap_size + 9, lap_size + 10, 7 * lap_size + 10]) == [lap_size + 10]
}
