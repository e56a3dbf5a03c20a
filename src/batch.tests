fn size_after(planned: Size, done: Size, time: Duration, matches: Size = 0) -> Size {
  var size = BatchSize { next: planned, least: 4 }
  size.adjust(done, time, matches)
  size.next
}

test "a batch doubles if twice its time and matches would fit" {
  expect size_after(100, 100, 25ms, matches: 32_768) == 200
  expect size_after(100, 100, 26ms) == 100 and size_after(100, 100, 1ms, matches: 32_769) == 100
}

test "a batch is halved if its time or its matches didn't fit, but not below the least" {
  expect size_after(100, 100, 50ms, matches: 65_536) == 100
  expect size_after(100, 100, 51ms) == 50 and size_after(100, 100, 1ms, matches: 65_537) == 50
  expect size_after(6, 6, 1s) == 4
}

test "a batch that ran out of work shrinks the next only if it was slow" {
  expect size_after(100, 20, 1ms) == 100 and size_after(100, 20, 1s) == 10
}
