test "each piece is done once, and the tools are used again" (count: u8) {
  var crew = Crew<List<Int>>.new(4)
  for _ in 0..2 {
    squares = crew.map(
      count,
      () => List<Int>(),
      (edit done, number) => {
        done.push(number)
        number * number
      },
    )

    expect squares == List.filled_by(count, number => number * number)
  }

  expect crew.idle.size <= 4 and crew.idle.sum(done => done.size) == 2 * Int(count)
}
