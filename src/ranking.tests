import ./helpers { one_step, run_of }

// Each place, with the position of the member who took it. Each has an even run of 800 m for each
// of their times.
fn places(club: [List<Int>]) -> List<(Int, Int)> {
  members = club.map(times_ms => Member {
    name: "Ann",
    runs: times_ms.map(ms => run_of(one_step(800_000, ms))),
  })

  rank(members, 800_000).map(placing => (placing.place, Int(placing.entrant.member)))
}

test "the same tenth shares a place, in the file's order, and the next place is skipped" {
  expect places([[150_101], [150_100], [150_001], [170_000]]) == [(1, 1), (1, 2), (3, 0), (4, 3)]
  expect places([[160_000], [150_000], [160_000], [160_000]]) == [(1, 1), (2, 0), (2, 2), (2, 3)]
}

test "a member is ranked once, by their best run" {
  expect places([[170_000, 150_000, 150_000], [160_000]]) == [(1, 0), (2, 1)]
}

test "a member with no time takes no place" {
  expect places([[], [1000], [160_000]]) == [(1, 2)]
  expect places([]).is_empty()
}
