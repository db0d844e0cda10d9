import ./helpers { member_of, one_step, recorded }

fn kilometer_in(ms: Int) -> Member { member_of("Ben", one_step(1_000_000, ms)) }

test "a record that was set with a pause changes hands" {
  paused = member_of("Ann", recorded([(0, 0), (120, 500), (180, 500), (300, 1000)], paused: [1]))
  standings = Standings.of([paused, kilometer_in(270_000)], 1)
  expect standings.by_laps == Record { time: 240.0, holders: [0] }
  expect standings.by_stretch == Record { time: 270.0, holders: [1] }
}

test "times in the same tenth of a second share the record" {
  members = [240_101, 240_100, 240_001].map(ms => kilometer_in(ms))
  expect Standings.of(members, 1).by_stretch == Record { time: 240.1, holders: [1, 2] }
}

test "nobody holds a distance that nobody ran" {
  expect Standings.of([kilometer_in(240_000)], 2).by_stretch is none
  expect Standings.of([], 1) == Standings { km: 1, bests: [], by_laps: none, by_stretch: none }
}
