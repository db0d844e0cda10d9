import ./helpers { member_of, recorded, run_of }
import ./intake/recording { Reading }

fn lines(members: [Member]) -> List<Text> {
  section(members, Standings.of(members, 1)).lines().map(line => "{line}")
}

fn why(runner: Member) -> Text { explanation(runner, bests.compare(runner.runs, 1)) }

test "a record that changes hands says where and why" {
  ann = member_of("Ann", recorded([(0, 0), (120, 500), (180, 500), (300, 1000)], paused: [1]))
  ben = member_of("Ben", recorded([(0, 0), (160, 500), (390, 1500), (550, 2000)]))
  too_short = member_of("Cy", recorded([(0, 0), (100, 400)]))
  expect lines([ann, ben, too_short]) == [
    "1 km",
    "Member    Laps  Stretch   Change  Stretch began",
    "Ann     4:00.0   5:00.0  +1:00.0  0.000 km, 0:00.0 into Park",
    "Ben     4:35.0   3:50.0  -0:45.0  0.500 km, 2:40.0 into Park",
    "",
    "The record changes hands, from Ann (4:00.0) to Ben (3:50.0).",
    "  Ann: the laps in Park left out 1:00.0 of pauses.",
    "  Ben: another start saves 0:45.0.",
    "    The winning stretch began at 0.500 km, 2:40.0 into Park.",
  ]
}

test "a record can stay, be shared, lapse or be new" {
  even = member_of("Ann", recorded([(0, 0), (300, 1000)]))
  late = member_of("Ben", recorded([(0, 0), (200, 500), (500, 1500)]))
  jumpy = member_of("Cy", recorded([(0, 0), (150, 500), (151, 1000)]))
  reset = member_of("Di", recorded([(0, 800), (1, 0), (301, 1000)]))
  expect lines([even]).has("The record stays with Ann (5:00.0).")
  expect lines([even, late])
    .has("The record changes hands, from Ann (5:00.0) to Ann and Ben (5:00.0).")
  expect lines([jumpy]).has("The record is taken from Cy (2:31.0), and nobody holds it.")
  expect lines([reset]).has("The record is set for the first time, by Di (5:00.0).")
  expect lines([]) == ["1 km", "Nobody has a time at this distance."]
}

test "the other members get a reason if their time changed" {
  winner = member_of("Ann", recorded([(0, 0), (200, 1000)]))
  even = member_of("Ben", recorded([(0, 0), (300, 1000)]))
  late = member_of("Cy", recorded([(0, 0), (200, 500), (500, 1500)]))
  expect lines([winner, even, late]).last_items(2)
    == ["Other changes:", "  Cy: another start saves 0:50.0."]
}

test "each reason is put in words" {
  expect why(member_of("Ann", recorded([(0, 0), (300, 1000)]))) == "no change"
  expect why(member_of("Ann", recorded([(0, 800), (1, 0), (301, 1000)])))
    == "no run has enough whole laps"
  expect why(member_of("Ann", recorded([(0, 0), (150, 500), (151, 1000)])))
    == "the laps in Park crossed a jump of 500 m in 1 s at 0.500 km"
  expect why(member_of("Ann", recorded([(0, 0), (150, 500), (151, 489), (300, 1000)])))
    == "the laps in Park crossed a jump of 11 m backward at 0.500 km"

  var ann = member_of("Ann", recorded([(0, 0), (120, 500), (180, 500), (300, 1000)], paused: [1]))
  ann.runs.push(run_of(recorded([(0, 0), (280, 1000)]), "Hill"))
  expect why(ann) == "the laps in Park left out 1:00.0 of pauses, but another run saves 0:20.0"
}

test "a jump doesn't hide the start that won the record" {
  // The 30 m make no difference to the 45 seconds.
  points = [(0, 0), (40, 100), (41, 130), (160, 500), (390, 1500), (550, 2000)]
  ben = member_of("Ben", recorded(points))
  expect why(ben)
    == "the laps in Park crossed a jump of 30 m in 1 s at 0.100 km, but another start saves 0:45.0"
}

test "a jump doesn't hide the pauses that lost the record" {
  points = [(0, 0), (6, 20), (7, 50), (120, 500), (215, 500), (335, 1000), (347, 1050)]
  expect why(member_of("Ann", recorded(points, paused: [3])))
    == "the laps in Park crossed a jump of 30 m in 1 s at 0.020 km and left out 1:35.0 of pauses"
}

// The same member, with a slow run before and after the first one.
fn among_slow_runs(take runner: Member) -> Member {
  slow = recorded([(0, 0), (900, 1000)])
  runner.runs.insert(0, run_of(slow, "Warm-up"))
  runner.runs.push(run_of(slow, "Cool-down"))
  runner
}

test "a stretch's start names its own run, and is timed by that run's clock" {
  points = [(50, 100), (210, 600), (440, 1600), (600, 2100)]
  ann = among_slow_runs(member_of("Ann", recorded(points)))
  written = lines([ann])
  expect written[2] == "Ann     4:35.0   3:50.0  -0:45.0  0.600 km, 2:40.0 into Park"
  expect written.last() == "    The winning stretch began at 0.600 km, 2:40.0 into Park."
}

test "a stretch's start is rounded up, even by less than a millisecond" {
  // It begins at 300 m, which is passed after 90.0003 seconds.
  var readings = recorded([(0, 0), (300, 1000), (360, 1300)])
  readings[1].ms += 1
  ann = member_of("Ann", readings)
  expect lines([ann]).last() == "    The winning stretch began at 0.300 km, 1:30.1 into Park."
}

test "a reason names the run that the old laps were in" {
  jumpy = among_slow_runs(member_of("Ann", recorded([(0, 0), (150, 500), (151, 1000)])))
  expect why(jumpy) == "the laps in Park crossed a jump of 500 m in 1 s at 0.500 km"

  paused = member_of("Ann", recorded([(0, 0), (120, 500), (180, 500), (300, 1000)], paused: [1]))
  expect why(among_slow_runs(paused)) == "the laps in Park left out 1:00.0 of pauses"
}

test "a jump is given exactly, and its position is rounded down to a meter" {
  var readings = recorded([(0, 0), (150, 500), (151, 1000)])
  readings[1] = Reading { ms: 150_750, mm: 500_999 }
  ann = member_of("Ann", readings)
  expect why(ann) == "the laps in Park crossed a jump of 499.001 m in 0.25 s at 0.500 km"
}

test "everyone who shares a record, old or new, is told why" {
  points = [(0, 0), (120, 500), (220, 500), (340, 1000)]
  ann = member_of("Ann", recorded(points, paused: [1]))
  ben = member_of("Ben", recorded([(0, 0), (300, 1000)]))
  cy = member_of("Cy", recorded(points, paused: [1]))
  di = member_of("Di", recorded([(0, 0), (200, 500), (500, 1500)]))
  expect lines([ann, ben, cy, di])[7..] == [
    "The record changes hands, from Ann and Cy (4:00.0) to Ben and Di (5:00.0).",
    "  Ann: the laps in Park left out 1:40.0 of pauses.",
    "  Ben: no change.",
    "    The winning stretch began at 0.000 km, 0:00.0 into Park.",
    "  Cy: the laps in Park left out 1:40.0 of pauses.",
    "  Di: another start saves 0:50.0.",
    "    The winning stretch began at 0.500 km, 3:20.0 into Park.",
  ]
}

test "a name can't forge a line" {
  written = lines([member_of("Ann\nThe record\u{1b}[2J", recorded([(0, 0), (300, 1000)]))])
  expect written.size == 7 and not written.any(line => line.contains("\u{1b}"))
}
