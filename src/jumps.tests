import ./helpers { sampled }

test "the limit itself is possible" {
  start = Sample { ms: 1000, mm: 1000 }
  expect not is_impossible(start, Sample { ms: 2000, mm: 13_500 })
  expect is_impossible(start, Sample { ms: 2000, mm: 13_501 })
}

test "the longer a step lasts, the slower it has to be" {
  // The two limits meet at just over 18 seconds.
  (seconds, most_mm) = each((18, 225_000), (19, 233_000), (60, 520_000), (3600, 25_300_000))
  start = Sample { ms: 0, mm: 0 }
  expect not is_impossible(start, Sample { ms: seconds * 1000, mm: most_mm })
  expect is_impossible(start, Sample { ms: seconds * 1000, mm: most_mm + 1 })
}

test "standing still is possible, but moving backward or in no time isn't" {
  start = Sample { ms: 1000, mm: 1000 }
  expect not is_impossible(start, Sample { ms: 9000, mm: 1000 })
  expect not is_impossible(start, start)
  expect is_impossible(start, Sample { ms: 9000, mm: 999 })
  expect is_impossible(start, Sample { ms: 1000, mm: 1001 })
}

test "a pause's total takes in every forward step, and nothing is taken off it" {
  // It drifts 30 m, slips back 40 m, drifts 20 m and then 1 m, and stands still.
  run = sampled([(0, 100), (9, 130), (18, 90), (27, 110), (36, 111), (45, 111)], [0, 1, 2, 3, 4])
  expect find(run) == [false, true, false, true, false]

  too_fast = sampled([(0, 0), (1, 50), (9, 51)], paused: [0, 1])
  expect find(too_fast) == [true, true]
}

test "each pause starts a new total" {
  run = sampled([(0, 0), (60, 500), (60, 500), (90, 550), (180, 900)], paused: [0, 2])
  expect find(run) == [true, false, false, false]
}
