import ../helpers { sampled }

// The mended samples, without the note of what was dropped.
fn taken(samples: [Sample]) -> List<Sample> {
  mended(samples).map(sample => Sample { ..sample, dropped_mm: 0 })
}

test "a hop keeps its time, and its meters come off the rest of the run" {
  seconds = each(0, 1)
  expect taken(sampled([(0, 500), (seconds, 520), (150, 1020)], paused: [1]))
    == sampled([(0, 500), (seconds, 500), (150, 1000)], paused: [1])
}

test "a step that's no jump, or is longer, backward or paused, isn't a hop" {
  run = each(
    sampled([]),
    sampled([(0, 500)]),
    sampled([(0, 500), (2, 525)]),
    sampled([(0, 500), (1, 526)]),
    sampled([(0, 500), (1, 485)]),
    sampled([(0, 500), (1, 520)], paused: [0]),
  )
  expect mended(run) == run
}

test "a hop is mended from 60 s after another jump ended, and no sooner" {
  meters = each(526, 485)
  var run = sampled([(0, 500), (1, meters), (61, 800), (62, 820)])
  expect taken(run) == sampled([(0, 500), (1, meters), (61, 800), (62, 800)])
  run[2].ms -= 1
  expect mended(run) == run
}

test "the dropped meters add up" {
  expect taken(sampled([(0, 0), (1, 20), (61, 220), (62, 235), (100, 335)]))
    == sampled([(0, 0), (1, 0), (61, 200), (62, 200), (100, 300)])
}

test "hops in a row cut the run, whether or not the one before was mended" {
  run = sampled([(0, 0), (1, 20), (41, 180), (42, 200), (82, 360), (83, 380)])
  expect jumps.find(taken(run)) == [false, false, true, false, true]
}

test "a later jump keeps its size, and doesn't undo the mending" {
  meters = each(1046, 1500, 1005, 0)
  samples = taken(sampled([(0, 500), (1, 520), (150, 1020), (151, meters)]))
  last = Sample { ms: 151_000, mm: (meters - 20) * 1000 }
  expect samples == sampled([(0, 500), (1, 500), (150, 1000)]) + [last]
  expect jumps.find(samples) == [false, false, true]
}

test "a hop stays mended when another follows at once" {
  expect taken(sampled([(0, 500), (1, 520), (2, 540)])) == sampled([(0, 500), (1, 500), (2, 520)])
}

test "each sample keeps the watch's own distance, even if it's taken to be below zero" {
  samples = mended(sampled([(0, 0), (1, 20), (61, 220), (62, 235), (70, 0)]))
  expect samples.map(sample => sample.mm / 1000) == [0, 0, 200, 200, -35]
  expect samples.map(sample => sample.watch_mm() / 1000) == [0, 20, 220, 235, 0]
}
