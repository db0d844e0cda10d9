import ../helpers { as_samples, recorded, sampled }
import ./recording { Reading }

// The mended samples, without the note of what was dropped.
fn after_mending(readings: [Reading]) -> List<Sample> {
  mended(wobbles.hold(readings)).map(sample => Sample { ..sample, dropped_mm: 0 })
}

test "a hop keeps its time, and its meters come off the rest of the run" {
  seconds = each(0, 1)
  expect after_mending(recorded([(0, 500), (seconds, 520), (150, 1020)], paused: [1]))
    == sampled([(0, 500), (seconds, 500), (150, 1000)], paused: [1])
}

test "a step that's no jump, or is longer, backward or paused, isn't a hop" {
  run = each(
    recorded([]),
    recorded([(0, 500)]),
    recorded([(0, 500), (2, 525)]),
    recorded([(0, 500), (1, 526)]),
    recorded([(0, 500), (1, 485)]),
    recorded([(0, 500), (1, 520)], paused: [0]),
  )
  expect mended(wobbles.hold(run)) == as_samples(run)
}

test "a hop is mended from 60 s after another jump ended, and no sooner" {
  meters = each(526, 485)
  var run = recorded([(0, 500), (1, meters), (61, 800), (62, 820)])
  expect after_mending(run) == sampled([(0, 500), (1, meters), (61, 800), (62, 800)])
  run[2].ms -= 1
  expect mended(wobbles.hold(run)) == as_samples(run)
}

test "the dropped meters add up" {
  expect after_mending(recorded([(0, 0), (1, 20), (61, 220), (62, 235), (100, 335)]))
    == sampled([(0, 0), (1, 0), (61, 200), (62, 200), (100, 300)])
}

test "hops in a row cut the run, whether or not the one before was mended" {
  run = recorded([(0, 0), (1, 20), (41, 180), (42, 200), (82, 360), (83, 380)])
  expect jumps.find(after_mending(run)) == [false, false, true, false, true]
}

test "a later jump keeps its size, and doesn't undo the mending" {
  meters = each(1046, 1500, 1005, 0)
  samples = after_mending(recorded([(0, 500), (1, 520), (150, 1020), (151, meters)]))
  last = Sample { ms: 151_000, mm: (meters - 20) * 1000 }
  expect samples == sampled([(0, 500), (1, 500), (150, 1000)]) + [last]
  expect jumps.find(samples) == [false, false, true]
}

test "a hop stays mended when another follows at once" {
  expect after_mending(recorded([(0, 500), (1, 520), (2, 540)]))
    == sampled([(0, 500), (1, 500), (2, 520)])
}

test "each sample keeps the watch's own distance, even if it's taken to be below zero" {
  samples = mended(wobbles.hold(recorded([(0, 0), (1, 20), (61, 220), (62, 235), (70, 0)])))
  expect samples.map(sample => sample.mm / 1000) == [0, 0, 200, 200, -35]
  expect samples.map(sample => sample.watch_mm() / 1000) == [0, 20, 220, 235, 0]
}
