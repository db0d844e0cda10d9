import ./generators { Moves, ShortKm, recording_of }
import ./helpers { recorded, run_of }
import ./model

test "an even run has the same best both ways" {
  expect compare([run_of(recorded([(0, 0), (1000, 3000)]))], 2).by_laps?.reason
    == Reason { jump: none, paused: 0, gained: 0 }
}

test "a start between the marks gains time" {
  bests = compare([run_of(recorded([(0, 0), (150, 500), (350, 1500), (500, 2000)]))], 1)
  expect bests.by_laps?.time() == 250.0 and bests.by_stretch?.time() == 200.0
  expect bests.by_laps?.reason == Reason { jump: none, paused: 0, gained: 50.0 }
}

test "a pause can move the best to another run" {
  with_pause = run_of(recorded([(0, 0), (120, 500), (180, 500), (300, 1000)], paused: [1]))
  bests = compare([with_pause, run_of(recorded([(0, 0), (280, 1000)]))], 1)
  expect bests.by_laps?.run == 0 and bests.by_stretch?.run == 1
  expect bests.by_laps?.reason == Reason { jump: none, paused: 60.0, gained: 20.0 }
}

test "a jump can take a best away" {
  jumpy = run_of(recorded([(0, 0), (150, 500), (151, 1000)]))
  bests = compare([jumpy], 1)
  expect bests.by_stretch is none
  expect bests.by_laps?.reason
    == Reason { jump: Jump { from: jumpy.samples[1], to: jumpy.samples[2] }, paused: 0, gained: 0 }
}

test "a distance that resets leaves a stretch, but no whole lap" {
  bests = compare([run_of(recorded([(0, 800), (1, 0), (301, 1000)]))], 1)
  expect bests.by_stretch?.time() == 300.0 and bests.by_laps is none
}

test "two short runs aren't joined" {
  short = run_of(recorded([(0, 0), (200, 600)]))
  expect compare([short, short], 1) == Bests { by_laps: none, by_stretch: none }
}

test "of equal runs, the earlier is kept" {
  even = run_of(recorded([(0, 0), (300, 1000)]))
  bests = compare([even, even], 1)
  expect bests.by_laps?.run == 0 and bests.by_stretch?.run == 0
}

test "only what's in the recording is blamed" (first: Moves, second: Moves, km: ShortKm) {
  runs = [first, second].map(moves => run_of(recording_of(moves)))
  bests = compare(runs, km)
  before = bests.by_laps else return
  samples = runs[before.run].samples
  expect runs.all(
    other => laps.fastest(other.samples, km) is not some(found)
      or found.timer_ms >= before.laps.timer_ms
  )
  Reason { jump, paused, .. } = before.reason
  expect paused == 0 or samples.any(sample => sample.is_paused)
  if jump is some(Jump { from, to }) {
    expect samples.has(from) and samples.has(to)
    expect model.has_jump(samples, from, to)
  }
}
