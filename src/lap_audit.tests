import ./generators { Moves, ShortKm, samples_of }
import ./helpers { sampled }

fn audit_km(samples: [Sample]) -> Audit {
  audit(samples, 1, laps.fastest(samples, 1) else panic("the run has a whole lap"))
}

test "a pause is put back" {
  expect audit_km(sampled([(0, 0), (150, 500), (210, 500), (360, 1000)], paused: [1]))
    == Audit { jump: none, ms: 360_000 }
}

test "a wait at the first mark only counts while the timer runs" {
  points = [(0, 0), (400, 1000), (420, 1000), (480, 1000), (780, 2000)]
  expect audit_km(sampled(points)) == Audit { jump: none, ms: 380_000 }
  expect audit_km(sampled(points, paused: [2])) == Audit { jump: none, ms: 320_000 }
}

test "a jump in the laps is found, even if they only have part of it" {
  inside = sampled([(0, 0), (150, 500), (151, 900), (181, 1000)])
  expect audit_km(inside).jump == Jump { from: inside[1], to: inside[2] }
  at_start = sampled([(0, 0), (400, 900), (401, 1300), (600, 2000)])
  expect audit_km(at_start).jump == Jump { from: at_start[1], to: at_start[2] }
}

test "of several jumps in the laps, the first is blamed" {
  run = sampled([(0, 0), (60, 200), (61, 400), (120, 600), (121, 590), (122, 900), (150, 1000)])
  expect audit_km(run).jump == Jump { from: run[1], to: run[2] }
}

test "a jump that only touches the laps isn't blamed" {
  run = sampled([(0, 0), (400, 900), (401, 1000), (700, 2000), (701, 2500)])
  expect audit_km(run) == Audit { jump: none, ms: 299_000 }
}

test "an answer that doesn't fit the recording is refused" {
  run = sampled([(0, 0), (150, 500), (210, 500), (360, 1000)], paused: [1])
  expect audit(run, 1, FastestLaps { first_lap: 1, timer_ms: 300_000 }) fails WrongLaps {}
  expect audit(run, 1, FastestLaps { first_lap: 0, timer_ms: 299_999 }) fails WrongLaps {}
  expect audit(run, 1, FastestLaps { first_lap: 0, timer_ms: 360_001 }) fails WrongLaps {}
  expect audit([], 1, FastestLaps { first_lap: 0, timer_ms: 0 }) fails WrongLaps {}
}

test "a time that leaves out only some of the pauses is refused" {
  run = sampled([(0, 0), (150, 500), (210, 500), (360, 1000)], paused: [1])
  timer_ms = each(300_001, 330_000, 360_000)
  expect audit(run, 1, FastestLaps { first_lap: 0, timer_ms }) fails WrongLaps {}
}

test "of a pause that lies across a mark, only the part in the laps is put back" {
  // A third of the first pause is in the second lap, and so is a quarter of the other.
  run = sampled([(0, 0), (400, 800), (490, 1100), (690, 1900), (810, 2300)], paused: [1, 3])
  expect laps.fastest(run, 1) == FastestLaps { first_lap: 1, timer_ms: 200_000 }
  expect audit_km(run) == Audit { jump: Jump { from: run[1], to: run[2] }, ms: 260_000 }

  // The same, where the pauses are too short to be jumps.
  drift = sampled([(0, 0), (400, 980), (490, 1010), (690, 1990), (810, 2030)], paused: [1, 3])
  expect audit_km(drift) == Audit { jump: none, ms: 260_000 }
}

test "a pause's total includes what it moved before the laps began" {
  run = sampled([(0, 0), (400, 960), (430, 1000), (460, 1020), (700, 2000)], paused: [1, 2])
  expect audit_km(run) == Audit { jump: Jump { from: run[2], to: run[3] }, ms: 270_000 }
}

test "Python's own answers pass, and only a pause adds time" (moves: Moves, km: ShortKm) {
  samples = samples_of(moves)
  found = laps.fastest(samples, km) else return
  audited = audit(samples, km, found)
  expect audited.ms >= found.timer_ms
  if not samples.any(sample => sample.is_paused) { expect audited.ms == found.timer_ms }
}
