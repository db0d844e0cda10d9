// These tests call the real Python.
import ./generators { Moves, ShortKm, samples_of }
import ./helpers { sampled }

test "the fastest splits in a row are added up" {
  run = sampled([(0, 0), (300, 1000), (580, 2000), (850, 3000), (1170, 4000)])
  expect fastest(run, 1) == FastestLaps { first_lap: 2, timer_ms: 270_000 }
  expect fastest(run, 2) == FastestLaps { first_lap: 1, timer_ms: 550_000 }
  expect fastest(run, 4) == FastestLaps { first_lap: 0, timer_ms: 1_170_000 }
}

test "part of a lap doesn't count" {
  expect fastest(sampled([(0, 0), (300, 1000), (400, 1999)]), 2) is none
  expect fastest(sampled([(0, 0)]), 1) is none
  expect fastest([], 1) is none
}

test "a fast kilometer is missed if it lies across a mark" {
  run = sampled([(0, 0), (150, 500), (350, 1500), (500, 2000)])
  expect fastest(run, 1) == FastestLaps { first_lap: 0, timer_ms: 250_000 }
}

test "paused time is left out, but a stop with the timer running isn't" {
  points = [(0, 0), (150, 500), (210, 500), (360, 1000)]
  expect fastest(sampled(points, paused: [1]), 1)?.timer_ms == 300_000
  expect fastest(sampled(points), 1)?.timer_ms == 360_000
}

test "a jump counts as running" {
  expect fastest(sampled([(0, 0), (150, 500), (151, 1000)]), 1)?.timer_ms == 151_000
}

test "laps count from the first sample, and a time is rounded up" {
  expect fastest(sampled([(50, 400), (1050, 3400)]), 1)
    == FastestLaps { first_lap: 0, timer_ms: 333_334 }
}

test "a pause is the same as if its time had never passed" (moves: Moves, km: ShortKm) {
  without_pauses = moves.map(move => match move {
    :pause(_) => generators.Move.stand(0)
    :run_paused(fifties, _) => generators.Move.run(fifties, 0)
    else => move
  })

  expect fastest(samples_of(moves), km) == fastest(samples_of(without_pauses), km)
}

// Running at one pace, in steps of at most a kilometer. Small numbers make for many ties.
data Steady { steps: generators.Few, hundreds: UpToTen, minutes: UpToTen, is_paused: Bool }
type UpToTen = Int where 0 <= it <= 10
type Spells = List<Steady> where it.size <= 8

fn steady_samples(spells: [Steady], at_each_step: Bool) -> List<Sample> {
  var points: List<(Int, Int)> = [(0, 150)], paused = List<Int>()
  for spell in spells {
    (seconds, meters) = points[points.size - 1]
    for step in (if at_each_step { 1 } else { spell.steps })..=spell.steps {
      if spell.is_paused { paused.push(points.size - 1) }
      points.push((seconds + step * spell.minutes * 60, meters + step * spell.hundreds * 100))
    }
  }

  sampled(points, paused)
}

test "laps are the same however seldom a steady pace is sampled" (
  spells: Spells,
  km: generators.Few,
) {
  expect fastest(steady_samples(spells, false), km) == fastest(steady_samples(spells, true), km)
}
