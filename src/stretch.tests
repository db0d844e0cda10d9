import ./generators { Fifties, Moves, samples_of }
import ./helpers { sampled }
import ./intake/hops { max_dropped_mm }
import ./units { max_km, max_ms, mm_per_km }

// The fastest kilometer's start, in meters, and its time.
fn best_km(points: [(Int, Int)], paused: [Int] = []) -> (Int, Int)? {
  best = try fastest(sampled(points, paused), mm_per_km)
  (best.start.mm / 1000, best.ms)
}

test "a stretch can begin between kilometer marks" {
  expect best_km([(0, 0), (150, 500), (350, 1500), (500, 2000)]) == (500, 200_000)
}

test "either end is interpolated" {
  expect best_km([(0, 0), (120, 600), (420, 1600)]) == (0, 240_000)
  expect best_km([(0, 0), (300, 1000), (420, 1600)]) == (600, 240_000)
  expect best_km([(0, 0), (1000, 3000)]) == (0, 333_334)
}

test "the start's time counts from the first sample, and comes after any wait" {
  run = sampled([(50, 0), (350, 1000), (470, 1600)])
  expect fastest(run, mm_per_km)?.began_ms(run) == 180_000
  waited = sampled([(50, 0), (80, 0), (380, 1000)])
  expect fastest(waited, mm_per_km)?.began_ms(waited) == 30_000
}

test "a run has to be long enough" {
  expect best_km([(0, 0), (300, 1000)]) == (0, 300_000)
  expect best_km([(0, 0), (300, 999)]) is none
  expect best_km([(0, 0)]) is none
  expect best_km([]) is none
}

test "a distance is measured to the millimeter" {
  run = [Sample { ms: 0, mm: 0 }, Sample { ms: 400_000, mm: 1_609_344 }]
  expect fastest(run, 1_609_344)?.ms == 400_000
  expect fastest(run, 1_609_345) is none
  expect fastest(sampled([(0, 0), (300, 1000), (540, 2000)]), 1_609_344)?.start.mm == 390_656
}

test "one silence of the watch can give 400 m a pace that it can't give a kilometer" {
  expect fastest(sampled([(0, 0), (43, 400)]), 400_000)?.ms == 43_000
  expect fastest(sampled([(0, 0), (42, 400)]), 400_000) is none
  expect best_km([(0, 0), (128, 1000)]) is none
}

test "a stop counts within a stretch, paused or not, but not at its ends" {
  points = [(0, 0), (30, 0), (180, 500), (240, 500), (390, 1000), (500, 1000)]
  expect best_km(points) == (0, 360_000)
  expect best_km(points, paused: [2]) == (0, 360_000)
}

test "a stretch may touch a jump, but not cross it" {
  expect best_km([(0, 0), (300, 1000), (301, 1400), (580, 2400)]) == (1400, 279_000)
  expect best_km([(0, 0), (270, 900), (271, 1300), (540, 2200)]) is none
  expect best_km([(0, 0), (270, 900), (271, 899), (540, 1800)]) is none
}

test "the largest times and distances don't overflow" {
  half = Sample { ms: max_ms / 2, mm: max_km * mm_per_km / 2 }
  end = Sample { ms: max_ms, mm: max_km * mm_per_km }
  expect fastest([Sample { ms: 0, mm: 0 }, end], end.mm)?.ms == max_ms
  expect fastest([Sample { ms: 0, mm: 0 }, half, end], end.mm)?.ms == max_ms

  // A step may also begin far below zero.
  expect fastest([Sample { ms: 0, mm: -max_dropped_mm }, end], end.mm)?.ms == 234_374_999_543
}

// The model sets off from every 50 m mark, and adds up the time for each 50 m that follows.
fn slow_best_ms(samples: [Sample], fifties: Int) -> F64? {
  var pieces = List<F64?>()                // none stands for a jump
  var waited = List<F64>(), waiting = 0.0  // the time spent standing before each piece
  var ridden = 0                           // the meters gone forward in this pause
  for at in 1..samples.size {
    meters = (samples[at].mm - samples[at - 1].mm) / 1000
    ms = F64(samples[at].ms - samples[at - 1].ms)
    if not samples[at - 1].is_paused { ridden = 0 } else if meters > 0 { ridden += meters }
    is_too_fast = F64(meters) > min(12.5 * ms / 1000.0, 100.0 + 7.0 * ms / 1000.0)
    if meters == 0 {
      waiting += ms
    } else if meters < 0 or is_too_fast or ridden > 50 {
      pieces.push(none)
      waited.push(0.0)
    } else {
      for _ in 0..meters / 50 {
        pieces.push(ms / F64(meters / 50))
        waited.push(replace(edit waiting, 0.0))
      }
    }
  }

  var times = List<F64>()
  for first in 0..=pieces.size - fifties {
    end = first + fifties
    running = pieces[first..end].filter_map(piece => piece)
    if running.size == fifties { times.push(running.sum() + waited[first + 1..end].sum()) }
  }

  times.min_by(time => time)
}

test "it agrees with trying every start" (moves: Moves, fifties: Fifties) {
  samples = samples_of(moves)
  match (fastest(samples, fifties * 50_000), slow_best_ms(samples, fifties)) {
    (some(best), some(ms)) => {
      // The model's floats are a little inexact, and the real time is rounded up.
      expect F64(best.ms) == (ms - 0.0001).ceil()
      expect best.end.mm - best.start.mm == fifties * 50_000
    }
    (best, ms) => expect best is none and ms is none
  }
}

test "more running never makes the best slower" (moves: Moves, fifties: Fifties) {
  samples = samples_of(moves)
  for size in 0..samples.size {
    before = fastest(samples[..size], fifties * 50_000) else continue
    expect fastest(samples[..size + 1], fifties * 50_000) is some(after) and after.ms <= before.ms
  }
}
