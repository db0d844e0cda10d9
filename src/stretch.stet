// Finds the fastest stretch of a recording, wherever it begins.
import ./jumps { is_jump }
import ./recording { Km, Mm, Ms, Sample, mm_per_km }

// A point on a leg, given by the distance so far.
pub data Point { leg: Size, mm: Mm }

// Part of a recording, with all the time that passed in it, rounded up to a millisecond.
pub data Stretch { start: Point, end: Point, ms: Ms }

// An exact time, in milliseconds.
data Fraction { numerator: i128, denominator: i128 }

// Interpolates the time at which the runner passed a point.
fn time_at(samples: [Sample], point: Point) -> Fraction {
  from = samples[point.leg]
  to = samples[point.leg + 1]
  length = i128(to.mm - from.mm)
  Fraction {
    numerator: length * from.ms + i128(point.mm - from.mm) * (to.ms - from.ms),
    denominator: length,
  }
}

// Times the way between two points on legs that move forward. It's only rounded once, at the end.
pub fn Stretch.between(samples: [Sample], start: Point, end: Point) -> Stretch {
  began = time_at(samples, start)
  ended = time_at(samples, end)
  numerator = ended.numerator * began.denominator - began.numerator * ended.denominator
  denominator = began.denominator * ended.denominator
  Stretch { start, end, ms: Ms((numerator + denominator - 1) / denominator) }
}

// Returns the fastest stretch that starts on the leg `first` and ends on the leg `last`. As it
// slides along them, its time changes at a steady rate, so the fastest is as far as it can go in
// one direction or the other.
fn fastest_on_legs(samples: [Sample], length: Mm, first: Size, last: Size) -> Stretch? {
  earliest = max(samples[first].mm, samples[last].mm - length)
  latest = min(samples[first + 1].mm, samples[last + 1].mm - length)
  if earliest > latest or samples[first].mm == samples[first + 1].mm { return none }

  early = Stretch.between(
    samples,
    Point { leg: first, mm: earliest },
    Point { leg: last, mm: earliest + length },
  )
  late = Stretch.between(
    samples,
    Point { leg: first, mm: latest },
    Point { leg: last, mm: latest + length },
  )
  if late.ms < early.ms { late } else { early }
}

// Returns the fastest stretch of exactly `km` that crosses no jump, or none if there isn't one. Of
// equal times, it returns the first that it finds. The work is linear in the number of samples.
pub fn fastest(samples: [Sample], km: Km) -> Stretch? {
  length = km * mm_per_km
  var best: Stretch? = none

  // No leg before this one can start a stretch that ends on `last`, or after it.
  var oldest: Size = 0
  for last in 0..samples.size - 1 {
    if is_jump(samples[last], samples[last + 1]) {
      oldest = last + 1
      continue
    }

    // Standing still at either end only adds time.
    if samples[last].mm == samples[last + 1].mm { continue }

    while samples[oldest + 1].mm + length < samples[last].mm { oldest += 1 }
    for first in oldest..last + 1 {
      if samples[first].mm + length > samples[last + 1].mm { break }
      found = fastest_on_legs(samples, length, first, last) else continue
      if best is not some(leader) or found.ms < leader.ms { best = found }
    }
  }

  best
}
