// Finds the fastest stretch of a recording, wherever it begins.
part proofs/stretch

import ./as_taken { Sample, TakenMm }
import ./jumps { is_runnable }
import ./units { Length, Mm, Ms }

// A point on a step, given by the distance so far.
pub data Point { step: Size, mm: TakenMm }

// Part of a recording, with all the time that passed in it, rounded up to a millisecond.
pub data Stretch { start: Point, end: Point, ms: Ms }

// The point lies on its step, and the runner moved forward there.
pub spec fn is_passed(samples: [Sample], point: Point) -> Bool {
  point.step + 1 < samples.size
    and samples[point.step].mm < samples[point.step + 1].mm
    and samples[point.step].mm <= point.mm <= samples[point.step + 1].mm
}

// The two points are exactly `length` apart, with no jump from one to the other.
pub spec fn is_effort(samples: [Sample], length: Int, start: Point, end: Point) -> Bool {
  is_passed(samples, start)
    and is_passed(samples, end)
    and start.step <= end.step
    and end.mm - start.mm == length
    and is_runnable(samples, start.step, end.step + 1)
}

// The time from one point to the other, rounded up: all of the clock's time between the starts of
// their steps, plus the share of the last step that's inside, less the share of the first that
// isn't.
pub spec fn elapsed_ms(samples: [Sample], start: Point, end: Point) -> Int {
  if not (is_passed(samples, start) and is_passed(samples, end)) { return 0 }
  (a, b) = (samples[start.step], samples[start.step + 1])
  (c, d) = (samples[end.step], samples[end.step + 1])
  inside = (end.mm - c.mm) * (d.ms - c.ms) * (b.mm - a.mm)
  outside = (start.mm - a.mm) * (b.ms - a.ms) * (d.mm - c.mm)
  c.ms - a.ms + (inside - outside).ceil_div((b.mm - a.mm) * (d.mm - c.mm))
}

// The time from the recording's first sample until the runner passed the point, rounded up.
pub spec fn passed_ms(samples: [Sample], point: Point) -> Int {
  if not is_passed(samples, point) { return 0 }
  (a, b) = (samples[point.step], samples[point.step + 1])
  a.ms - samples[0].ms + ((point.mm - a.mm) * (b.ms - a.ms)).ceil_div(b.mm - a.mm)
}

// The watch's own distance as the runner passed the point.
pub spec fn watch_mm(samples: [Sample], point: Point) -> Int {
  if not is_passed(samples, point) { return 0 }
  samples[point.step].watch_mm() + (point.mm - samples[point.step].mm)
}

pub spec fn is_timed_effort(samples: [Sample], length: Int, stretch: Stretch) -> Bool {
  is_effort(samples, length, stretch.start, stretch.end)
    and stretch.ms == elapsed_ms(samples, stretch.start, stretch.end)
}

// An exact time, as whole milliseconds and a fraction of one. Keeping the two apart lets any two
// times be compared in an i128.
data ExactTime { ms: i128, numerator: i128, denominator: i128 }

// Interpolates the time at which the runner passed a point.
fn time_at(samples: [Sample], point: Point) -> ExactTime {
  from = samples[point.step]
  to = samples[point.step + 1]
  length = i128(to.mm - from.mm)

  // One end of each stretch that's tried is at a sample, which saves a division.
  if point.mm == from.mm {
    return ExactTime { ms: from.ms, numerator: 0, denominator: length }
  }

  if point.mm == to.mm {
    return ExactTime { ms: to.ms, numerator: 0, denominator: length }
  }

  share = i128(point.mm - from.mm) * (to.ms - from.ms)
  ExactTime {
    ms: from.ms + share.floor_div(length),
    numerator: share.floor_mod(length),
    denominator: length,
  }
}

// The watch's own distance when the stretch began.
pub fn Stretch.began_mm(self, samples: [Sample]) -> Int {
  claim if is_passed(samples, @start) { result == watch_mm(samples, @start) }

  @start.mm + samples[@start.step].dropped_mm
}

// How long the recording had been going when the stretch began, rounded up.
pub fn Stretch.began_ms(self, samples: [Sample]) -> Int {
  claim if is_passed(samples, @start) { result == passed_ms(samples, @start) }

  // It's never a time at which the watch had the runner somewhere else.
  claim if is_passed(samples, @start) and samples[@start.step].ms <= samples[@start.step + 1].ms {
    samples[@start.step].ms <= samples[0].ms + result <= samples[@start.step + 1].ms
  }

  began = time_at(samples, @start)
  proof if is_passed(samples, @start) {
    (a, b) = (samples[@start.step], samples[@start.step + 1])
    share = (@start.mm - a.mm) * (b.ms - a.ms)
    rounds_past_the_whole(share, began.ms - a.ms, began.numerator, began.denominator)
  }

  Int(began.ms) + Int(began.numerator > 0) - samples[0].ms
}

// The clock's time between two points. It's only rounded up once, at the end.
pub fn ms_between(samples: [Sample], start: Point, end: Point) -> i128 {
  proved require is_passed(samples, start) and is_passed(samples, end)
  claim result == elapsed_ms(samples, start, end)
  claim never panics

  began = time_at(samples, start)
  ended = time_at(samples, end)
  proof fractions_decide_the_rounding(samples, start, end, began, ended)
  is_over = ended.numerator * began.denominator > began.numerator * ended.denominator
  ended.ms - began.ms + Int(is_over)
}

// Times the way between two points with no jump between them.
fn Stretch.between(samples: [Sample], start: Point, end: Point) -> Stretch {
  proved require start.mm <= end.mm and is_effort(samples, end.mm - start.mm, start, end)
  claim result.start == start and result.end == end
  claim result.ms == elapsed_ms(samples, start, end)
  claim never panics

  proof speed_is_limited(samples, end.mm - start.mm, start, end)
  proof ends_within_its_steps(samples, start, end)
  Stretch { start, end, ms: Ms(ms_between(samples, start, end)) }
}

// Returns the fastest stretch that starts on the step `first` and ends on the step `last`. As it
// slides along them, its time changes at a steady rate, so the fastest is as far as it can go in
// one direction or the other.
fn fastest_on_steps(samples: [Sample], length: Mm, first: Size, last: Size) -> Stretch? {
  proved require first <= last and is_runnable(samples, first, last + 1)
  proved require samples[last].mm < samples[last + 1].mm
  claim if result is some(best) { is_timed_effort(samples, length, best) }

  claim every start: Point, end: Point {
    if start.step == first and end.step == last and is_effort(samples, length, start, end) {
      result is some(best) and best.ms <= elapsed_ms(samples, start, end)
    }
  }

  earliest = max(samples[first].mm, samples[last].mm - length)
  latest = min(samples[first + 1].mm, samples[last + 1].mm - length)
  if earliest > latest or samples[first].mm == samples[first + 1].mm { return none }

  early = Stretch.between(
    samples,
    Point { step: first, mm: earliest },
    Point { step: last, mm: earliest + length },
  )
  late = Stretch.between(
    samples,
    Point { step: first, mm: latest },
    Point { step: last, mm: latest + length },
  )

  prove every start: Point, end: Point {
    if start.step == first and end.step == last and is_effort(samples, length, start, end) {
      min(early.ms, late.ms) <= elapsed_ms(samples, start, end)
    }
  } by {
    an_extreme_is_fastest(samples, early, late, start, end)
  }

  if late.ms < early.ms { late } else { early }
}

// Whether a stretch that's found later is the one to keep. If it has the same time and end, the two
// differ only by standing for no time, as at a mended hop, and the stretch begins after that.
fn Stretch.replaces(self, leader: Stretch) -> Bool {
  @ms < leader.ms or (@ms == leader.ms and @end == leader.end)
}

// Returns the fastest stretch of exactly `length` that crosses no jump, or none if there isn't one.
// Of equal times, it returns the first to end. The work is linear in the number of samples.
pub fn fastest(samples: [Sample], length: Length) -> Stretch? {
  // It covers exactly the distance, crosses no jump, and counts all the time that passed.
  claim if result is some(best) { is_timed_effort(samples, length, best) }

  // No other stretch is faster, and there's an answer whenever there's a stretch.
  claim every start: Point, end: Point {
    if is_effort(samples, length, start, end) {
      result is some(best) and best.ms <= elapsed_ms(samples, start, end)
    }
  }

  claim never panics
  claim terminates

  if samples.is_empty() { return none }
  is_jump = jumps.find(samples)
  var best: Stretch? = none

  // No step before this one can start a stretch that ends on `last`, or after it.
  var oldest: Size = 0
  for last in 0..samples.size - 1 {
    invariant oldest <= last and is_runnable(samples, oldest, last)
    invariant leads(samples, length, best, 0, last)
    invariant is_out_of_reach(samples, length, oldest, last)

    if is_jump[last] {
      oldest = last + 1
      continue
    }

    // Standing still at either end only adds time.
    if samples[last].mm == samples[last + 1].mm { continue }

    while samples[oldest + 1].mm + length < samples[last].mm {
      decreases last - oldest

      oldest += 1
    }

    for first in oldest..last + 1 {
      invariant leads(samples, length, best, first, last)

      if samples[first].mm + length > samples[last + 1].mm { break }

      found = fastest_on_steps(samples, length, first, last) else continue
      if best is not some(leader) or found.replaces(leader) { best = found }
    }
  }

  best
}

// Adding more running to the end of a recording never makes its best effort slower, or takes it
// away.
pub proof fn more_running_is_never_slower(samples: [Sample], size: Size, length: Length) {
  require size <= samples.size
  claim if fastest(samples[..size], length) is some(before) {
    fastest(samples, length) is some(after) and after.ms <= before.ms
  }

  if fastest(samples[..size], length) is some(before) {
    // The old best is still an effort, since none of its steps has become a jump.
    jumps.later_samples_change_no_jump(samples[..size], samples)
    prove is_effort(samples, length, before.start, before.end)
  }
}

// The clock's time between any two samples inside a best effort is part of it, so no stop is lost.
pub proof fn no_stop_is_left_out(samples: [Sample], length: Length, from: Size, to: Size) {
  claim if fastest(samples, length) is some(best)
      and best.start.step < from <= to <= best.end.step {
    best.ms >= samples[to].ms - samples[from].ms
  }

  if fastest(samples, length) is some(best) and best.start.step < from <= to <= best.end.step {
    runs_forward(samples, best.start.step + 1, from)
    runs_forward(samples, to, best.end.step)
    ends_take_time(samples, best.start, best.end)
  }
}

// Whatever the watch recorded, nobody is credited with a pace under 80 seconds a kilometer.
pub proof fn no_best_is_superhuman(samples: [Sample], length: Length) {
  claim if fastest(samples, length) is some(best) { best.ms * 1_000_000 >= length * 80_000 }

  if fastest(samples, length) is some(best) {
    speed_is_limited(samples, length, best.start, best.end)
  }
}

// Nobody is carried to a best: no pause in it moves the runner over 50 m, however it's sampled.
pub proof fn no_ride_is_counted(samples: [Sample], length: Length, from: Size, to: Size) {
  require from <= to < samples.size, every step in from..to { samples[step].is_paused }
  claim if fastest(samples, length) is some(best)
      and best.start.step <= from
      and to <= best.end.step + 1 {
    samples[to].mm - samples[from].mm <= 50_000
  }

  if is_runnable(samples, from, to) { jumps.a_pause_is_short(samples, from, to) }
}

// Nobody gains a best by losing their signal: one that lies in a single silence of the watch is
// slower than 1:47 a kilometer, however long the silence, and than 2:08 if it's a kilometer or
// more.
pub proof fn no_silence_is_a_sprint(samples: [Sample], length: Length) {
  claim if fastest(samples, length) is some(best) and best.start.step == best.end.step {
    best.ms * 1_000_000 > length * if length >= 1_000_000 { 128_000 } else { 107_000 }
  }

  if fastest(samples, length) is some(best) and best.start.step == best.end.step {
    one_step_takes_time(samples, length, best.start, best.end)
  }
}
