// The time on a watch's timer, which stands still while it's paused.
part proofs/pauses

import ./as_taken { Sample }
import ./jumps { is_runnable }
import ./stretch { Point, elapsed_ms, is_effort, is_passed }

spec fn pause_ms(samples: [Sample], step: Int) -> Int {
  if not (0 <= step < samples.size - 1 and samples[step].is_paused) { return 0 }
  samples[step + 1].ms - samples[step].ms
}

spec fn total_pause_ms(samples: [Sample], first: Int, last: Int) -> Int {
  range_list(first, last).sum(step => pause_ms(samples, step))
}

// The time that the watch was paused from one point to the other, rounded down and rounded up: the
// pauses between the starts of their steps, plus the share of the last step's that's inside, less
// the share of the first's that isn't.
pub spec fn paused_ms(samples: [Sample], start: Point, end: Point) -> (Int, Int) {
  if not (is_passed(samples, start) and is_passed(samples, end)) { return (0, 0) }
  (a, b) = (samples[start.step], samples[start.step + 1])
  (c, d) = (samples[end.step], samples[end.step + 1])
  inside = (end.mm - c.mm) * pause_ms(samples, end.step) * (b.mm - a.mm)
  outside = (start.mm - a.mm) * pause_ms(samples, start.step) * (d.mm - c.mm)
  divisor = (b.mm - a.mm) * (d.mm - c.mm)
  whole = total_pause_ms(samples, start.step, end.step)
  (whole + (inside - outside).floor_div(divisor), whole + (inside - outside).ceil_div(divisor))
}

fn timed_ms(from: Sample, to: Sample) -> Int {
  if from.is_paused { 0 } else { to.ms - from.ms }
}

// The timer's time from the sample `first` to the sample `last`.
pub fn timer_over_steps(samples: [Sample], first: Size, last: Size) -> Int {
  require first <= last < samples.size
  claim result == samples[last].ms - samples[first].ms - total_pause_ms(samples, first, last)
  claim if is_runnable(samples, first, last) { result >= 0 }

  var total = 0
  for step in first..last { total += timed_ms(samples[step], samples[step + 1]) }

  total
}

// The timer's time between two points. It's rounded up, as Python's answer is, and only once, at
// the end.
pub fn timer_between(samples: [Sample], start: Point, end: Point) -> Int {
  proved require is_passed(samples, start) and is_passed(samples, end)
  proved require start.step <= end.step and start.mm <= end.mm
  spec paused = paused_ms(samples, start, end)

  // It's the clock's time less the pauses, which never add to it.
  claim paused.0 <= elapsed_ms(samples, start, end) - result <= paused.1
  claim if is_runnable(samples, start.step, end.step + 1) { paused.0 >= 0 }

  (a, b) = (samples[start.step], samples[start.step + 1])
  (c, d) = (samples[end.step], samples[end.step + 1])
  inside = i128(end.mm - c.mm) * timed_ms(c, d) * (b.mm - a.mm)
  outside = i128(start.mm - a.mm) * timed_ms(a, b) * (d.mm - c.mm)
  divisor = i128(b.mm - a.mm) * (d.mm - c.mm)
  shares = (inside - outside).div_round(divisor, :ceiling) else never

  prove if is_runnable(samples, start.step, end.step + 1) { paused.0 >= 0 } by {
    pauses_are_never_negative(samples, start, end)
  }

  proof rest_is_paused(samples, start, end, inside - outside, shares)
  timer_over_steps(samples, start.step, end.step) + Int(shares)
}
