part of stretch

// Dividing keeps two numbers in order.
proof fn rounding_keeps_order(low: Int, high: Int, divisor: Int) {
  require low <= high, divisor > 0
  claim low.ceil_div(divisor) <= high.ceil_div(divisor)
}

proof fn rounds_to_at_most(numerator: Int, most: Int, divisor: Int) {
  require divisor > 0, numerator <= most * divisor
  claim numerator.ceil_div(divisor) <= most
}

// `elapsed_ms` divides this, which changes at a steady rate as both ends slide together.
spec fn shares(samples: [Sample], start: Point, end: Point) -> Int {
  if not (is_passed(samples, start) and is_passed(samples, end)) { return 0 }
  (a, b) = (samples[start.step], samples[start.step + 1])
  (c, d) = (samples[end.step], samples[end.step + 1])
  (end.mm - c.mm) * (d.ms - c.ms) * (b.mm - a.mm)
    - (start.mm - a.mm) * (b.ms - a.ms) * (d.mm - c.mm)
}

spec fn is_time_at(samples: [Sample], point: Point, time: ExactTime) -> Bool {
  if not is_passed(samples, point) { return false }
  (a, b) = (samples[point.step], samples[point.step + 1])
  0 <= time.numerator < time.denominator
    and time.denominator == b.mm - a.mm
    and (time.ms - a.ms) * time.denominator + time.numerator == (point.mm - a.mm) * (b.ms - a.ms)
}

proof fn rounds_past_the_whole(numerator: Int, whole: Int, rest: Int, divisor: Int) {
  require -divisor < rest < divisor, numerator == whole * divisor + rest
  claim numerator.ceil_div(divisor) == whole + Int(rest > 0)
}

// Two fractions differ by less than a millisecond, so one is added just if the end's is larger.
proof fn fractions_decide_the_rounding(
  samples: [Sample],
  start: Point,
  end: Point,
  began: ExactTime,
  ended: ExactTime,
) {
  require is_time_at(samples, start, began), is_time_at(samples, end, ended)

  spec rest = ended.numerator * began.denominator - began.numerator * ended.denominator
  claim elapsed_ms(samples, start, end) == ended.ms - began.ms + Int(rest > 0)

  whole = (ended.ms - samples[end.step].ms) - (began.ms - samples[start.step].ms)
  divisor = began.denominator * ended.denominator
  rounds_past_the_whole(shares(samples, start, end), whole, rest, divisor)
}

// A stretch that lies between two others on the same steps is no faster than both of them.
proof fn an_extreme_is_fastest(
  samples: [Sample],
  early: Stretch,
  late: Stretch,
  start: Point,
  end: Point,
) {
  require is_passed(samples, early.start), is_passed(samples, early.end)
  require is_passed(samples, late.start), is_passed(samples, late.end)
  require is_passed(samples, start), is_passed(samples, end)
  require early.start.step == start.step == late.start.step,
    early.end.step == end.step == late.end.step
  require early.start.mm <= start.mm <= late.start.mm
  require early.end.mm - early.start.mm == end.mm - start.mm == late.end.mm - late.start.mm
  claim elapsed_ms(samples, early.start, early.end) <= elapsed_ms(samples, start, end)
    or elapsed_ms(samples, late.start, late.end) <= elapsed_ms(samples, start, end)

  (a, b) = (samples[start.step], samples[start.step + 1])
  (c, d) = (samples[end.step], samples[end.step + 1])
  rate = (d.ms - c.ms) * (b.mm - a.mm) - (b.ms - a.ms) * (d.mm - c.mm)
  divisor = (b.mm - a.mm) * (d.mm - c.mm)
  here = shares(samples, start, end)
  if rate >= 0 {
    prove here == shares(samples, early.start, early.end) + (start.mm - early.start.mm) * rate
    rounding_keeps_order(shares(samples, early.start, early.end), here, divisor)
  } else {
    prove here == shares(samples, late.start, late.end) + (late.start.mm - start.mm) * -rate
    rounding_keeps_order(shares(samples, late.start, late.end), here, divisor)
  }
}

// Where there's no jump, neither the distance nor the time goes back, and the speed is limited.
proof fn runs_forward(samples: [Sample], from: Int, to: Int) {
  require from <= to, is_runnable(samples, from, to)
  claim 0 <= 2 * (samples[to].mm - samples[from].mm) <= 25 * (samples[to].ms - samples[from].ms)
  decreases to - from

  if from < to { runs_forward(samples, from, to - 1) }
}

// `best` is at least as fast as every effort that ends before the step `last`, or that ends on it
// and starts before the step `first`.
spec fn leads(samples: [Sample], length: Int, best: Stretch?, first: Int, last: Int) -> Bool {
  every start: Point, end: Point {
    if is_effort(samples, length, start, end)
        and (end.step < last or (end.step == last and start.step < first)) {
      best is some(leader) and leader.ms <= elapsed_ms(samples, start, end)
    }
  }
}

// Every step before `oldest` is too far behind the sample `last`, or has a jump between it and
// there.
spec fn is_out_of_reach(samples: [Sample], length: Int, oldest: Int, last: Int) -> Bool {
  every step in 0..oldest {
    if step < last and is_runnable(samples, step, last) {
      samples[step + 1].mm + length < samples[last].mm
    }
  }
}

// If `ms` is enough for `mm`, the same holds of any share of the two.
proof fn share_takes_time(mm: Int, ms: Int, share: Int, scale: Int) {
  require 2 * mm <= 25 * ms, share >= 0, scale >= 0
  claim 2 * (share * mm * scale) <= 25 * (share * ms * scale)
}

proof fn cancel_divisor(numerator: Int, divisor: Int, whole_ms: Int, mm: Int) {
  require divisor > 0, 2 * mm * divisor <= 25 * (numerator + whole_ms * divisor)
  claim 2 * mm <= 25 * (numerator.ceil_div(divisor) + whole_ms)
}

// The parts of its first and last steps that a stretch covers take as long as the speed limit
// demands.
proof fn ends_take_time(samples: [Sample], start: Point, end: Point) {
  require is_effort(samples, end.mm - start.mm, start, end), start.step < end.step
  claim 2 * (samples[start.step + 1].mm - start.mm + end.mm - samples[end.step].mm)
    <= 25 * (elapsed_ms(samples, start, end) - (samples[end.step].ms - samples[start.step + 1].ms))

  (a, b) = (samples[start.step], samples[start.step + 1])
  (c, d) = (samples[end.step], samples[end.step + 1])
  share_takes_time(b.mm - a.mm, b.ms - a.ms, b.mm - start.mm, d.mm - c.mm)
  share_takes_time(d.mm - c.mm, d.ms - c.ms, end.mm - c.mm, b.mm - a.mm)
  divisor = (b.mm - a.mm) * (d.mm - c.mm)
  cancel_divisor(shares(samples, start, end), divisor, b.ms - a.ms, b.mm - start.mm + end.mm - c.mm)
}

proof fn speed_is_limited(samples: [Sample], length: Int, start: Point, end: Point) {
  require length >= 0, is_effort(samples, length, start, end)
  claim 25 * elapsed_ms(samples, start, end) >= 2 * length

  if start.step < end.step {
    // The limit holds on the whole steps between, and on the shares at either end.
    runs_forward(samples, start.step + 1, end.step)
    ends_take_time(samples, start, end)
  } else {
    (a, b) = (samples[start.step], samples[start.step + 1])
    share_takes_time(b.mm - a.mm, b.ms - a.ms, length, b.mm - a.mm)
    cancel_divisor(shares(samples, start, end), (b.mm - a.mm) * (b.mm - a.mm), 0, length)
  }
}

proof fn ends_within_its_steps(samples: [Sample], start: Point, end: Point) {
  require is_effort(samples, end.mm - start.mm, start, end)
  claim elapsed_ms(samples, start, end) <= samples[end.step + 1].ms - samples[start.step].ms

  (a, b) = (samples[start.step], samples[start.step + 1])
  (c, d) = (samples[end.step], samples[end.step + 1])
  divisor = (b.mm - a.mm) * (d.mm - c.mm)
  prove (start.mm - a.mm) * (b.ms - a.ms) * (d.mm - c.mm) >= 0
  rounds_to_at_most(shares(samples, start, end), d.ms - c.ms, divisor)
}

proof fn cancel_step(numerator: Int, divisor: Int, least: Int) {
  require divisor > 0, 7 * numerator >= least * divisor
  claim 7 * numerator.ceil_div(divisor) >= least
}

// The 100 m that any step is allowed are all that a stretch within it gains on 7 meters a second.
proof fn one_step_takes_time(samples: [Sample], length: Int, start: Point, end: Point) {
  require length >= 0, is_effort(samples, length, start, end), start.step == end.step
  claim 7 * elapsed_ms(samples, start, end) >= length - 100_000

  (a, b) = (samples[start.step], samples[start.step + 1])
  (mm, ms) = (b.mm - a.mm, b.ms - a.ms)
  prove 7 * length * ms >= (length - 100_000) * mm
  prove shares(samples, start, end) == length * ms * mm
  cancel_step(shares(samples, start, end), mm * mm, length - 100_000)
}
