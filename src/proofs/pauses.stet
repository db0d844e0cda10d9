part of pauses

// Rounding up a total and a part of it leaves the rest, rounded one way or the other.
proof fn rounding_leaves_the_rest(total: Int, part: Int, rest: Int, divisor: Int, rounded: Int) {
  require divisor > 0, total == part + rest
  require (rounded - 1) * divisor < part <= rounded * divisor
  claim rest.floor_div(divisor) <= total.ceil_div(divisor) - rounded <= rest.ceil_div(divisor)
}

// `timed` is the timer's share of the first and last steps, before it's divided, and `shares` is
// that rounded up.
proof fn rest_is_paused(samples: [Sample], start: Point, end: Point, timed: Int, shares: Int) {
  require is_passed(samples, start), is_passed(samples, end)

  spec a = samples[start.step]
  spec b = samples[start.step + 1]
  spec c = samples[end.step]
  spec d = samples[end.step + 1]
  spec divisor = (b.mm - a.mm) * (d.mm - c.mm)

  require timed
    == (end.mm - c.mm) * timed_ms(c, d) * (b.mm - a.mm)
      - (start.mm - a.mm) * timed_ms(a, b) * (d.mm - c.mm)
  require (shares - 1) * divisor < timed <= shares * divisor

  spec timer = c.ms - a.ms - total_pause_ms(samples, start.step, end.step) + shares
  claim paused_ms(samples, start, end).0
    <= elapsed_ms(samples, start, end) - timer
    <= paused_ms(samples, start, end).1

  total = (end.mm - c.mm) * (d.ms - c.ms) * (b.mm - a.mm)
    - (start.mm - a.mm) * (b.ms - a.ms) * (d.mm - c.mm)
  rest = (end.mm - c.mm) * pause_ms(samples, end.step) * (b.mm - a.mm)
    - (start.mm - a.mm) * pause_ms(samples, start.step) * (d.mm - c.mm)
  rounding_leaves_the_rest(total, timed, rest, divisor, shares)
}

proof fn rounds_to_at_least(numerator: Int, least: Int, divisor: Int) {
  require divisor > 0, numerator >= least * divisor
  claim numerator.floor_div(divisor) >= least
}

proof fn pauses_are_never_negative(samples: [Sample], start: Point, end: Point) {
  require start.mm <= end.mm, is_effort(samples, end.mm - start.mm, start, end)
  claim paused_ms(samples, start, end).0 >= 0

  (a, b) = (samples[start.step], samples[start.step + 1])
  (c, d) = (samples[end.step], samples[end.step + 1])
  inside = (end.mm - c.mm) * pause_ms(samples, end.step) * (b.mm - a.mm)
  outside = (start.mm - a.mm) * pause_ms(samples, start.step) * (d.mm - c.mm)
  divisor = (b.mm - a.mm) * (d.mm - c.mm)
  if start.step < end.step {
    // What's taken off for the first step is at most that step's own pause.
    prove total_pause_ms(samples, start.step + 1, end.step) >= 0
    rounds_to_at_least(inside - outside, -pause_ms(samples, start.step), divisor)
  } else {
    prove inside >= outside
  }
}
