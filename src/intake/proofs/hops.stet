part of hops

// `calm_ms` is 60 s after the end of the latest jump before the step, or 0 if there's none.
spec fn is_calm_from(samples: [Sample], step: Int, calm_ms: Int) -> Bool {
  sample = samples.get(step) else return samples.size == 0
  0 <= calm_ms <= sample.ms + 60_000
    and (every earlier in 0..step {
      is_runnable(samples, earlier, earlier + 1) or samples[earlier + 1].ms + 60_000 <= calm_ms
    })
    and (calm_ms == 0 or any earlier in 0..step {
      not is_runnable(samples, earlier, earlier + 1) and samples[earlier + 1].ms + 60_000 == calm_ms
    })
}

proof fn same_hops_drop_alike(samples: [Sample], longer: [Sample], last: Int) {
  require samples.is_prefix_of(longer), last < samples.size
  require every step in 0..last {
    is_to_be_mended(samples, step) == is_to_be_mended(longer, step)
  }

  claim every at in 0..last + 1 { dropped_before(samples, at) == dropped_before(longer, at) }
  decreases last + 1

  if last >= 0 { same_hops_drop_alike(samples, longer, last - 1) }
}

proof fn running_drops_nothing(samples: [Sample], from: Int, to: Int) {
  require from <= to, is_runnable(samples, from, to)
  claim every at in from..to + 1 { dropped_before(samples, at) == dropped_before(samples, from) }
  decreases to - from

  if from < to { running_drops_nothing(samples, from, to - 1) }
}

// Both ends of the step are `back` further back in `taken`, at the same times.
spec fn is_moved_step(samples: [Sample], taken: [Sample], step: Int, back: Int) -> Bool {
  0 <= step < samples.size - 1
    and taken.size == samples.size
    and taken[step].mm == samples[step].mm - back
    and taken[step + 1].mm == samples[step + 1].mm - back
    and taken[step].ms == samples[step].ms
    and taken[step + 1].ms == samples[step + 1].ms
}

// How far along its step a point is, and that step's length and time. None depends on where it
// lies.
spec data Share { along_mm: Int, mm: Int, ms: Int }

spec fn share_at(samples: [Sample], point: Point) -> Share {
  if not is_passed(samples, point) { return Share { along_mm: 0, mm: 0, ms: 0 } }
  (from, to) = (samples[point.step], samples[point.step + 1])
  Share { along_mm: point.mm - from.mm, mm: to.mm - from.mm, ms: to.ms - from.ms }
}

proof fn shares_give_the_time(
  samples: [Sample],
  start: Point,
  end: Point,
  first: Share,
  last: Share,
) {
  require is_passed(samples, start), is_passed(samples, end)
  require first == share_at(samples, start), last == share_at(samples, end)

  spec shares = last.along_mm * last.ms * first.mm - first.along_mm * first.ms * last.mm
  claim elapsed_ms(samples, start, end)
    == samples[end.step].ms - samples[start.step].ms + shares.ceil_div(first.mm * last.mm)
}

proof fn moving_back_keeps_the_time(
  samples: [Sample],
  taken: [Sample],
  back: Int,
  found: Stretch,
  start: Point,
  end: Point,
) {
  require is_passed(samples, found.start), is_passed(samples, found.end)
  require start.step == found.start.step, start.mm == found.start.mm - back
  require end.step == found.end.step, end.mm == found.end.mm - back
  require is_moved_step(samples, taken, start.step, back),
    is_moved_step(samples, taken, end.step, back)
  claim elapsed_ms(taken, start, end) == elapsed_ms(samples, found.start, found.end)

  (first, last) = (share_at(samples, found.start), share_at(samples, found.end))
  shares_give_the_time(samples, found.start, found.end, first, last)
  shares_give_the_time(taken, start, end, first, last)
}
