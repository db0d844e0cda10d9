// Mends a *hop*, which is a small jump forward, as when a watch catches up after a bridge.
part proofs/hops

import ./jumps { is_runnable }
import ./recording { Length, Sample, max_hop_mm }
import ./stretch { Point, Stretch, elapsed_ms, fastest, is_effort, is_passed }

spec fn leg_mm(samples: [Sample], leg: Int) -> Int {
  if 0 <= leg < samples.size - 1 { samples[leg + 1].mm - samples[leg].mm } else { 0 }
}

// The leg is a jump that goes forward by at most 25 m, and isn't paused.
spec fn is_hop(samples: [Sample], leg: Int) -> Bool {
  0 < leg_mm(samples, leg) <= 25_000
    and not samples[leg].is_paused
    and not is_runnable(samples, leg, leg + 1)
}

spec fn is_to_be_mended(samples: [Sample], leg: Int) -> Bool {
  is_hop(samples, leg) and is_runnable(samples, 0, leg)
}

// The samples after the leg are its length further back, and nothing else has changed.
spec fn is_moved_back(samples: [Sample], leg: Int, taken: [Sample]) -> Bool {
  taken.size == samples.size and every at, sample in samples {
    taken[at].mm == sample.mm - (if at > leg { leg_mm(samples, leg) } else { 0 })
      and taken[at].ms == sample.ms
      and taken[at].is_paused == sample.is_paused
  }
}

// Only a run's first jump is mended. That can't depend on whether another jump follows, or adding
// rows to a run could take its best away.
fn leg_to_mend(samples: [Sample]) -> Size? {
  claim every leg in 0..samples.size { is_to_be_mended(samples, leg) == (result == leg) }
  claim if result is some(leg) { is_to_be_mended(samples, leg) }

  leg = try jumps.find(samples).find(true)
  (from, to) = (samples[leg], samples[leg + 1])
  if 0 < to.mm - from.mm <= max_hop_mm and not from.is_paused { leg } else { none }
}

// Takes the hop's meters off every sample after it. Give it a whole run, with its wobbles held.
pub fn mended(samples: [Sample]) -> List<Sample> {
  require samples.all(sample => sample.mm >= 0)

  // A hop is mended if it's the first jump. Any other run is left just as it is.
  claim every leg in 0..samples.size {
    if is_to_be_mended(samples, leg) { is_moved_back(samples, leg, result) }
  }

  claim result == samples or any leg in 0..samples.size { is_to_be_mended(samples, leg) }

  // No time is taken out of the run.
  claim result.size == samples.size and every at, sample in samples {
    result[at].ms == sample.ms and result[at].is_paused == sample.is_paused
  }

  // A leg that changes was a hop, and none of its meters are left to count.
  claim every leg in 0..samples.size {
    leg_mm(result, leg) == leg_mm(samples, leg)
      or (is_hop(samples, leg) and leg_mm(result, leg) == 0)
  }

  claim never panics

  var taken = copy samples
  leg = leg_to_mend(samples) else return taken
  hop_mm = samples[leg + 1].mm - samples[leg].mm
  for at in leg + 1..taken.size { taken[at].mm -= hop_mm }

  taken
}

// The mended leg is no longer a jump, unless its time goes back, which no file may have. Every
// other jump still cuts the run, and there's no new one.
pub proof fn only_the_hop_stops_being_a_jump(samples: [Sample]) {
  require samples.all(sample => sample.mm >= 0)
  claim every leg in 0..samples.size - 1 {
    is_runnable(mended(samples), leg, leg + 1)
      == (is_runnable(samples, leg, leg + 1)
        or (is_to_be_mended(samples, leg) and samples[leg].ms <= samples[leg + 1].ms))
  }

  jumps.same_pauses_drift_alike(samples, mended(samples), samples.size - 2)
}

// Adding samples to the end of a run never changes how the earlier ones are taken, so it never
// makes the best slower or takes it away.
pub proof fn later_samples_undo_no_mending(samples: [Sample], longer: [Sample], length: Length) {
  require samples.is_prefix_of(longer), longer.all(sample => sample.mm >= 0)
  claim mended(samples).is_prefix_of(mended(longer))
  claim if fastest(mended(samples), length) is some(before) {
    fastest(mended(longer), length) is some(after) and after.ms <= before.ms
  }

  jumps.later_samples_change_no_jump(samples, longer)
  prove every leg in 0..samples.size - 1 {
    is_to_be_mended(samples, leg) == is_to_be_mended(longer, leg)
  }

  stretch.more_running_is_never_slower(mended(longer), samples.size, length)
}

// Nobody is worse off for a mended hop: it never makes a best slower, or takes it away.
pub proof fn mending_never_costs_a_best(samples: [Sample], length: Length) {
  require samples.all(sample => sample.mm >= 0)
  claim if fastest(samples, length) is some(before) {
    fastest(mended(samples), length) is some(after) and after.ms <= before.ms
  }

  if fastest(samples, length) is some(before) and leg_to_mend(samples) is some(leg) {
    // The old best lies on one side of the hop, so both of its ends move alike.
    back = if before.start.leg > leg { leg_mm(samples, leg) } else { 0 }
    start = Point { leg: before.start.leg, mm: before.start.mm - back }
    end = Point { leg: before.end.leg, mm: before.end.mm - back }
    only_the_hop_stops_being_a_jump(samples)
    prove is_effort(mended(samples), length, start, end)
    moving_back_keeps_the_time(samples, leg, mended(samples), before, start, end)
  }
}
