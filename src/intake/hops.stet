// The third stage of a run, which mends its hops. A *hop* is a small jump forward, as when a watch
// catches up after a bridge.
part proofs/hops

import ../as_taken { Sample }
import ../jumps { is_runnable }
import ../stretch { Point, Stretch, elapsed_ms, fastest, is_effort, is_passed, watch_mm }
import ../units { Length, max_ms }
import ./wobbles { HeldRun }

const max_hop_mm = 25_000
const min_hop_gap_ms = 60_000

// The most that mending can move a sample back, which is the longest hop once a minute.
pub const max_dropped_mm = (max_ms / min_hop_gap_ms + 1) * max_hop_mm

spec fn step_mm(samples: [Sample], step: Int) -> Int {
  if 0 <= step < samples.size - 1 { samples[step + 1].mm - samples[step].mm } else { 0 }
}

// The step is a jump that goes forward by at most 25 m, and isn't paused.
spec fn is_hop(samples: [Sample], step: Int) -> Bool {
  0 < step_mm(samples, step) <= 25_000
    and not samples[step].is_paused
    and not is_runnable(samples, step, step + 1)
}

// No earlier jump, mended or not, ended less than 60 s before the hop began.
spec fn is_to_be_mended(samples: [Sample], step: Int) -> Bool {
  is_hop(samples, step) and every earlier in 0..step {
    is_runnable(samples, earlier, earlier + 1)
      or samples[step].ms - samples[earlier + 1].ms >= 60_000
  }
}

// The lengths of the hops that are mended before the sample `at`.
spec fn dropped_before(samples: [Sample], at: Int) -> Int {
  if at <= 0 { return 0 }
  hop_mm = if is_to_be_mended(samples, at - 1) { step_mm(samples, at - 1) } else { 0 }
  dropped_before(samples, at - 1) + hop_mm
}

// The sample is further back by the hops before it, and nothing else about it has changed.
spec fn is_moved_back(samples: [Sample], taken: [Sample], at: Int) -> Bool {
  0 <= at < samples.size
    and taken.size == samples.size
    and taken[at].mm == samples[at].mm - dropped_before(samples, at)
    and taken[at].dropped_mm == dropped_before(samples, at)
    and taken[at].ms == samples[at].ms
    and taken[at].is_paused == samples[at].is_paused
}

// Takes each mended hop's meters off every sample after it. Whether a hop is mended can't depend on
// what follows it, or adding rows to a run could take its best away.
pub fn mended(run: HeldRun) -> List<Sample> {
  spec samples = run.unmended()

  // The dropped meters add up. A run with no hop to mend is left just as it is.
  claim every at in 0..samples.size { is_moved_back(samples, result, at) }
  claim result == samples or any step in 0..samples.size { is_to_be_mended(samples, step) }

  // Each sample still knows where the watch had it.
  claim every at, sample in samples { result[at].watch_mm() == sample.mm }

  // No time is taken out of the run.
  claim result.size == samples.size and every at, sample in samples {
    result[at].ms == sample.ms and result[at].is_paused == sample.is_paused
  }

  // A step that changes was a hop, and none of its meters are left to count.
  claim every step in 0..samples.size {
    step_mm(result, step) == step_mm(samples, step)
      or (is_hop(samples, step) and step_mm(result, step) == 0)
  }

  claim never panics

  var taken = run.unmended(), dropped_mm = 0
  is_jump = jumps.find(taken)
  var calm_ms = 0  // A hop is mended if it begins at this time or later.
  for step in 0..is_jump.size {
    invariant dropped_mm == dropped_before(samples, step)
    invariant is_calm_from(samples, step, calm_ms)
    invariant 0 <= dropped_mm <= calm_ms / min_hop_gap_ms * max_hop_mm
    invariant every at in 0..samples.size {
      if at <= step { is_moved_back(samples, taken, at) } else { taken[at] == samples[at] }
    }

    (from, to) = (run.held[step], run.held[step + 1])
    if is_jump[step] {
      is_small = 0 < to.mm - from.mm <= max_hop_mm and not from.is_paused
      if is_small and from.ms >= calm_ms { dropped_mm += to.mm - from.mm }
      calm_ms = to.ms + min_hop_gap_ms
    }

    taken[step + 1] = Sample { ..taken[step + 1], mm: to.mm - dropped_mm, dropped_mm }
  }

  taken
}

// A mended step is no longer a jump. Every other jump still cuts the run, and there's no new one.
pub proof fn only_mended_hops_stop_being_jumps(run: HeldRun) {
  spec samples = run.unmended()
  claim every step in 0..samples.size - 1 {
    is_runnable(mended(run), step, step + 1)
      == (is_runnable(samples, step, step + 1) or is_to_be_mended(samples, step))
  }

  jumps.same_pauses_drift_alike(samples, mended(run), samples.size - 2)
}

// A point in a mended run is as far along its step as the watch had the runner, so it's never below
// zero.
pub proof fn a_point_is_on_the_watch(run: HeldRun, point: Point) {
  require is_passed(mended(run), point)

  spec samples = run.unmended()
  spec shown_mm = watch_mm(mended(run), point)
  claim 0 <= samples[point.step].mm <= shown_mm <= samples[point.step + 1].mm
  claim shown_mm - samples[point.step].mm == point.mm - mended(run)[point.step].mm
}

// Adding samples to the end of a run never changes how the earlier ones are taken, so it never
// makes the best slower or takes it away.
pub proof fn later_samples_undo_no_mending(run: HeldRun, longer: HeldRun, length: Length) {
  require run.held.is_prefix_of(longer.held)
  claim mended(run).is_prefix_of(mended(longer))
  claim if fastest(mended(run), length) is some(before) {
    fastest(mended(longer), length) is some(after) and after.ms <= before.ms
  }

  jumps.later_samples_change_no_jump(run.unmended(), longer.unmended())
  same_hops_drop_alike(run.unmended(), longer.unmended(), run.held.size - 1)
  stretch.more_running_is_never_slower(mended(longer), run.held.size, length)
}

// Nobody is worse off for a mended hop: it never makes a best slower, or takes it away.
pub proof fn mending_never_costs_a_best(run: HeldRun, length: Length) {
  spec samples = run.unmended()
  claim if fastest(samples, length) is some(before) {
    fastest(mended(run), length) is some(after) and after.ms <= before.ms
  }

  if fastest(samples, length) is some(before) {
    // No hop lies within the old best, so both of its ends move alike.
    running_drops_nothing(samples, before.start.step, before.end.step + 1)
    back = dropped_before(samples, before.start.step)
    prove is_moved_step(samples, mended(run), before.start.step, back)
    prove is_moved_step(samples, mended(run), before.end.step, back)
    start = Point { step: before.start.step, mm: before.start.mm - back }
    end = Point { step: before.end.step, mm: before.end.mm - back }
    only_mended_hops_stop_being_jumps(run)
    prove is_effort(mended(run), length, start, end)
    moving_back_keeps_the_time(samples, mended(run), back, before, start, end)
  }
}
