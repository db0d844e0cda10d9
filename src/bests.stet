// A member's personal best at one distance, by whole laps and by the fastest stretch, and why the
// two differ.
import ./club { Run }
import ./jumps { Jump }
import ./lap_audit { is_first_jump, is_paused_time, mark }
import ./laps { FastestLaps }
import ./stretch { Point, Stretch, elapsed_ms, is_effort, is_timed_effort }
import ./timing { Seconds, official }
import ./units { Km, Length, mm_per_km }

// Why the best by stretch differs from the best by laps. `jump` is the first that the laps crossed,
// `paused` is what they left out, and `gained` is what a new start saves.
pub data Reason { jump: Jump?, paused: Seconds, gained: Seconds }

// `run` is a position in the member's runs. Of equal times, the earlier run's is kept.
pub data LapBest { run: Size, laps: FastestLaps, reason: Reason }
pub data StretchBest { run: Size, stretch: Stretch }

pub fn LapBest.time(self) -> Seconds {
  claim 0 <= result.units * 100 - @laps.timer_ms < 100

  official(@laps.timer_ms)
}

pub fn StretchBest.time(self) -> Seconds {
  claim 0 <= result.units * 100 - @stretch.ms < 100

  official(@stretch.ms)
}

pub data Bests { by_laps: LapBest?, by_stretch: StretchBest? }

// Returns the run that has the fastest laps, and those laps.
fn best_laps(runs: [Run], km: Km) -> (Size, FastestLaps)? {
  var best: (Size, FastestLaps)? = none
  for at, run in runs {
    found = laps.fastest(run.samples, km) else continue
    if best is not some((_, leader)) or found.timer_ms < leader.timer_ms { best = (at, found) }
  }

  best
}

// `best` is a true effort in one of the runs, no effort in any of them is faster, and none in an
// earlier run is as fast.
pub spec fn is_personal_best(runs: [Run], length: Int, best: StretchBest?) -> Bool {
  is_from(runs, length, best) and every at in 0..runs.size { beats(runs, at, length, best) }
}

spec fn is_from(runs: [Run], length: Int, best: StretchBest?) -> Bool {
  if best is some(found) {
    found.run < runs.size and is_timed_effort(runs[found.run].samples, length, found.stretch)
  }
}

spec fn beats(runs: [Run], at: Int, length: Int, best: StretchBest?) -> Bool {
  every start: Point, end: Point {
    if 0 <= at < runs.size and is_effort(runs[at].samples, length, start, end) {
      ms = elapsed_ms(runs[at].samples, start, end)
      best is some(found)
        and (found.stretch.ms < ms or (found.stretch.ms == ms and found.run <= at))
    }
  }
}

pub fn best_stretch(runs: [Run], length: Length) -> StretchBest? {
  claim is_personal_best(runs, length, result)

  var best: StretchBest? = none
  for at, run in runs {
    // `best` is the personal best over the runs so far.
    invariant is_from(runs, length, best)
      and every done in 0..at { beats(runs, done, length, best) }
    invariant if best is some(leader) { leader.run < at }

    found = stretch.fastest(run.samples, length) else continue
    if best is not some(leader) or found.ms < leader.stretch.ms {
      best = StretchBest { run: at, stretch: found }
    }
  }

  best
}

// What the reason blames is in the very laps that were the member's old best: their first jump, and
// the time that was paused in them, to within a tenth of a second.
spec fn blames_the_laps(runs: [Run], km: Int, bests: Bests) -> Bool {
  before = bests.by_laps else return true
  Reason { jump, paused, .. } = before.reason
  if before.run >= runs.size { return false }
  samples = runs[before.run].samples
  from = mark(samples, before.laps.first_lap)
  to = mark(samples, before.laps.first_lap + km)
  is_first_jump(samples, from, to, jump)
    and is_paused_time(samples, from, to, paused.units * 100, 100)
}

// The pauses and the saving account for the whole change, and a new start never costs time. All
// that's ever left to a jump is a time that's slower still, or gone.
spec fn adds_up(bests: Bests) -> Bool {
  before = bests.by_laps else return true
  Reason { jump, paused, gained } = before.reason
  after = bests.by_stretch else return jump is not none and gained == 0
  explained = before.time() + paused - gained
  gained >= 0 and match jump {
    none => paused >= 0 and after.time() == explained
    some(_) => after.time() == explained or (after.time() > explained and gained == 0)
  }
}

pub spec fn has_true_reason(runs: [Run], km: Int, bests: Bests) -> Bool {
  blames_the_laps(runs, km, bests) and adds_up(bests)
}

pub fn compare(runs: [Run], km: Km) -> Bests {
  claim if succeeds { is_personal_best(runs, km * 1_000_000, result.by_stretch) }
  claim if succeeds { result.by_stretch == best_stretch(runs, km * 1_000_000) }
  claim if succeeds { has_true_reason(runs, km, result) }

  by_stretch = best_stretch(runs, km * mm_per_km)
  (run, found) = best_laps(runs, km) else return Bests { by_laps: none, by_stretch }
  audit = lap_audit.audit(runs[run].samples, km, found)
  with_pauses = official(audit.ms)

  // Laps that crossed a jump may be faster than any stretch, and then nothing is saved.
  gained: Seconds = match by_stretch {
    some(after) if after.time() < with_pauses => with_pauses - after.time()
    else => 0
  }

  reason = Reason { jump: audit.jump, paused: with_pauses - official(found.timer_ms), gained }
  Bests { by_laps: LapBest { run, laps: found, reason }, by_stretch }
}

// A member's best never gets slower, or goes away, as they add runs or add to the end of any.
pub proof fn more_running_never_costs_a_best(
  runs: [Run],
  more_runs: [Run],
  length: Length,
  before: StretchBest,
  after: StretchBest?,
) {
  require runs.size <= more_runs.size
  require every at, run in runs { run.samples.is_prefix_of(more_runs[at].samples) }
  require is_personal_best(runs, length, before), is_personal_best(more_runs, length, after)
  claim after is some(best) and best.stretch.ms <= before.stretch.ms

  (start, end) = (before.stretch.start, before.stretch.end)
  jumps.later_samples_change_no_jump(runs[before.run].samples, more_runs[before.run].samples)
  prove is_effort(more_runs[before.run].samples, length, start, end)
  prove elapsed_ms(more_runs[before.run].samples, start, end) == before.stretch.ms
}
