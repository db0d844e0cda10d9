// Finds the steps that don't count as running. Only a step's own samples and earlier ones decide
// that, so nothing that's recorded later can turn good running into a jump.
import ./as_taken { Sample }

// 12.5 meters a second, which is just over the top speed of the fastest sprinter.
const max_mm_per_second = 12_500

// Nobody keeps that speed up, so a step also can't cover more than 100 m and 7 meters a second.
const max_burst_mm = 100_000
const max_lasting_mm_per_ms = 7

// Enough for drifting at a red light, but not for a ride.
const max_mm_per_pause = 50_000

// The two ends of a rejected step.
pub data Jump { from: Sample, to: Sample }

// How far the step's pause has gone forward by the end of the step, or 0 if it isn't paused.
spec fn drifted_mm(samples: [Sample], step: Int) -> Int {
  if not (0 <= step < samples.size - 1 and samples[step].is_paused) { return 0 }
  drifted_mm(samples, step - 1) + max(samples[step + 1].mm - samples[step].mm, 0)
}

// No step between these two samples goes backward, or faster than 12.5 mm a millisecond, or farther
// than 100 m and 7 mm a millisecond, or forward in a pause that has then gone over 50 m.
pub spec fn is_runnable(samples: [Sample], from: Int, to: Int) -> Bool {
  0 <= from and to < samples.size and every step in from..to {
    (mm, ms) = (samples[step + 1].mm - samples[step].mm, samples[step + 1].ms - samples[step].ms)
    0 <= 2 * mm <= 25 * ms
      and mm <= 100_000 + 7 * ms
      and (mm == 0 or drifted_mm(samples, step) <= 50_000)
  }
}

// The step goes backward, or forward faster than anyone can run for that long.
fn is_impossible(from: Sample, to: Sample) -> Bool {
  (mm, ms) = (to.mm - from.mm, to.ms - from.ms)
  mm < 0 or mm * 1000 > ms * max_mm_per_second or mm > max_burst_mm + ms * max_lasting_mm_per_ms
}

// Says of each step whether it's a jump. Give it the whole recording, since a pause's total may
// begin before the steps that matter.
pub fn find(samples: [Sample]) -> List<Bool> {
  claim result.size == max(samples.size - 1, 0)
  claim every step, is_jump in result { is_jump == not is_runnable(samples, step, step + 1) }
  claim never panics

  var found = List<Bool>(), drifted: i128 = 0
  for step in 0..samples.size - 1 {
    invariant drifted == drifted_mm(samples, step - 1)

    (from, to) = (samples[step], samples[step + 1])
    forward = max(to.mm - from.mm, 0)
    drifted = if from.is_paused { drifted + forward } else { 0 }
    found.push(is_impossible(from, to) or (forward > 0 and drifted > max_mm_per_pause))
  }

  found
}

// Adding samples to the end of a recording never changes which of its steps are jumps.
pub proof fn later_samples_change_no_jump(samples: [Sample], longer: [Sample]) {
  require samples.is_prefix_of(longer)
  claim every step in 0..samples.size - 1 {
    is_runnable(samples, step, step + 1) == is_runnable(longer, step, step + 1)
  }
}

// Paused steps in a row with no jump among them go 50 m at most.
pub proof fn a_pause_is_short(samples: [Sample], from: Int, to: Int) {
  require from <= to, is_runnable(samples, from, to)
  require every step in from..to { samples[step].is_paused }
  claim samples[to].mm - samples[from].mm <= min(drifted_mm(samples, to - 1), 50_000)
  decreases to - from

  if from < to { a_pause_is_short(samples, from, to - 1) }
}

// A pause's total only depends on how far its own steps go.
pub proof fn same_pauses_drift_alike(samples: [Sample], other: [Sample], last: Int) {
  require samples.size == other.size
  require every step in 0..samples.size - 1 {
    samples[step].is_paused == other[step].is_paused
      and if samples[step].is_paused {
        samples[step + 1].mm - samples[step].mm == other[step + 1].mm - other[step].mm
      }
  }

  claim every step in 0..last + 1 { drifted_mm(samples, step) == drifted_mm(other, step) }
  decreases last + 1

  if last >= 0 { same_pauses_drift_alike(samples, other, last - 1) }
}
