// Finds the legs that don't count as running. Only a leg's own samples and earlier ones decide
// that, so nothing that's recorded later can turn good running into a jump.
import ./recording { Sample }

// 12.5 meters a second, which is just over the top speed of the fastest sprinter.
const max_mm_per_second = 12_500

// Nobody keeps that speed up, so a leg also can't cover more than 100 m and 7 meters a second.
const max_burst_mm = 100_000
const max_lasting_mm_per_ms = 7

// Enough for drifting at a red light, but not for a ride.
const max_mm_per_pause = 50_000

// The two ends of a rejected leg.
pub data Jump { from: Sample, to: Sample }

// How far the leg's pause has gone forward by the end of the leg, or 0 if it isn't paused.
spec fn drifted_mm(samples: [Sample], leg: Int) -> Int {
  if not (0 <= leg < samples.size - 1 and samples[leg].is_paused) { return 0 }
  drifted_mm(samples, leg - 1) + max(samples[leg + 1].mm - samples[leg].mm, 0)
}

// No leg between these two samples goes backward, or faster than 12.5 mm a millisecond, or farther
// than 100 m and 7 mm a millisecond, or forward in a pause that has then gone over 50 m.
pub spec fn is_runnable(samples: [Sample], from: Int, to: Int) -> Bool {
  0 <= from and to < samples.size and every leg in from..to {
    (mm, ms) = (samples[leg + 1].mm - samples[leg].mm, samples[leg + 1].ms - samples[leg].ms)
    0 <= 2 * mm <= 25 * ms
      and mm <= 100_000 + 7 * ms
      and (mm == 0 or drifted_mm(samples, leg) <= 50_000)
  }
}

// The leg goes backward, or forward faster than anyone can run for that long.
fn is_impossible(from: Sample, to: Sample) -> Bool {
  (mm, ms) = (to.mm - from.mm, to.ms - from.ms)
  mm < 0 or mm * 1000 > ms * max_mm_per_second or mm > max_burst_mm + ms * max_lasting_mm_per_ms
}

// Says of each leg whether it's a jump. Give it the whole recording, since a pause's total may
// begin before the legs that matter.
pub fn find(samples: [Sample]) -> List<Bool> {
  claim result.size == max(samples.size - 1, 0)
  claim every leg, is_jump in result { is_jump == not is_runnable(samples, leg, leg + 1) }
  claim never panics

  var found = List<Bool>(), drifted: i128 = 0
  for leg in 0..samples.size - 1 {
    invariant drifted == drifted_mm(samples, leg - 1)

    (from, to) = (samples[leg], samples[leg + 1])
    forward = max(to.mm - from.mm, 0)
    drifted = if from.is_paused { drifted + forward } else { 0 }
    found.push(is_impossible(from, to) or (forward > 0 and drifted > max_mm_per_pause))
  }

  found
}

// Adding samples to the end of a recording never changes which of its legs are jumps.
pub proof fn later_samples_change_no_jump(samples: [Sample], longer: [Sample]) {
  require samples.is_prefix_of(longer)
  claim every leg in 0..samples.size - 1 {
    is_runnable(samples, leg, leg + 1) == is_runnable(longer, leg, leg + 1)
  }
}

// Paused legs in a row with no jump among them go 50 m at most.
pub proof fn a_pause_is_short(samples: [Sample], from: Int, to: Int) {
  require from <= to, is_runnable(samples, from, to)
  require every leg in from..to { samples[leg].is_paused }
  claim samples[to].mm - samples[from].mm <= min(drifted_mm(samples, to - 1), 50_000)
  decreases to - from

  if from < to { a_pause_is_short(samples, from, to - 1) }
}

// A pause's total only depends on how far its own legs go.
pub proof fn same_pauses_drift_alike(samples: [Sample], other: [Sample], last: Int) {
  require samples.size == other.size
  require every leg in 0..samples.size - 1 {
    samples[leg].is_paused == other[leg].is_paused
      and if samples[leg].is_paused {
        samples[leg + 1].mm - samples[leg].mm == other[leg + 1].mm - other[leg].mm
      }
  }

  claim every leg in 0..last + 1 { drifted_mm(samples, leg) == drifted_mm(other, leg) }
  decreases last + 1

  if last >= 0 { same_pauses_drift_alike(samples, other, last - 1) }
}
