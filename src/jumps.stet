// Finds the legs that nobody could have run. Only a leg's own two samples decide that, so nothing
// that's recorded later can turn good running into a jump.
import ./recording { Sample }

// 12.5 meters a second, which is just over the top speed of the fastest sprinter.
const max_mm_per_second = 12_500

// The two ends of a rejected leg.
pub data Jump { from: Sample, to: Sample }

// A leg is rejected if it goes backward, or forward faster than anyone can run.
pub fn is_jump(from: Sample, to: Sample) -> Bool {
  to.mm < from.mm or (to.mm - from.mm) * 1000 > (to.ms - from.ms) * max_mm_per_second
}

test "the limit itself is possible" {
  start = Sample { ms: 1000, mm: 1000 }
  expect not is_jump(start, Sample { ms: 2000, mm: 13_500 })
  expect is_jump(start, Sample { ms: 2000, mm: 13_501 })
}

test "standing still is possible, but moving backward or in no time isn't" {
  start = Sample { ms: 1000, mm: 1000 }
  expect not is_jump(start, Sample { ms: 9000, mm: 1000 })
  expect not is_jump(start, start)
  expect is_jump(start, Sample { ms: 9000, mm: 999 })
  expect is_jump(start, Sample { ms: 1000, mm: 1001 })
}
