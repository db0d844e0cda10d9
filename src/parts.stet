// The parts that jumps cut a run into, and whether they cost it a distance.
part proofs/parts

import ./as_taken { Sample }
import ./jumps { Jump, is_runnable }
import ./stretch { Point, is_effort }
import ./units { Length }

// The samples from `first` to `last`. A lone sample is a part of no length.
pub data Part { first: Size, last: Size, mm: Int }

// Why a run has no stretch of a distance that it covers.
pub data Break { longest: Part, jump: Jump }

// No jump lies between these samples, and a jump or an end of the run lies on each side of them.
spec fn is_part(samples: [Sample], first: Int, last: Int) -> Bool {
  0 <= first <= last < samples.size
    and is_runnable(samples, first, last)
    and (first == 0 or not is_runnable(samples, first - 1, first))
    and (last == samples.size - 1 or not is_runnable(samples, last, last + 1))
}

// It's a part of that length. Of those before the sample `end`, none is longer, and no earlier one
// is as long.
spec fn is_longest_before(samples: [Sample], longest: Part, end: Int) -> Bool {
  is_part(samples, longest.first, longest.last)
    and longest.mm == samples[longest.last].mm - samples[longest.first].mm
    and every first: Int, last: Int {
      if is_part(samples, first, last) and last < end {
        mm = samples[last].mm - samples[first].mm
        mm < longest.mm or (mm == longest.mm and longest.first <= first)
      }
    }
}

spec fn is_longest(samples: [Sample], longest: Part) -> Bool {
  is_longest_before(samples, longest, samples.size)
}

// The part is the run's longest, and the jump is a real one that ends it, or that begins it if it's
// the run's last.
pub spec fn is_true_break(samples: [Sample], found: Break) -> Bool {
  longest = found.longest
  step = if longest.last == samples.size - 1 { longest.first - 1 } else { longest.last }
  is_longest(samples, longest)
    and 0 <= step < samples.size - 1
    and not is_runnable(samples, step, step + 1)
    and found.jump == Jump { from: samples[step], to: samples[step + 1] }
}

// How far the steps up to the sample `last` go forward, jumps included.
pub spec fn covered_mm(samples: [Sample], last: Int) -> Int {
  if not (0 < last < samples.size) { return 0 }
  covered_mm(samples, last - 1) + max(samples[last].mm - samples[last - 1].mm, 0)
}

pub spec fn has_stretch(samples: [Sample], length: Int) -> Bool {
  any start: Point, end: Point { is_effort(samples, length, start, end) }
}

// The run covers the distance, but has no stretch of it.
pub spec fn is_broken(samples: [Sample], length: Int) -> Bool {
  covered_mm(samples, samples.size - 1) >= length and not has_stretch(samples, length)
}

pub fn forward_mm(samples: [Sample]) -> i128 {
  claim result == covered_mm(samples, samples.size - 1)

  var total: i128 = 0
  for step in 0..samples.size - 1 { total += max(samples[step + 1].mm - samples[step].mm, 0) }

  total
}

// Of equal parts, it returns the first.
fn longest_part(samples: [Sample]) -> Part {
  require not samples.is_empty()
  claim is_longest(samples, result)
  claim never panics

  is_jump = jumps.find(samples)
  var longest: Part? = none, first: Size = 0
  for last in 0..samples.size {
    invariant first <= last
    invariant if last == samples.size {
      first == last
    } else {
      is_runnable(samples, first, last)
        and (first == 0 or not is_runnable(samples, first - 1, first))
    }

    invariant match longest {
      none => first == 0
      some(leader) => leader.first < first and is_longest_before(samples, leader, last)
    }

    if last < is_jump.size and not is_jump[last] { continue }

    mm = samples[last].mm - samples[first].mm
    if longest is not some(leader) or mm > leader.mm { longest = Part { first, last, mm } }
    first = last + 1
  }

  longest else panic("the last sample ends a part")
}

// Returns none unless the run's forward steps add up to `length`, and no part is that long.
pub fn find_break(samples: [Sample], length: Length) -> Break? {
  claim (result is not none) == is_broken(samples, length)
  claim if result is some(found) { is_true_break(samples, found) and found.longest.mm < length }
  claim never panics

  if forward_mm(samples) < length { return none }
  longest = longest_part(samples)
  proof longest_part_decides(samples, longest, length)
  if longest.mm >= length { return none }

  proof if longest.first == 0 { covers_its_length(samples, longest.last) }
  step = if longest.last < samples.size - 1 { longest.last } else { longest.first - 1 }
  Break { longest, jump: Jump { from: samples[step], to: samples[step + 1] } }
}

// A run that has a stretch of a distance covers that distance.
pub proof fn a_stretch_is_covered(samples: [Sample], length: Int) {
  claim if has_stretch(samples, length) { covered_mm(samples, samples.size - 1) >= length }

  prove every start: Point, end: Point {
    if is_effort(samples, length, start, end) { covered_mm(samples, samples.size - 1) >= length }
  } by {
    covers_any_gain(samples, start.step, end.step + 1, samples.size - 1)
  }
}
