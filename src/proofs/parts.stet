part of parts

// Running that's at least `length` long holds a stretch of exactly that length.
proof fn long_enough_has_stretch(samples: [Sample], length: Int, first: Size, last: Size) {
  require length > 0, first <= last, is_runnable(samples, first, last)
  require samples[last].mm - samples[first].mm >= length
  claim has_stretch(samples, length)
  decreases last - first

  if samples[first].mm == samples[first + 1].mm {
    long_enough_has_stretch(samples, length, first + 1, last)
  } else if samples[last - 1].mm - samples[first].mm >= length {
    long_enough_has_stretch(samples, length, first, last - 1)
  } else {
    start = Point { step: first, mm: samples[first].mm }
    end = Point { step: last - 1, mm: samples[first].mm + length }
    prove is_effort(samples, length, start, end)
  }
}

// Any running with no jump in it can be extended to a whole part.
proof fn fits_in_longest(samples: [Sample], longest: Part, first: Int, last: Int) {
  require is_longest(samples, longest), first <= last, is_runnable(samples, first, last)
  claim samples[last].mm - samples[first].mm <= longest.mm
  decreases samples.size - (last - first)

  if is_runnable(samples, first - 1, first) {
    fits_in_longest(samples, longest, first - 1, last)
  } else if is_runnable(samples, last, last + 1) {
    fits_in_longest(samples, longest, first, last + 1)
  } else {
    // It can grow no further, so it's one of the parts.
    prove is_part(samples, first, last)
  }
}

proof fn longest_part_decides(samples: [Sample], longest: Part, length: Int) {
  require length > 0, is_longest(samples, longest)
  claim has_stretch(samples, length) == (longest.mm >= length)

  if longest.mm >= length {
    long_enough_has_stretch(samples, length, longest.first, longest.last)
  }

  prove every start: Point, end: Point {
    if is_effort(samples, length, start, end) { longest.mm >= length }
  } by {
    fits_in_longest(samples, longest, start.step, end.step + 1)
  }
}

// A run with no jump covers just the distance between its ends.
proof fn covers_its_length(samples: [Sample], last: Int) {
  require last >= 0, is_runnable(samples, 0, last)
  claim covered_mm(samples, last) == samples[last].mm - samples[0].mm
  decreases last

  if last > 0 { covers_its_length(samples, last - 1) }
}

// The steps up to the sample `last` cover at least the gain between any two samples among them.
proof fn covers_any_gain(samples: [Sample], from: Int, to: Int, last: Int) {
  require 0 <= from <= to <= last < samples.size
  claim covered_mm(samples, last) >= samples[to].mm - samples[from].mm
  decreases last

  if last > 0 {
    covers_any_gain(samples, min(from, last - 1), min(to, last - 1), last - 1)
  }
}
