// Finds what really happened in the laps that the older function chose. Nothing is proved about
// Python, so its answer is also checked against the recording here.
import ./jumps { is_jump }
import ./laps { FastestLaps }
import ./pauses { paused_ms, timer_between, timer_over_legs }
import ./recording { Km, Mm, Sample, mm_per_km }
import ./stretch { Point, Stretch, is_runnable }

pub type Audit =
  | crossed_jump(from: Sample, to: Sample)  // the first one, if there are several
  | took(ms: Int)                           // their time with the pauses put back

// The laps aren't in the recording, or didn't take that time on the timer.
pub data WrongLaps {}

// The distance at which a lap begins. Laps count from the first sample.
pub spec fn mark(samples: [Sample], lap: Int) -> Int {
  if samples.size == 0 { 0 } else { samples[0].mm + lap * 1_000_000 }
}

// The first sample that's at least this far, or the number of samples if none is.
pub spec fn reached(samples: [Sample], mm: Int) -> Int {
  samples.find_where(sample => sample.mm >= mm) else samples.size
}

// The leg is a jump, and some of it comes after the mark `from` is reached and before `to` is.
pub spec fn is_crossed_jump(samples: [Sample], from: Int, to: Int, leg: Int) -> Bool {
  0 <= leg < reached(samples, to) < samples.size
    and (leg >= reached(samples, from) or samples[leg + 1].mm > from)
    and not is_runnable(samples, leg, leg + 1)
}

pub spec fn has_no_jump(samples: [Sample], from: Int, to: Int) -> Bool {
  every leg in 0..samples.size { not is_crossed_jump(samples, from, to, leg) }
}

// The two samples are the ends of the first jump between the marks.
pub spec fn is_first_jump(samples: [Sample], from: Int, to: Int, ends: (Sample, Sample)) -> Bool {
  any leg in 0..samples.size - 1 {
    ends == (samples[leg], samples[leg + 1])
      and is_crossed_jump(samples, from, to, leg)
      and every earlier in 0..leg { not is_crossed_jump(samples, from, to, earlier) }
  }
}

// `ms` is less than `error` away from the time that the watch was paused, from when the runner set
// off from the mark `from` until they reached the mark `to`.
pub spec fn is_paused_time(samples: [Sample], from: Int, to: Int, ms: Int, error: Int) -> Bool {
  any start: Point, end: Point {
    start.mm == from
      and start.leg == reached(samples, from + 1) - 1
      and end.mm == to
      and end.leg == reached(samples, to) - 1
      and paused_ms(samples, start, end).0 - error < ms < paused_ms(samples, start, end).1 + error
  }
}

fn first_to_reach(samples: [Sample], mm: Int) -> Size {
  samples.find_where(sample => sample.mm >= mm) else fail WrongLaps {}
}

pub fn audit(samples: [Sample], km: Km, found: FastestLaps) -> Audit {
  spec from = mark(samples, found.first_lap)
  spec to = mark(samples, found.first_lap + km)

  // A jump is blamed just when the laps have one, and it's their first.
  claim if succeeds {
    match result {
      :crossed_jump(before, after) => is_first_jump(samples, from, to, (before, after))
      :took(_) => has_no_jump(samples, from, to)
    }
  }

  // The time that's put back is the time that was paused in the laps.
  claim if succeeds and result is :took(ms) {
    is_paused_time(samples, from, to, ms - found.timer_ms, 1)
  }

  // Laps with no jump are a stretch too, so the fastest stretch is never slower than they were.
  claim if succeeds and result is :took(ms) {
    found.timer_ms <= ms and stretch.fastest(samples, km) is some(best) and best.ms <= ms
  }

  origin = samples.first() else fail WrongLaps {}
  start_mm = origin.mm + Int(found.first_lap) * mm_per_km
  end_mm = start_mm + km * mm_per_km

  // A lap begins as soon as its mark is reached, which may be at a sample or partway along a leg.
  arrival = first_to_reach(samples, start_mm)
  first = if samples[arrival].mm == start_mm { arrival } else { arrival - 1 }
  departure = first_to_reach(samples, start_mm + 1) - 1
  last = first_to_reach(samples, end_mm) - 1
  for leg in first..last + 1 {
    if is_jump(samples[leg], samples[leg + 1]) {
      return :crossed_jump(samples[leg], samples[leg + 1])
    }
  }

  // A wait at the first mark is part of the laps only while the timer runs. A pause there is no
  // part of the effort, so it isn't put back.
  waited_ms = timer_over_legs(samples, first, departure)
  start = Point { leg: departure, mm: Mm(start_mm) }
  end = Point { leg: last, mm: Mm(end_mm) }
  prove stretch.is_effort(samples, km * 1_000_000, start, end)
  if found.timer_ms != waited_ms + timer_between(samples, start, end) { fail WrongLaps {} }
  :took(waited_ms + Stretch.between(samples, start, end).ms)
}
