// Finds what really happened in the laps that the older function chose. Nothing is proved about
// Python, so its answer is also checked against the recording here.
import ./as_taken { Sample, TakenMm }
import ./jumps { Jump, is_runnable }
import ./laps { FastestLaps }
import ./pauses { paused_ms, timer_between, timer_over_steps }
import ./stretch { Point }
import ./units { Km, mm_per_km }

pub data Audit {
  jump: Jump?,  // the first one that the laps crossed
  ms: Int,      // their time with the pauses put back
}

// The laps aren't in the recording, or didn't take that time on the timer.
pub data WrongLaps {}

// The distance at which a lap begins. Laps count from the first sample.
pub spec fn mark(samples: [Sample], lap: Int) -> Int {
  if samples.size == 0 { 0 } else { samples[0].mm + lap * 1_000_000 }
}

// The first sample that's at least this far, or the number of samples if none is.
pub spec fn reached(samples: [Sample], mm: Int) -> Int {
  samples.find_where(sample => sample.mm >= mm) else samples.size
}

// The step is a jump, and some of it comes after the mark `from` is reached and before `to` is.
pub spec fn is_crossed_jump(samples: [Sample], from: Int, to: Int, step: Int) -> Bool {
  0 <= step < reached(samples, to) < samples.size
    and (step >= reached(samples, from) or samples[step + 1].mm > from)
    and not is_runnable(samples, step, step + 1)
}

spec fn has_no_jump(samples: [Sample], from: Int, to: Int) -> Bool {
  every step in 0..samples.size { not is_crossed_jump(samples, from, to, step) }
}

// `jump` is the first jump between the marks, and is none just when there isn't one.
pub spec fn is_first_jump(samples: [Sample], from: Int, to: Int, jump: Jump?) -> Bool {
  first = jump else return has_no_jump(samples, from, to)
  any step in 0..samples.size - 1 {
    first == Jump { from: samples[step], to: samples[step + 1] }
      and is_crossed_jump(samples, from, to, step)
      and every earlier in 0..step { not is_crossed_jump(samples, from, to, earlier) }
  }
}

// `ms` is less than `error` away from the time that the watch was paused, from when the runner set
// off from the mark `from` until they reached the mark `to`.
pub spec fn is_paused_time(samples: [Sample], from: Int, to: Int, ms: Int, error: Int) -> Bool {
  any start: Point, end: Point {
    start.mm == from
      and start.step == reached(samples, from + 1) - 1
      and end.mm == to
      and end.step == reached(samples, to) - 1
      and paused_ms(samples, start, end).0 - error < ms < paused_ms(samples, start, end).1 + error
  }
}

fn first_to_reach(samples: [Sample], mm: Int) -> Size {
  samples.find_where(sample => sample.mm >= mm) else fail WrongLaps {}
}

fn first_jump(samples: [Sample], first: Size, last: Size) -> Jump? {
  is_jump = jumps.find(samples)
  for step in first..last + 1 {
    if is_jump[step] { return Jump { from: samples[step], to: samples[step + 1] } }
  }

  none
}

pub fn audit(samples: [Sample], km: Km, found: FastestLaps) -> Audit {
  spec from = mark(samples, found.first_lap)
  spec to = mark(samples, found.first_lap + km)

  // A jump is blamed just when the laps have one, and it's their first.
  claim if succeeds { is_first_jump(samples, from, to, result.jump) }

  // The time that's put back is the time that was paused in the laps.
  claim if succeeds {
    is_paused_time(samples, from, to, result.ms - found.timer_ms, 1)
  }

  // Laps with no jump are a stretch too, so the fastest stretch is never slower than they were.
  claim if succeeds and result.jump is none {
    found.timer_ms <= result.ms
      and stretch.fastest(samples, km * 1_000_000) is some(best)
      and best.ms <= result.ms
  }

  origin = samples.first() else fail WrongLaps {}
  start_mm = origin.mm + Int(found.first_lap) * mm_per_km
  end_mm = start_mm + km * mm_per_km

  // A lap begins as soon as its mark is reached, which may be at a sample or partway along a step.
  arrival = first_to_reach(samples, start_mm)
  first = if samples[arrival].mm == start_mm { arrival } else { arrival - 1 }
  departure = first_to_reach(samples, start_mm + 1) - 1
  last = first_to_reach(samples, end_mm) - 1
  jump = first_jump(samples, first, last)

  // A wait at the first mark is part of the laps only while the timer runs. A pause there is no
  // part of the effort, so it isn't put back.
  start = Point { step: departure, mm: TakenMm(start_mm) }
  end = Point { step: last, mm: TakenMm(end_mm) }
  timer_ms = timer_between(samples, start, end)
  if jump is none {
    prove stretch.is_effort(samples, km * 1_000_000, start, end)
    waited_ms = timer_over_steps(samples, first, departure)
    if found.timer_ms != waited_ms + timer_ms { fail WrongLaps {} }
  }

  left_out_ms = Int(stretch.ms_between(samples, start, end)) - timer_ms
  Audit { jump, ms: found.timer_ms + left_out_ms }
}
