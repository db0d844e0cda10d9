// The second stage of a run. Its readings are taken in one at a time. Each *wobble* is held at the
// distance before it, and a reading that can't follow the last one is refused.
import ../as_taken { Sample }
import ../jumps { is_runnable }
import ../units { Mm, Ms }
import ./problems { Problem }
import ./recording { Reading }

// A reading whose distance is the previous one's if it was a wobble.
pub data HeldReading { ms: Ms, mm: Mm, is_paused: Bool }

// A run with its wobbles held, and no hop mended yet. `reach_mm` is how far its highest reading is
// past its first, even if that was a wobble.
pub type HeldRun { pub readonly held: List<HeldReading> = [], pub readonly reach_mm: Int = 0 }
  claim every at in 1..@held.size { @held[at - 1].ms <= @held[at].ms }

pub fn HeldRun.new() -> HeldRun { HeldRun {} }

// The samples that the run would have if every hop were left to cut it.
pub fn HeldRun.unmended(self) -> List<Sample> {
  claim result.size == @held.size and every at, held in @held {
    result[at] == Sample { ms: held.ms, mm: held.mm, is_paused: held.is_paused, dropped_mm: 0 }
  }

  @held.map(held => Sample { ms: held.ms, mm: held.mm, is_paused: held.is_paused })
}

const max_wobble_mm = 10_000
const max_restart_ms = 3_600_000  // A distance that goes back within an hour is only a jump.

fn is_another_outing(previous: HeldReading, reading: Reading) -> Bool {
  previous.mm - reading.mm > max_wobble_mm and reading.ms - previous.ms > max_restart_ms
}

fn is_wobble(previous: HeldReading, reading: Reading) -> Bool {
  (reading.mm - previous.mm).abs() <= max_wobble_mm
    and (reading.mm < previous.mm or reading.ms == previous.ms)
}

// The reading is at most 10 m behind the last one, or at its time and at most 10 m ahead.
spec fn wobbles(before: [HeldReading], reading: Reading) -> Bool {
  last = before.last() else return false
  last.mm - 10_000 <= reading.mm <= last.mm + if reading.ms == last.ms { 10_000 } else { 0 }
}

// Adds a row's reading to the end of the run, and holds it if it's a wobble.
pub fn HeldRun.add(edit self, reading: Reading) {
  spec before = old @held

  // It's refused just if it's earlier than the last, or over 10 m behind it and over an hour later.
  claim fails
    == (before.last() is some(last)
      and (reading.ms < last.ms
        or (reading.mm < last.mm - 10_000 and reading.ms > last.ms + 3_600_000)))

  // The earlier rows stay as they were taken, and only a wobble's distance is ever changed.
  claim if succeeds {
    mm = if wobbles(before, reading) { before[before.size - 1].mm } else { reading.mm }
    @held == before + [HeldReading { ms: reading.ms, mm, is_paused: reading.is_paused }]
  }

  // The reach takes in the reading as it's written.
  claim if succeeds { @reach_mm == max(old @reach_mm, reading.mm - @held[0].mm) }

  // A wobble never breaks a run.
  claim if succeeds and wobbles(before, reading) {
    is_runnable(@unmended(), before.size - 1, before.size)
  }

  var next = HeldReading { ms: reading.ms, mm: reading.mm, is_paused: reading.is_paused }
  if @held.last() is some(previous) {
    if reading.ms < previous.ms { fail Problem.time_goes_back }
    if is_another_outing(previous, reading) { fail Problem.another_outing }
    if is_wobble(previous, reading) { next.mm = previous.mm }
  }

  @held.push(next)
  @reach_mm = max(@reach_mm, reading.mm - @held[0].mm)
}

pub fn hold(readings: [Reading]) -> HeldRun {
  var run = HeldRun()
  for reading in readings { run.add(reading) }
  run
}
