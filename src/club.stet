// The club's members and their runs.
import ./as_taken { Sample }
import ./intake/hops
import ./intake/problems { Problem }
import ./intake/recording { Reading, RecordedMember, RecordedRun }
import ./jumps { is_runnable }

pub data Run {
  name: Text,
  samples: List<Sample> = [],
  reach_mm: Int = 0,  // how far the file's highest reading is past the first, even if it's a wobble
}

pub data Member { name: Text, runs: List<Run> = [] }

const max_wobble_mm = 10_000
const max_restart_ms = 3_600_000  // A distance that goes back within an hour is only a jump.

fn is_another_outing(previous: Sample, reading: Reading) -> Bool {
  previous.mm - reading.mm > max_wobble_mm and reading.ms - previous.ms > max_restart_ms
}

fn is_wobble(previous: Sample, reading: Reading) -> Bool {
  (reading.mm - previous.mm).abs() <= max_wobble_mm
    and (reading.mm < previous.mm or reading.ms == previous.ms)
}

// The reading is at most 10 m behind the last sample, or at its time and at most 10 m ahead.
spec fn wobbles(samples: [Sample], reading: Reading) -> Bool {
  last = samples.last() else return false
  last.mm - 10_000 <= reading.mm <= last.mm + if reading.ms == last.ms { 10_000 } else { 0 }
}

// Adds a row's reading to the end of the run, and holds it if it's a wobble.
pub fn Run.add(edit self, reading: Reading) {
  spec before = old @samples

  // It's refused just if it's earlier than the last, or over 10 m behind it and over an hour later.
  claim fails
    == (before.last() is some(last)
      and (reading.ms < last.ms
        or (reading.mm < last.mm - 10_000 and reading.ms > last.ms + 3_600_000)))

  // The earlier rows stay as they were taken, and only a wobble's distance is ever changed.
  claim if succeeds {
    mm = if wobbles(before, reading) { before[before.size - 1].mm } else { reading.mm }
    @samples == before + [Sample { ms: reading.ms, mm, is_paused: reading.is_paused }]
  }

  // The reach takes in the reading as it's written.
  claim if succeeds { @reach_mm == max(old @reach_mm, reading.mm - @samples[0].mm) }

  // A wobble never breaks a run.
  claim if succeeds and wobbles(before, reading) {
    is_runnable(@samples, before.size - 1, before.size)
  }

  var sample = Sample { ms: reading.ms, mm: reading.mm, is_paused: reading.is_paused }
  if @samples.last() is some(previous) {
    if reading.ms < previous.ms { fail Problem.time_goes_back }
    if is_another_outing(previous, reading) { fail Problem.another_outing }
    if is_wobble(previous, reading) { sample.mm = previous.mm }
  }

  @samples.push(sample)
  @reach_mm = max(@reach_mm, reading.mm - @samples[0].mm)
}

pub fn Run.of(recorded: RecordedRun) -> Run {
  var run = Run { name: recorded.name }
  for reading in recorded.readings { run.add(reading) }
  Run { ..run, samples: hops.mended(run.samples) }
}

pub fn Member.of(recorded: RecordedMember) -> Member {
  Member { name: recorded.name, runs: recorded.runs.map(run => Run.of(run)) }
}
