import ./as_taken { Sample }
import ./club { Member, Run }
import ./intake/recording { Reading, RecordedRun }

// Builds a recording from (seconds, meters) pairs. `paused` lists the steps that the timer skips.
pub fn recorded(points: [(Int, Int)], paused: [Int] = []) -> List<Reading> {
  List.filled_by(points.size, at => Reading {
    ms: points[at].0 * 1000,
    mm: points[at].1 * 1000,
    is_paused: paused.has(at),
  })
}

// Samples at just these readings, with no wobble held and no hop mended.
pub fn as_samples(readings: [Reading]) -> List<Sample> {
  readings.map(reading => Sample { ms: reading.ms, mm: reading.mm, is_paused: reading.is_paused })
}

pub fn sampled(points: [(Int, Int)], paused: [Int] = []) -> List<Sample> {
  as_samples(recorded(points, paused))
}

// A recording of that length and time.
pub fn one_step(mm: Int, ms: Int) -> List<Reading> {
  [Reading { ms: 0, mm: 0 }, Reading { ms, mm }]
}

// The run as a file's would be taken, with wobbles held and hops mended.
pub fn run_of(readings: [Reading], name: Str = "Park") -> Run {
  Run.of(RecordedRun { name, readings })
}

// A member with one run, in the park.
pub fn member_of(name: Str, readings: [Reading]) -> Member {
  Member { name, runs: [run_of(readings)] }
}
