// The group's older way of finding a best, by whole laps. laps.py answers the port, by calling
// legacy/whole_laps.py.
import glue
import ./as_taken { Sample }
import ./units { Km, Ms }

// The fastest laps of a run. Laps count from 0. The time leaves out pauses, and is rounded up.
pub data FastestLaps { first_lap: u32, timer_ms: Ms }

pub port Laps {
  // The three lists have an item for each sample, since flat lists cross quicker than records.
  fastest(ms: [Int], mm: [Int], paused: [Bool], lap_count: Int) readonly -> FastestLaps?
    fails glue.LibraryError
}

// Returns none if the run has too few laps.
pub fn fastest(samples: [Sample], km: Km) -> FastestLaps? {
  Laps.fastest(
    samples.map(sample => Int(sample.ms)),
    samples.map(sample => Int(sample.mm)),
    samples.map(sample => sample.is_paused),
    km,
  )
}
