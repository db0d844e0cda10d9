// The club's members and their runs, as taken. A run gets here in three stages, each with its own
// types:
//
// 1. Recorded. intake/runs_file.stet reads each row as a `Reading` (intake/recording.stet).
// 2. Held. intake/wobbles.stet adds it to its `HeldRun`, as a `HeldReading`, or refuses it.
// 3. Taken. intake/hops.stet mends the whole run, which gives a `Run` its `Sample`s.
import ./as_taken { Sample }
import ./intake/hops
import ./intake/recording { RecordedMember, RecordedRun }
import ./intake/wobbles { HeldRun }

// `reach_mm` is how far the file's highest reading is past the first, even if it's a wobble.
pub type Run {
  pub readonly name: Text,
  pub readonly samples: List<Sample>,
  pub readonly reach_mm: Int,
}

pub data Member { name: Text, runs: List<Run> }

// This is the only way to make a run, so each has been held and then mended once.
pub fn Run.new(name: Str, held: HeldRun) -> Run {
  claim result.samples == hops.mended(held) and result.reach_mm == held.reach_mm

  Run { name, samples: hops.mended(held), reach_mm: held.reach_mm }
}

pub fn Run.of(recorded: RecordedRun) -> Run { Run(recorded.name, wobbles.hold(recorded.readings)) }

pub fn Member.of(recorded: RecordedMember) -> Member {
  Member { name: recorded.name, runs: recorded.runs.map(run => Run.of(run)) }
}
