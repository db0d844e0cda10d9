// The first stage of a run: what its watch recorded, just as the file has it.
import ../units { Mm, Ms }

pub data Reading {
  ms: Ms,                   // the time on a clock that never pauses
  mm: Mm,                   // the distance so far
  is_paused: Bool = false,  // whether the watch's timer is stopped from here to the next reading
}

pub data RecordedRun { name: Text, readings: List<Reading> }
pub data RecordedMember { name: Text, runs: List<RecordedRun> }
