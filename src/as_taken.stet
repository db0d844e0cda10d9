// A run's samples as they're *taken*, with wobbles held and hops mended. Every time and length is
// worked out from these. A *step* is the way from one sample to the next, and has the first one's
// index. The pace is taken to be steady within a step.
import ./intake/hops { max_dropped_mm }
import ./units { Ms, max_km, mm_per_km }

// If a watch starts again from 0 after a hop was mended, the distance as taken is below zero.
pub type TakenMm = Int where -max_dropped_mm <= it <= max_km * mm_per_km
pub type DroppedMm = Int where 0 <= it <= max_dropped_mm

pub data Sample {
  ms: Ms,                     // the time on a clock that never pauses
  mm: TakenMm,                // the distance so far, as taken
  is_paused: Bool = false,    // whether the watch's timer is stopped from here to the next sample
  dropped_mm: DroppedMm = 0,  // how much has been taken off the distance for earlier hops
}

// The watch's own distance, with a wobble held. It's how a member is shown a point in their run.
pub fn Sample.watch_mm(self) -> Int { @mm + @dropped_mm }
