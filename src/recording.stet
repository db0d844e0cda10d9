// What a watch records. A *step* is the way from one sample to the next, and has the first one's
// index. The pace is taken to be steady within a step.

pub const mm_per_km = 1_000_000

// These leave room for Unix times and for a faulty odometer. They also let a time that's
// interpolated at both ends be worked out exactly in an i128.
pub const max_ms = 10_000_000_000_000
pub const max_km = 100_000

pub type Ms = Int where 0 <= it <= max_ms
pub type Mm = Int where 0 <= it <= max_km * mm_per_km

// Mending a hop moves the rest of its run back by up to 25 m, which may happen once a minute. So if
// the watch then starts again from 0, the distance as taken is below zero.
pub const max_hop_mm = 25_000
pub const min_hop_gap_ms = 60_000
pub const max_dropped_mm = (max_ms / min_hop_gap_ms + 1) * max_hop_mm
pub type DroppedMm = Int where 0 <= it <= max_dropped_mm
pub type TakenMm = Int where -max_dropped_mm <= it <= max_km * mm_per_km

// The length of a named distance, in millimeters.
pub type Length = Int where 400_000 <= it <= max_km * mm_per_km

// A distance to compare at. It's whole kilometers, since the older function has no time for any
// other.
pub type Km = Int where 1 <= it <= max_km

pub data Sample {
  ms: Ms,                     // the time on a clock that never pauses
  mm: TakenMm,                // the distance so far, as taken
  is_paused: Bool = false,    // whether the watch's timer is stopped from here to the next sample
  dropped_mm: DroppedMm = 0,  // how much has been taken off the distance for earlier hops
}

// The watch's own distance, with a wobble held. It's what a member is shown as a point in their
// run.
pub fn Sample.watch_mm(self) -> Int { @mm + @dropped_mm }

// Milliseconds and millimeters are read and written as seconds and meters.
pub type Thousandths = Decimal(3)

// Rounds down.
pub fn whole_meters(mm: Int) -> Int { mm.floor_div(1000) }

pub fn decimal_text(thousandths: Int) -> Text {
  "{Thousandths.units(thousandths).text().without_trailing_zeros()}"
}
