import ./as_taken { Sample }
import ./intake/recording { Reading }

// Builds a recording from (seconds, meters) pairs. `paused` lists the steps that the timer skips.
pub fn recorded(points: [(Int, Int)], paused: [Int] = []) -> List<Reading> {
  List.filled_by(points.size, at => Reading {
    ms: points[at].0 * 1000,
    mm: points[at].1 * 1000,
    is_paused: paused.has(at),
  })
}

// Samples at just these readings, with no wobble held and no hop mended.
pub fn as_samples(readings: [Reading]) -> List<Sample> {
  readings.map(reading => Sample { ms: reading.ms, mm: reading.mm, is_paused: reading.is_paused })
}

pub fn sampled(points: [(Int, Int)], paused: [Int] = []) -> List<Sample> {
  as_samples(recorded(points, paused))
}
