import ./as_taken { Sample }

// Builds a recording from (seconds, meters) pairs. `paused` lists the steps that the timer skips.
pub fn recorded(points: [(Int, Int)], paused: [Int] = []) -> List<Sample> {
  List.filled_by(points.size, at => Sample {
    ms: points[at].0 * 1000,
    mm: points[at].1 * 1000,
    is_paused: paused.has(at),
  })
}
