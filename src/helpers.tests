import ./recording { Sample }

// Builds a recording from (seconds, meters) pairs. `paused` lists the legs that the timer skips.
pub fn recorded(points: [(Int, Int)], paused: [Int] = []) -> List<Sample> {
  List.filled_by(points.size, at => Sample {
    ms: points[at].0 * 1000,
    mm: points[at].1 * 1000,
    is_paused: paused.has(at),
  })
}

// One leg of a generated run. Its lengths are multiples of 50 m, so ends often fall on samples.
pub type Move =
  | run(fifties: Few, seconds: Seconds)  // It's a jump if the time is too short.
  | stand(seconds: Seconds)
  | pause(seconds: Seconds)
  | run_paused(fifties: Few, seconds: Seconds)
  | slip_back(fifties: Few)

pub type Few = Int where 1 <= it <= 30
pub type Seconds = Int where 0 <= it <= 400
pub type Moves = List<Move> where it.size <= 40
pub type ShortKm = Int where 1 <= it <= 3

pub fn recording_of(moves: [Move]) -> List<Sample> {
  var points: List<(Int, Int)> = [(7, 150)], paused = List<Int>()
  for leg, move in moves {
    (seconds, meters) = points[leg]
    if move is :pause(_) | :run_paused(_, _) { paused.push(leg) }
    points.push(match move {
      :run(fifties, taken) | :run_paused(fifties, taken) => (seconds + taken, meters + fifties * 50)
      :stand(taken) | :pause(taken) => (seconds + taken, meters)
      :slip_back(fifties) => (seconds + 1, max(meters - fifties * 50, 0))
    })
  }

  recorded(points, paused)
}
