// Runs that are made from drawn values, for the tests that take parameters.
import ./as_taken { Sample }
import ./helpers { as_samples, recorded }
import ./intake/recording { Reading }

// One step of a generated run. Its lengths are multiples of 50 m, so ends often fall on samples.
pub type Move =
  | run(fifties: Few, seconds: MoveSeconds)  // It's a jump if the time is too short.
  | stand(seconds: MoveSeconds)
  | pause(seconds: MoveSeconds)
  | run_paused(fifties: Few, seconds: MoveSeconds)
  | slip_back(fifties: Few)

pub type Few = Int where 1 <= it <= 30
pub type MoveSeconds = Int where 0 <= it <= 400
pub type Moves = List<Move> where it.size <= 40
pub type ShortKm = Int where 1 <= it <= 3
pub type Fifties = Int where 8 <= it <= 60  // a distance from 400 m to 3 km

pub fn recording_of(moves: [Move]) -> List<Reading> {
  var points: List<(Int, Int)> = [(7, 150)], paused = List<Int>()
  for step, move in moves {
    (seconds, meters) = points[step]
    if move is :pause(_) | :run_paused(_, _) { paused.push(step) }
    points.push(match move {
      :run(fifties, lasted) | :run_paused(fifties, lasted) =>
        (seconds + lasted, meters + fifties * 50)
      :stand(lasted) | :pause(lasted) => (seconds + lasted, meters)
      :slip_back(fifties) => (seconds + 1, max(meters - fifties * 50, 0))
    })
  }

  recorded(points, paused)
}

pub fn samples_of(moves: [Move]) -> List<Sample> { as_samples(recording_of(moves)) }

// A step is given the least time that its length allows, and more. A pause may only go 50 m.
pub fn without_jumps(moves: Moves) -> Moves {
  var possible = List<Move>(), has_drifted = false
  for move in moves {
    possible.push(match move {
      :run_paused(_, seconds) if not has_drifted => :run_paused(1, max(seconds, 4))
      :run(fifties, seconds) | :run_paused(fifties, seconds) =>
        :run(fifties, min(seconds + max(4 * fifties, (50 * fifties - 100).ceil_div(7)), 400))
      :slip_back(fifties) => :run(fifties, 13 * fifties)
      :stand(_) | :pause(_) => move
    })

    if move is not :pause(_) { has_drifted = possible.last() is some(:run_paused(_, _)) }
  }

  Moves(possible)
}

// An extra reading near one of a recording's own. Only one that isn't ahead can come later.
pub data Wobble { after: u8, mm: WobbleMm, seconds: MoveSeconds, is_paused: Bool }
pub type WobbleMm = Int where -10_000 <= it <= 10_000
pub type Wobbles = List<Wobble> where it.size <= 8

pub fn with_wobbles(run: [Reading], wobbles: [Wobble]) -> List<Reading> {
  var readings = List<Reading>(), delay_ms = 0
  for at, reading in run {
    readings.push(Reading { ..reading, ms: reading.ms + delay_ms })
    for wobble in wobbles.filter(wobble => Int(wobble.after) % run.size == at) {
      if wobble.mm <= 0 { delay_ms += wobble.seconds * 1000 }
      readings.push(Reading {
        ms: reading.ms + delay_ms,
        mm: max(reading.mm + wobble.mm, 0),
        is_paused: wobble.is_paused,
      })
    }
  }

  readings
}

// An extra step after one of a run's readings. It's too fast to be running, and no wobble.
pub data Hop { after: u8, meters: HopMeters, takes_a_second: Bool }
pub type HopMeters = Int where 13 <= it <= 25
pub type Hops = List<Hop> where it.size <= 3

pub fn with_hops(run: [Reading], hops: [Hop]) -> List<Reading> {
  var readings = copy run
  for hop in hops {
    at = Int(hop.after) % readings.size
    readings.insert(at, Reading { ..readings[at], is_paused: false })
    for edit later in readings[at + 1..] {
      later.mm += hop.meters * 1000
      if hop.takes_a_second { later.ms += 1000 }
    }
  }

  readings
}
