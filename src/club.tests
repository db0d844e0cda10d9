// The three stages together, from a file's rows to the samples as taken.
import ./generators {
  HopMeters, Hops, MoveSeconds, Moves, ShortKm, Wobbles, recording_of, with_hops, with_wobbles,
}
import ./intake/recording { Reading }
import ./intake/runs_file { taken }
import ./model
import ./stretch

test "another row changes no earlier one, and costs no best" (
  moves: Moves,
  wobbles: Wobbles,
  hops: Hops,
  km: ShortKm,
) {
  readings = with_wobbles(with_hops(recording_of(moves), hops), wobbles)
  for size in 1..readings.size {
    (before, after) = (taken(readings[..size]), taken(readings[..size + 1]))
    expect after[..size] == before
    best = stretch.fastest(before, km * 1_000_000) else continue
    expect stretch.fastest(after, km * 1_000_000) is some(later) and later.ms <= best.ms
  }
}

// A step so short that it's often a wobble, a hop or a jump, or just beside being one. One that
// waits takes 58 s longer, so that jumps are often about a minute apart.
data Twitch { ms: TwitchMs, mm: TwitchMm, is_paused: Bool, waits: Bool }
type TwitchMs = Int where 0 <= it <= 3000
type TwitchMm = Int where -15_000 <= it <= 30_000
type Twitches = List<Twitch> where it.size <= 12

test "short steps are taken as the model takes them" (twitches: Twitches) {
  var readings = List<Reading>(), ms = 0, mm = 0
  for twitch in twitches {
    readings.push(Reading { ms, mm, is_paused: twitch.is_paused })
    ms += twitch.ms + if twitch.waits { 58_000 } else { 0 }
    mm = max(mm + twitch.mm, 0)
  }

  readings.push(Reading { ms, mm })
  expect taken(readings) == model.as_taken(readings)
}

// A hop of a second, after a minute or more at 4 m/s.
data Bridge { extra_seconds: MoveSeconds, meters: HopMeters }
type Bridges = List<Bridge> where it.size <= 20

test "whatever came before, bridges a minute apart cost a race only their own time" (
  warm_up: Moves,
  bridges: Bridges,
) {
  var readings = recording_of(warm_up), race_mm = 0
  start = readings[readings.size - 1]
  var ms = start.ms, mm = start.mm
  for bridge in bridges {
    running_ms = (60 + bridge.extra_seconds) * 1000
    readings.push(Reading { ms: ms + running_ms, mm: mm + 4 * running_ms })
    ms += running_ms + 1000
    mm += 4 * running_ms + bridge.meters * 1000
    readings.push(Reading { ms, mm })
    race_mm += 4 * running_ms
  }

  readings.push(Reading { ms: ms + 100_000, mm: mm + 400_000 })
  race = taken(readings)[warm_up.size..]
  expect stretch.fastest(race, race_mm + 400_000)?.ms == ms + 100_000 - start.ms
}
