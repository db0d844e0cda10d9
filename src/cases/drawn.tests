// Drawn clubs, taken all the way from the CSV to what's printed, against the slow model.
import ../board
import ../distances { Distance }
import ../generators {
  Fifties, Hop, Hops, Moves, ShortKm, Wobbles, recording_of, with_hops, with_wobbles, without_jumps,
}
import ../intake/recording { RecordedMember, RecordedRun }
import ../intake/runs_file
import ../main { compared_at }
import ../model
import ../units { Length }

// Members pick their runs from a few routes, so that they often tie, and share a record.
type Route = Int where 0 <= it <= 3
type Routes = List<Route> where it.size <= 3
type Club = List<Routes> where it.size <= 5

fn club_of(routes: [Moves], picks: Club, wobbles: Wobbles, hops: [Hop]) -> List<RecordedMember> {
  List.filled_by(picks.size, member => RecordedMember {
    name: "Member {member}",
    runs: List.filled_by(picks[member].size, at => RecordedRun {
      name: "Run {member}.{at}",
      readings: with_wobbles(with_hops(recording_of(routes[picks[member][at]]), hops), wobbles),
    }),
  })
}

fn unpadded_lines(printed: Str) -> List<Text> {
  printed.lines().map(line => line.words().list().join(" "))
}

fn expect_as_modeled(
  routes: [Moves],
  picks: Club,
  km: ShortKm,
  wobbles: Wobbles = [],
  hops: [Hop] = [],
) {
  members = club_of(routes, picks, wobbles, hops)
  printed = compared_at(runs_file.parse(runs_file.to_csv(members)), km)
  expect unpadded_lines(printed) == model.expected_lines(members, km)
}

test "the whole report agrees with a slow model" (routes: [Moves; 4], picks: Club, km: ShortKm) {
  expect_as_modeled(routes, picks, km)
}

test "the model also agrees where watches wobble" (
  routes: [Moves; 4],
  picks: Club,
  km: ShortKm,
  wobbles: Wobbles,
) {
  expect_as_modeled(routes, picks, km, wobbles)
}

// Most generated laps cross a jump, which hides every other reason.
test "the model also agrees where no run jumps" (routes: [Moves; 4], picks: Club, km: ShortKm) {
  possible = routes.map(moves => without_jumps(moves))
  expect_as_modeled(possible, picks, km)
}

// A hop that isn't mended would leave the laps' marks between the model's pieces.
test "the model also agrees where a hop is mended" (
  routes: [Moves; 4],
  picks: Club,
  km: ShortKm,
  hop: Hop,
) {
  possible = routes.map(moves => without_jumps(moves))
  expect_as_modeled(possible, picks, km, hops: [hop])
}

test "the board and its CSV agree with a slow model" (
  routes: [Moves; 4],
  picks: Club,
  fifties: Fifties,
  wobbles: Wobbles,
  hops: Hops,
  has_jumps: Bool,
) {
  members = club_of(
    routes.map(moves => if has_jumps { moves } else { without_jumps(moves) }),
    picks,
    wobbles,
    hops,
  )
  meters = fifties * 50
  parsed = runs_file.parse(runs_file.to_csv(members))
  distance = distances.parse("{meters}m") else panic("it's within the limits")
  expect unpadded_lines(board.to_text(parsed, [distance]))
    == model.expected_board_lines(members, meters)
  expect board.to_csv(parsed, [distance]).lines()[1..].map(row => "{row}")
    == model.expected_board_rows(members, meters)
}

// A race is stopped just past the line, where its hops and wobbles matter.
type PastTheLineMm = Int where 0 <= it <= 80_000

test "a run whose readings reach the distance is ranked, broken or short, and only one" (
  moves: Moves,
  wobbles: Wobbles,
  hops: Hops,
  has_jumps: Bool,
  past_mm: PastTheLineMm,
) {
  route = if has_jumps { moves } else { without_jumps(moves) }
  members = club_of([route], [[0]], wobbles, hops)
  length = Length.of(model.reach_mm(members[0].runs[0].readings) - past_mm) else return
  printed = board.to_text(runs_file.parse(runs_file.to_csv(members)), [
    Distance { length, heading: "Race" },
  ])
  lines = unpadded_lines(printed)
  expect lines.count(line => line.contains("Member 0")) == 1
  expect lines[(lines.find("Short runs:") else lines.size)..] == model.short_lines(members, length)
}
