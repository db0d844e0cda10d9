import ../as_taken { Sample }
import ../generators {
  HopMeters, Hops, MoveSeconds, Moves, ShortKm, Wobble, Wobbles, recording_of, with_hops,
  with_wobbles,
}
import ../helpers { as_samples, recorded, sampled }
import ../jumps
import ../model
import ../stretch
import ./recording { RecordedRun }

pub const header = "member,run,seconds,meters,paused\n"

// A run's name, samples and reach.
type RunContents = (Text, List<Sample>, Int)

fn contents(members: [Member]) -> List<(Text, List<RunContents>)> {
  members.map(
    member => (member.name, member.runs.map(run => (run.name, run.samples, run.reach_mm)))
  )
}

test "rows are grouped by member and run, however the names are typed" {
  text = header + "Ann,Park,0,0,\nBen,Park,0,0,no\nann ,park,60,200,yes\nAnn,Hill,5,10,\n"
  park: RunContents = ("Park", sampled([(0, 0), (60, 200)], paused: [1]), 200_000)
  expect contents(parse(text))
    == [("Ann", [park, ("Hill", sampled([(5, 10)]), 0)]), ("Ben", [("Park", sampled([(0, 0)]), 0)])]
}

test "columns come in any order, paused is optional, and numbers are rounded" {
  members = parse("Meters, seconds,run,member\r\n2.71828, 1799999999.25,Park,Ann\r\n")
  expect members[0].runs[0].samples == [Sample { ms: 1_799_999_999_250, mm: 2718 }]
}

test "a header alone is an empty club" { expect parse(header).is_empty() }

test "a wrong header is refused" {
  expect parse("") fails BadLine { line: 1, problem: :missing_column }
  expect parse("member,run,seconds\n") fails BadLine { line: 1, problem: :missing_column }
  expect parse("member,run,seconds,meters,pause\n") fails BadLine {
    line: 1,
    problem: :unknown_column,
  }

  expect parse("member,run,seconds,meters,Meters\n") fails csv.ParseError {
    kind: :duplicate_column,
    ..,
  }
}

fn problem_in(row: Str) -> Problem? {
  _ = parse("{header}Ann,Park,10,50,\n{row}\n") catch BadLine { line: 3, problem } {
    return problem
  }

  none
}

test "a wrong row is refused with its line" {
  not_a_number = each("", "fast", "-1", "NaN", "inf", "1e300")
  expect problem_in("Ann,Park,{not_a_number},60,") == :bad_seconds
  expect problem_in("Ann,Park,20,{not_a_number},") == :bad_meters
  expect problem_in(each(" ,Park,20,60,", "Ann,,20,60,")) == :blank_name
  expect problem_in("Ann,Park,20,60,maybe") == :bad_paused
  expect problem_in("Ann,Park,9.999,60,") == :time_goes_back
  expect problem_in("Ann,Park,20") fails csv.ParseError { line: 3, kind: :wrong_cell_count }
}

test "the limits are as the messages say" {
  expect problem_in("Ann,Park,10000000000,100000000,") is none
  expect problem_in("Ann,Park,10000000000.001,60,") == :bad_seconds
  expect problem_in("Ann,Park,20,100000000.001,") == :bad_meters
  expect problem_in("Ann,Park,20,-0.001,") == :bad_meters
}

test "another outing is over 10 m behind the sample as taken, and over an hour after it" {
  expect problem_in("Ann,Park,3610.001,39.999,") == :another_outing
  expect problem_in(each("Ann,Park,3610,0,", "Ann,Park,3610.001,40,", "Ann,Park,99999,60,")) is none

  // The wobble is taken to be at 50 m, and the hour counts from its time.
  wobbly = "{header}Ann,Park,10,50,\nAnn,Park,20,44,\nBen,Park,0,0,\n"
  expect parse("{wobbly}Ann,Park,3621,38,\n") fails BadLine { line: 5, problem: :another_outing }
  expect parse("{wobbly}Ann,Park,3620,38,\n")[0].runs[0].samples.size == 3
}

test "a jump is kept, for the search to reject" {
  expect problem_in(each("Ann,Park,10,9000,", "Ann,Park,11,0,")) is none
}

const quoted_name: Text = "Lee, \"Ann\""

fn file_of(readings: [Reading]) -> Text {
  to_csv([RecordedMember { name: quoted_name, runs: [RecordedRun { name: "Park", readings }] }])
}

test "what's written reads back as it's taken, unless it's two outings" (
  first: Reading,
  second: Reading,
) {
  readings = [first, second].sorted_by(reading => reading.ms)
  if model.second_outing(readings) is none {
    (samples, reach_mm) = (model.as_taken(readings), model.reach_mm(readings))
    expect contents(parse(file_of(readings))) == [(quoted_name, [("Park", samples, reach_mm)])]
  } else {
    expect parse(file_of(readings)) fails BadLine { line: 3, problem: :another_outing }
  }
}

// The samples that a file with just this run is taken to have.
fn taken(readings: [Reading]) -> List<Sample> { parse(file_of(readings))[0].runs[0].samples }

test "a wobble is the same as standing still for its time" (moves: Moves, wobbles: Wobbles) {
  run = recording_of(moves)
  readings = with_wobbles(run, wobbles)
  standing = wobbles.map(wobble => Wobble {
    ..wobble,
    mm: 0,
    seconds: if wobble.mm > 0 { 0 } else { wobble.seconds },
  })

  expect taken(readings) == as_samples(with_wobbles(run, standing))
}

test "the step after a wobble is measured from the distance as taken" {
  expect taken(recorded([(0, 500), (0, 510), (1, 514)]))
    == sampled([(0, 500), (0, 500)]) + [Sample { ms: 1000, mm: 500_000, dropped_mm: 14_000 }]
  expect jumps.find(taken(recorded([(0, 500), (0, 510), (1, 526)]))) == [false, true]
  expect taken(recorded([(0, 500), (1, 490), (2, 512)])) == sampled([(0, 500), (1, 500), (2, 512)])
}

test "another outing is refused at its first row, however the two went" (
  first: Moves,
  second: Moves,
  wobbles: Wobbles,
  extra_ms: u32,
) {
  // The first outing ends at least a kilometer ahead of where the second begins.
  earlier = with_wobbles(recording_of(first), wobbles)
    .map(reading => Reading { ..reading, mm: reading.mm + 1_150_000 })
  gap_ms = earlier[earlier.size - 1].ms + 3_600_000 + Int(extra_ms)
  later = recording_of(second).map(reading => Reading { ..reading, ms: reading.ms + gap_ms })
  expect taken(earlier + later) fails BadLine { line, problem: :another_outing }
    and line == earlier.size + 2
}

test "another row changes no earlier one, and costs no best" (
  moves: Moves,
  wobbles: Wobbles,
  hops: Hops,
  km: ShortKm,
) {
  readings = with_wobbles(with_hops(recording_of(moves), hops), wobbles)
  for size in 1..readings.size {
    (before, after) = (taken(readings[..size]), taken(readings[..size + 1]))
    expect after[..size] == before
    best = stretch.fastest(before, km * 1_000_000) else continue
    expect stretch.fastest(after, km * 1_000_000) is some(later) and later.ms <= best.ms
  }
}

// A step so short that it's often a wobble, a hop or a jump, or just beside being one. One that
// waits takes 58 s longer, so that jumps are often about a minute apart.
data Twitch { ms: TwitchMs, mm: TwitchMm, is_paused: Bool, waits: Bool }
type TwitchMs = Int where 0 <= it <= 3000
type TwitchMm = Int where -15_000 <= it <= 30_000
type Twitches = List<Twitch> where it.size <= 12

test "short steps are taken as the model takes them" (twitches: Twitches) {
  var readings = List<Reading>(), ms = 0, mm = 0
  for twitch in twitches {
    readings.push(Reading { ms, mm, is_paused: twitch.is_paused })
    ms += twitch.ms + if twitch.waits { 58_000 } else { 0 }
    mm = max(mm + twitch.mm, 0)
  }

  readings.push(Reading { ms, mm })
  expect taken(readings) == model.as_taken(readings)
}

// A hop of a second, after a minute or more at 4 m/s.
data Bridge { extra_seconds: MoveSeconds, meters: HopMeters }
type Bridges = List<Bridge> where it.size <= 20

test "whatever came before, bridges a minute apart cost a race only their own time" (
  warm_up: Moves,
  bridges: Bridges,
) {
  var readings = recording_of(warm_up), race_mm = 0
  start = readings[readings.size - 1]
  var ms = start.ms, mm = start.mm
  for bridge in bridges {
    running_ms = (60 + bridge.extra_seconds) * 1000
    readings.push(Reading { ms: ms + running_ms, mm: mm + 4 * running_ms })
    ms += running_ms + 1000
    mm += 4 * running_ms + bridge.meters * 1000
    readings.push(Reading { ms, mm })
    race_mm += 4 * running_ms
  }

  readings.push(Reading { ms: ms + 100_000, mm: mm + 400_000 })
  race = taken(readings)[warm_up.size..]
  expect stretch.fastest(race, race_mm + 400_000)?.ms == ms + 100_000 - start.ms
}

type Who = ann | ben | cy
data Row { member: Who, run: Who, is_shouted: Bool, reading: Reading }

test "mixed rows all reach their own run, in order" (unsorted: List<Row>) {
  var text: Text = header, rows = List<Row>()
  for row in unsorted.sorted_by(row => row.reading.ms) {
    names = "{row.member.name},{row.run.name}"
    numbers = "{Thousandths.units(row.reading.ms)},{Thousandths.units(row.reading.mm)}"
    paused = if row.reading.is_paused { "yes" } else { "" }
    written = "{if row.is_shouted { names.upper_ascii() } else { names }},{numbers},{paused}\n"
    earlier = rows.filter(other => other.member == row.member and other.run == row.run)
    if model.second_outing(earlier.map(other => other.reading) + [row.reading]) is none {
      text.add(written)
      rows.push(row)
    } else {
      // It would refuse the whole file, so the test goes on without it.
      expect parse(text + written) fails BadLine { line, problem: :another_outing }
        and line == rows.size + 2
    }
  }

  var count = 0
  for member in parse(text) {
    for run in member.runs {
      own = rows.filter(
        row => row.member.name == member.name.lower_ascii()
          and row.run.name == run.name.lower_ascii()
      )
      expect run.samples == model.as_taken(own.map(row => row.reading))
      expect run.reach_mm == model.reach_mm(own.map(row => row.reading))
      count += run.samples.size
    }
  }

  expect count == rows.size
}
