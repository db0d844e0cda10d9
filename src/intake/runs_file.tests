import ../as_taken { Sample }
import ../helpers { sampled }
import ../model
import ./recording { RecordedRun }

pub const header = "member,run,seconds,meters,paused\n"

// A run's name, samples and reach.
type RunContents = (Text, List<Sample>, Int)

fn contents(members: [Member]) -> List<(Text, List<RunContents>)> {
  members.map(
    member => (member.name, member.runs.map(run => (run.name, run.samples, run.reach_mm)))
  )
}

test "rows are grouped by member and run, however the names are typed" {
  text = header + "Ann,Park,0,0,\nBen,Park,0,0,no\nann ,park,60,200,yes\nAnn,Hill,5,10,\n"
  park: RunContents = ("Park", sampled([(0, 0), (60, 200)], paused: [1]), 200_000)
  expect contents(parse(text))
    == [("Ann", [park, ("Hill", sampled([(5, 10)]), 0)]), ("Ben", [("Park", sampled([(0, 0)]), 0)])]
}

test "columns come in any order, paused is optional, and numbers are rounded" {
  members = parse("Meters, seconds,run,member\r\n2.71828, 1799999999.25,Park,Ann\r\n")
  expect members[0].runs[0].samples == [Sample { ms: 1_799_999_999_250, mm: 2718 }]
}

test "a header alone is an empty club" { expect parse(header).is_empty() }

test "a wrong header is refused" {
  expect parse("") fails BadLine { line: 1, problem: :missing_column }
  expect parse("member,run,seconds\n") fails BadLine { line: 1, problem: :missing_column }
  expect parse("member,run,seconds,meters,pause\n") fails BadLine {
    line: 1,
    problem: :unknown_column,
  }

  expect parse("member,run,seconds,meters,Meters\n") fails csv.ParseError {
    kind: :duplicate_column,
    ..,
  }
}

pub fn problem_in(row: Str) -> Problem? {
  _ = parse("{header}Ann,Park,10,50,\n{row}\n") catch BadLine { line: 3, problem } {
    return problem
  }

  none
}

test "a wrong row is refused with its line" {
  not_a_number = each("", "fast", "-1", "NaN", "inf", "1e300")
  expect problem_in("Ann,Park,{not_a_number},60,") == :bad_seconds
  expect problem_in("Ann,Park,20,{not_a_number},") == :bad_meters
  expect problem_in(each(" ,Park,20,60,", "Ann,,20,60,")) == :blank_name
  expect problem_in("Ann,Park,20,60,maybe") == :bad_paused
  expect problem_in("Ann,Park,9.999,60,") == :time_goes_back
  expect problem_in("Ann,Park,20") fails csv.ParseError { line: 3, kind: :wrong_cell_count }
}

test "the limits are as the messages say" {
  expect problem_in("Ann,Park,10000000000,100000000,") is none
  expect problem_in("Ann,Park,10000000000.001,60,") == :bad_seconds
  expect problem_in("Ann,Park,20,100000000.001,") == :bad_meters
  expect problem_in("Ann,Park,20,-0.001,") == :bad_meters
}

test "a jump is kept, for the search to reject" {
  expect problem_in(each("Ann,Park,10,9000,", "Ann,Park,11,0,")) is none
}

const quoted_name: Text = "Lee, \"Ann\""

fn file_of(readings: [Reading]) -> Text {
  to_csv([RecordedMember { name: quoted_name, runs: [RecordedRun { name: "Park", readings }] }])
}

test "what's written reads back as it's taken, unless it's two outings" (
  first: Reading,
  second: Reading,
) {
  readings = [first, second].sorted_by(reading => reading.ms)
  if model.second_outing(readings) is none {
    (samples, reach_mm) = (model.as_taken(readings), model.reach_mm(readings))
    expect contents(parse(file_of(readings))) == [(quoted_name, [("Park", samples, reach_mm)])]
  } else {
    expect parse(file_of(readings)) fails BadLine { line: 3, problem: :another_outing }
  }
}

// The samples that a file with just this run is taken to have.
pub fn taken(readings: [Reading]) -> List<Sample> { parse(file_of(readings))[0].runs[0].samples }

type Who = ann | ben | cy
data Row { member: Who, run: Who, is_shouted: Bool, reading: Reading }

test "mixed rows all reach their own run, in order" (unsorted: List<Row>) {
  var text: Text = header, rows = List<Row>()
  for row in unsorted.sorted_by(row => row.reading.ms) {
    names = "{row.member.name},{row.run.name}"
    numbers = "{Thousandths.units(row.reading.ms)},{Thousandths.units(row.reading.mm)}"
    paused = if row.reading.is_paused { "yes" } else { "" }
    written = "{if row.is_shouted { names.upper_ascii() } else { names }},{numbers},{paused}\n"
    earlier = rows.filter(other => other.member == row.member and other.run == row.run)
    if model.second_outing(earlier.map(other => other.reading) + [row.reading]) is none {
      text.add(written)
      rows.push(row)
    } else {
      // It would refuse the whole file, so the test goes on without it.
      expect parse(text + written) fails BadLine { line, problem: :another_outing }
        and line == rows.size + 2
    }
  }

  var count = 0
  for member in parse(text) {
    for run in member.runs {
      own = rows.filter(
        row => row.member.name == member.name.lower_ascii()
          and row.run.name == run.name.lower_ascii()
      )
      expect run.samples == model.as_taken(own.map(row => row.reading))
      expect run.reach_mm == model.reach_mm(own.map(row => row.reading))
      count += run.samples.size
    }
  }

  expect count == rows.size
}
