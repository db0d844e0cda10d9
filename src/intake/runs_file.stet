// Reads and writes the CSV that the club's runs are kept in, with a row for each reading.
import csv
import ../club { Member, Run }
import ../units { Mm, Ms, Thousandths, decimal_text }
import ./names { Name }
import ./problems { Problem }
import ./recording { Reading, RecordedMember }
import ./wobbles { HeldRun }

pub data BadLine { line: Size, problem: Problem }

const required_columns: List<Text> = ["member", "run", "seconds", "meters"]
const columns: List<Text> = required_columns + ["paused"]

// Watches write more places than they measure, so a number is rounded to the nearest thousandth.
fn parse_thousandths(cell: Str) -> Int? {
  number = try cell.to_float()
  Thousandths.from_float(number, :half_even)?.units
}

fn cell(rows: csv.Reader, column: Str) -> Str { (rows.get(column) else "").trim() }

fn parse_reading(rows: csv.Reader) -> Reading {
  ms = parse_thousandths(cell(rows, "seconds")) else fail Problem.bad_seconds
  mm = parse_thousandths(cell(rows, "meters")) else fail Problem.bad_meters
  Reading {
    ms: Ms.of(ms) else fail Problem.bad_seconds,
    mm: Mm.of(mm) else fail Problem.bad_meters,
    is_paused: match cell(rows, "paused") {
      "yes" => true
      "no" | "" => false
      else => fail Problem.bad_paused
    },
  }
}

// A member and a run as the file is read. Both are found by their keys.
type MemberEntry { name: Text, runs: Map<Text, RunEntry> = Map() }
type RunEntry { name: Text, held: HeldRun = HeldRun() }

fn add_row(
  edit entries: Map<Text, MemberEntry>,
  member_name: Name,
  run_name: Name,
  reading: Reading,
) {
  edit entry =
    entries.get_or_insert_by(member_name.key, () => MemberEntry { name: member_name.clean })
  edit run = entry.runs.get_or_insert_by(run_name.key, () => RunEntry { name: run_name.clean })
  run.held.add(reading)
}

fn decode(bytes: [u8]) -> Str {
  if bytes.utf8() is some(text) { return text }
  at = bytes.find_invalid_utf8() else panic("bytes that aren't UTF-8 go wrong somewhere")
  fail BadLine { line: bytes[..at].count(byte => byte == '\n') + 1, problem: :not_utf8 }
}

// Members and their runs come in the order that the file first names them.
pub fn parse(bytes: [u8]) -> List<Member> {
  var rows = csv.named_reader(decode(bytes), ',')
  rows.rename_columns(name => name.trim().lower_ascii())
  if not required_columns.all(name => rows.names.has(name)) {
    fail BadLine { line: rows.line, problem: :missing_column }
  }

  // Otherwise a misspelled `paused` would go unnoticed, and change every old best.
  if not rows.names.all(name => columns.has(name)) {
    fail BadLine { line: rows.line, problem: :unknown_column }
  }

  var entries = Map<Text, MemberEntry>(), member_name = Name(), run_name = Name()
  while rows.next() {
    {
      member_name.read(cell(rows, "member"))
      run_name.read(cell(rows, "run"))
      add_row(edit entries, member_name, run_name, parse_reading(rows))
    } catch problem {
      fail BadLine { line: rows.line, problem }
    }
  }

  entries.map((_, entry) => Member {
    name: entry.name,
    runs: entry.runs.map((_, run) => Run(run.name, run.held)),
  })
}

pub fn to_csv(members: [RecordedMember]) -> Text {
  var rows = csv.Writer.for_programs(',', line_ending: :lf)
  rows.write_row(columns)
  for member in members {
    for run in member.runs {
      for reading in run.readings {
        paused = if reading.is_paused { "yes" } else { "no" }
        rows.write_row([
          member.name,
          run.name,
          decimal_text(reading.ms),
          decimal_text(reading.mm),
          paused,
        ])
      }
    }
  }

  rows.take_text()
}
