// The club's members and their runs, and the CSV that they're kept in, with a row for each sample.
import csv
import unicode
import ./as_taken { Sample }
import ./intake/hops
import ./jumps { is_runnable }
import ./units { Mm, Ms, Thousandths, decimal_text }

pub data Run {
  name: Text,
  samples: List<Sample> = [],
  reach_mm: Int = 0,  // how far the file's highest reading is past the first, even if it's a wobble
}

pub data Member { name: Text, runs: List<Run> = [] }

pub table Problem | message: LogLine {
  not_utf8        | "the runs have to be in UTF-8"
  missing_column  | "the header needs the columns member, run, seconds and meters"
  unknown_column  | "the only columns are member, run, seconds, meters and paused"
  blank_name      | "the member and the run both need a name"
  bad_seconds     | "seconds has to be a number from 0 to 10,000,000,000"
  bad_meters      | "meters has to be a number from 0 to 100,000,000"
  bad_paused      | "paused has to be yes, no or empty"
  time_goes_back  | "this sample is earlier than the run's previous one"
  another_outing  | "the distance goes back after over an hour, so give each outing its own name"
}

pub data BadLine { line: Size, problem: Problem }

const required_columns: List<Text> = ["member", "run", "seconds", "meters"]
const columns: List<Text> = required_columns + ["paused"]

// Watches write more places than they measure, so a number is rounded to the nearest thousandth.
fn parse_thousandths(cell: Str) -> Int? {
  number = try cell.to_float()
  Thousandths.from_float(number, :half_even)?.units
}

fn cell(rows: csv.Reader, column: Str) -> Str { (rows.get(column) else "").trim() }

fn parse_sample(rows: csv.Reader) -> Sample {
  ms = parse_thousandths(cell(rows, "seconds")) else fail Problem.bad_seconds
  mm = parse_thousandths(cell(rows, "meters")) else fail Problem.bad_meters
  Sample {
    ms: Ms.of(ms) else fail Problem.bad_seconds,
    mm: Mm.of(mm) else fail Problem.bad_meters,
    is_paused: match cell(rows, "paused") {
      "yes" => true
      "no" | "" => false
      else => fail Problem.bad_paused
    },
  }
}

const max_wobble_mm = 10_000
const max_restart_ms = 3_600_000  // A distance that goes back within an hour is only a jump.

fn is_another_outing(previous: Sample, reading: Sample) -> Bool {
  previous.mm - reading.mm > max_wobble_mm and reading.ms - previous.ms > max_restart_ms
}

fn is_wobble(previous: Sample, reading: Sample) -> Bool {
  (reading.mm - previous.mm).abs() <= max_wobble_mm
    and (reading.mm < previous.mm or reading.ms == previous.ms)
}

// The reading is at most 10 m behind the last sample, or at its time and at most 10 m ahead.
spec fn wobbles(samples: [Sample], reading: Sample) -> Bool {
  last = samples.last() else return false
  last.mm - 10_000 <= reading.mm <= last.mm + if reading.ms == last.ms { 10_000 } else { 0 }
}

// Adds a row's reading to the end of the run, and holds it if it's a wobble.
fn Run.add(edit self, reading: Sample) {
  spec before = old @samples

  // It's refused just if it's earlier than the last, or over 10 m behind it and over an hour later.
  claim fails
    == (before.last() is some(last)
      and (reading.ms < last.ms
        or (reading.mm < last.mm - 10_000 and reading.ms > last.ms + 3_600_000)))

  // The earlier rows stay as they were taken, and only a wobble's distance is ever changed.
  claim if succeeds {
    mm = if wobbles(before, reading) { before[before.size - 1].mm } else { reading.mm }
    @samples == before + [Sample { ..reading, mm }]
  }

  // The reach takes in the reading as it's written.
  claim if succeeds { @reach_mm == max(old @reach_mm, reading.mm - @samples[0].mm) }

  // A wobble never breaks a run.
  claim if succeeds and wobbles(before, reading) {
    is_runnable(@samples, before.size - 1, before.size)
  }

  var sample = reading
  if @samples.last() is some(previous) {
    if reading.ms < previous.ms { fail Problem.time_goes_back }
    if is_another_outing(previous, reading) { fail Problem.another_outing }
    if is_wobble(previous, reading) { sample.mm = previous.mm }
  }

  @samples.push(sample)
  @reach_mm = max(@reach_mm, reading.mm - @samples[0].mm)
}

// Drops the invisible marks that come with a pasted name, and leaves one plain space between words.
fn clean_name(written: Str) -> Text {
  var name = "", needs_space = false
  for character in written.chars {
    if character is '\u{200b}' | '\u{200e}' | '\u{200f}' | '\u{feff}' { continue }
    if character.is_space() {
      needs_space = not name.is_empty()
      continue
    }

    if replace(edit needs_space, false) { name.push(' ') }
    name.push_char(character)
  }

  name
}

// Two clean names are the same if their keys are.
fn key_of(name: Str) -> Text { unicode.name_key(name.replace("’", "'")) }

// The name in one column of the latest row. Most rows repeat it, and then it isn't cleaned again.
type Name { written: Text = "", clean: Text = "", key: Text = "" }

fn Name.read(edit self, written: Str) {
  if written != @written {
    clean = clean_name(written)
    self = Name { written, key: key_of(clean), clean }
  }

  if @clean.is_empty() { fail Problem.blank_name }
}

// A member as the file is read. Members and runs are both found by their keys.
type Entry { name: Text, runs: Map<Text, Run> = Map() }

fn add_row(edit entries: Map<Text, Entry>, member_name: Name, run_name: Name, sample: Sample) {
  edit entry = entries.get_or_insert_by(member_name.key, () => Entry { name: member_name.clean })
  edit run = entry.runs.get_or_insert_by(run_name.key, () => Run { name: run_name.clean })
  run.add(sample)
}

fn decode(bytes: [u8]) -> Str {
  if bytes.utf8() is some(text) { return text }
  at = bytes.find_invalid_utf8() else panic("bytes that aren't UTF-8 go wrong somewhere")
  fail BadLine { line: bytes[..at].count(byte => byte == '\n') + 1, problem: :not_utf8 }
}

// Members and their runs come in the order that the file first names them. All that comes after
// uses the samples as taken here, with wobbles held and hops mended.
pub fn parse(bytes: [u8]) -> List<Member> {
  var rows = csv.named_reader(decode(bytes), ',')
  rows.rename_columns(name => name.trim().lower_ascii())
  if not required_columns.all(name => rows.names.has(name)) {
    fail BadLine { line: rows.line, problem: :missing_column }
  }

  // Otherwise a misspelled `paused` would go unnoticed, and change every old best.
  if not rows.names.all(name => columns.has(name)) {
    fail BadLine { line: rows.line, problem: :unknown_column }
  }

  var entries = Map<Text, Entry>(), member_name = Name {}, run_name = Name {}
  while rows.next() {
    {
      member_name.read(cell(rows, "member"))
      run_name.read(cell(rows, "run"))
      add_row(edit entries, member_name, run_name, parse_sample(rows))
    } catch problem {
      fail BadLine { line: rows.line, problem }
    }
  }

  entries.map((_, entry) => Member {
    name: entry.name,
    runs: entry.runs.map((_, run) => Run { ..run, samples: hops.mended(run.samples) }),
  })
}

pub fn to_csv(members: [Member]) -> Text {
  var rows = csv.Writer.for_programs(',', line_ending: :lf)
  rows.write_row(columns)
  for member in members {
    for run in member.runs {
      for sample in run.samples {
        paused = if sample.is_paused { "yes" } else { "no" }
        rows.write_row([
          member.name,
          run.name,
          decimal_text(sample.ms),
          decimal_text(sample.mm),
          paused,
        ])
      }
    }
  }

  rows.take_text()
}
