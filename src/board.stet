// Writes the record board, for reading or for a spreadsheet.
import csv
import ./club { Member }
import ./distances { Distance }
import ./parts { Break, find_break, is_broken, is_true_break }
import ./ranking { Placing, rank }
import ./recording { Length, mm_per_km, whole_meters }
import ./report { short_lines }
import ./safe_text
import ./timing { Seconds, clock, official }
import ./wording { jump_text, kilometers, no_time, start_text }

// The time for each kilometer, rounded up so that nobody is credited with a pace they didn't run.
fn per_km(time: Seconds, length: Length) -> Seconds {
  claim (result.units - 1) * length < time.units * 1_000_000 <= result.units * length

  Seconds.units((time.units * mm_per_km).ceil_div(length))
}

fn ranking_table(members: [Member], length: Length, placings: [Placing]) -> Text {
  var rows: List<List<Text>> = [["Place", "Member", "Time", "Per km", "Stretch began"]]
  for placing in placings {
    member = members[placing.entrant.member]
    best = placing.entrant.best
    rows.push([
      "{placing.place}",
      member.name,
      clock(best.time()),
      clock(per_km(best.time(), length)),
      start_text(member.runs[best.run], best.stretch),
    ])
  }

  safe_text.of_table(rows, [:right, :left, :right, :right])
}

// `member` is a position among the members, and `run` among that member's runs.
data BrokenRun { member: Size, run: Size, cause: Break }

fn broken_runs(members: [Member], length: Length) -> List<BrokenRun> {
  // Each run that's listed is broken, and by the cause that's given.
  claim every listed in result { is_rightly_listed(members, length, listed) }

  // Every broken run is listed, even if its member has a time.
  claim every member in 0..members.size {
    every run in 0..members[member].runs.size {
      is_listed_if_broken(members, length, member, run, result)
    }
  }

  // Each comes once, by member and then by run.
  claim every at in 1..result.size {
    (result[at - 1].member, result[at - 1].run) < (result[at].member, result[at].run)
  }

  var broken = List<BrokenRun>()
  for member in 0..members.size {
    for run in 0..members[member].runs.size {
      cause = find_break(members[member].runs[run].samples, length) else continue
      broken.push(BrokenRun { member, run, cause })
    }
  }

  broken
}

spec fn is_rightly_listed(members: [Member], length: Int, listed: BrokenRun) -> Bool {
  member = members.get(listed.member) else return false
  run = member.runs.get(listed.run) else return false
  is_broken(run.samples, length)
    and is_true_break(run.samples, listed.cause)
    and listed.cause.longest.mm < length
}

spec fn is_listed_if_broken(
  members: [Member],
  length: Int,
  member: Int,
  run: Int,
  broken: [BrokenRun],
) -> Bool {
  if 0 <= member < members.size
      and 0 <= run < members[member].runs.size
      and is_broken(members[member].runs[run].samples, length) {
    any listed in broken { listed.member == member and listed.run == run }
  }
}

fn broken_line(members: [Member], broken: BrokenRun) -> Text {
  member = members[broken.member]
  (jump, longest) = (jump_text(broken.cause.jump), kilometers(broken.cause.longest.mm))
  "  {member.name}: {member.runs[broken.run].name} has {jump}, and its longest part is {longest}."
}

fn section(members: [Member], distance: Distance) -> Text {
  placings = rank(members, distance.length)
  var text = "{distance.heading}\n"
  text.add(
    if placings.is_empty() {
      "{no_time}\n"
    } else {
      ranking_table(members, distance.length, placings)
    }
  )

  var broken = broken_runs(members, distance.length).map(run => broken_line(members, run))
  if not broken.is_empty() { broken.insert(0, "Broken runs:") }
  text + safe_text.of_lines(broken + short_lines(members, distance.length))
}

pub fn to_text(members: [Member], chosen: [Distance]) -> Text {
  chosen.map(distance => section(members, distance)).join("\n")
}

pub fn to_csv(members: [Member], chosen: [Distance]) -> Text {
  // `for_people` would quote all of a row that needs no quotes, as it does for "5K - park".
  var rows = csv.Writer.for_programs(',', line_ending: :lf)
  rows.write_row(["distance", "place", "member", "seconds", "run", "start_meters", "start_seconds"])
  for distance in chosen {
    for placing in rank(members, distance.length) {
      member = members[placing.entrant.member]
      best = placing.entrant.best
      run = member.runs[best.run]
      rows.write_row([
        distance.heading,
        "{placing.place}",
        safe_text.of_csv_cell(member.name),
        "{best.time()}",
        safe_text.of_csv_cell(run.name),
        "{whole_meters(best.stretch.began_mm(run.samples))}",
        "{official(best.stretch.began_ms(run.samples))}",
      ])
    }
  }

  rows.take_text()
}

expect per_km(150.1, 800_000) == 187.7 and per_km(240.0, 1_000_000) == 240.0
