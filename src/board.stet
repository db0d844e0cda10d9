// Writes the record board, for reading or for a spreadsheet.
import csv
import ./club { Member }
import ./distances { Distance }
import ./parts
import ./ranking { Placing, rank }
import ./safe_text
import ./timing { Seconds, clock, official }
import ./units { Length, mm_per_km, whole_meters }
import ./untimed_runs
import ./wording { no_time, start_text }

// The time for each kilometer, rounded up so that nobody is credited with a pace they didn't run.
fn per_km(time: Seconds, length: Length) -> Seconds {
  claim (result.units - 1) * length < time.units * 1_000_000 <= result.units * length

  Seconds.units((time.units * mm_per_km).ceil_div(length))
}

fn ranking_table(members: [Member], length: Length, placings: [Placing]) -> Text {
  var rows: List<List<Text>> = [["Place", "Member", "Time", "Per km", "Stretch began"]]
  for placing in placings {
    member = members[placing.entrant.member]
    best = placing.entrant.best
    rows.push([
      "{placing.place}",
      member.name,
      clock(best.time()),
      clock(per_km(best.time(), length)),
      start_text(member.runs[best.run], best.stretch),
    ])
  }

  safe_text.of_table(rows, [:right, :left, :right, :right])
}

fn section(members: [Member], distance: Distance) -> Text {
  placings = rank(members, distance.length)
  var text = "{distance.heading}\n"
  text.add(
    if placings.is_empty() {
      "{no_time}\n"
    } else {
      ranking_table(members, distance.length, placings)
    }
  )

  broken = untimed_runs.lines(members, distance.length, :broken)
  short = untimed_runs.lines(members, distance.length, :short)
  text + safe_text.of_lines(broken + short)
}

pub fn to_text(members: [Member], chosen: [Distance]) -> Text {
  chosen.map(distance => section(members, distance)).join("\n")
}

pub fn to_csv(members: [Member], chosen: [Distance]) -> Text {
  // `for_people` would quote all of a row that needs no quotes, as it does for "5K - park".
  var rows = csv.Writer.for_programs(',', line_ending: :lf)
  rows.write_row(["distance", "place", "member", "seconds", "run", "start_meters", "start_seconds"])
  for distance in chosen {
    for placing in rank(members, distance.length) {
      member = members[placing.entrant.member]
      best = placing.entrant.best
      run = member.runs[best.run]
      rows.write_row([
        distance.heading,
        "{placing.place}",
        safe_text.of_csv_cell(member.name),
        "{best.time()}",
        safe_text.of_csv_cell(run.name),
        "{whole_meters(best.stretch.began_mm(run.samples))}",
        "{official(best.stretch.began_ms(run.samples))}",
      ])
    }
  }

  rows.take_text()
}

expect per_km(150.1, 800_000) == 187.7 and per_km(240.0, 1_000_000) == 240.0
