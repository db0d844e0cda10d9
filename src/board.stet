// Writes the record board.
import unicode
import ./club { Member }
import ./distances { Distance }
import ./ranking { Placing, rank }
import ./recording { Length, mm_per_km }
import ./report { no_time, start_text }
import ./timing { Seconds, clock }

// The time for each kilometer, rounded up so that nobody is credited with a pace they didn't run.
fn per_km(time: Seconds, length: Length) -> Seconds {
  claim (result.units - 1) * length < time.units * 1_000_000 <= result.units * length

  Seconds.units((time.units * mm_per_km).ceil_div(length))
}

fn ranking_table(members: [Member], length: Length, placings: [Placing]) -> Text {
  var rows: List<List<Text>> = [["Place", "Member", "Time", "Per km", "Stretch began"]]
  for placing in placings {
    member = members[placing.entrant.member]
    best = placing.entrant.best
    rows.push([
      "{placing.place}",
      member.name,
      clock(best.time()),
      clock(per_km(best.time(), length)),
      start_text(member.runs[best.run], best.stretch),
    ])
  }

  unicode.format_table(rows, [:right, :left, :right, :right])
}

fn section(members: [Member], distance: Distance) -> Text {
  placings = rank(members, distance.length)
  var text = "{distance.heading}\n"
  text.add(
    if placings.is_empty() {
      "{no_time}\n"
    } else {
      ranking_table(members, distance.length, placings)
    }
  )
  text
}

pub fn to_text(members: [Member], distances: [Distance]) -> Text {
  distances.map(distance => section(members, distance)).join("\n")
}

expect per_km(150.1, 800_000) == 187.7 and per_km(240.0, 1_000_000) == 240.0
