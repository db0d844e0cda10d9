import ./as_taken { Sample }
import ./club { Run }
import ./helpers { sampled }

const one_km = Distance { length: 1_000_000, heading: "1 km" }

fn even_run(name: Str) -> Run { Run { name, samples: sampled([(0, 0), (300, 1000)]) } }
fn leap(name: Str) -> Run { Run { name, samples: sampled([(0, 0), (1, 1000)]) } }

test "broken runs come by member and then by run, whatever the ranking" {
  members = [
    Member { name: "Cy", runs: [leap("Track"), leap("Hill")] },
    Member { name: "Ann", runs: [even_run("Park"), leap("Coast")] },
  ]
  fault = "has a jump of 1000 m in 1 s at 0.000 km, and its longest part is 0.000 km."
  expect section(members, one_km).lines()[3..]
    == ["Broken runs:", "  Cy: Track {fault}", "  Cy: Hill {fault}", "  Ann: Coast {fault}"]
}

test "a name can't start a line of the board, or steer the terminal" {
  name = "a\nb\u{1b}[2J"
  text = section([Member { name, runs: [even_run(name), leap(name)] }], one_km)
  expect text.lines().size == 5 and text.count("a\u{fffd}b\u{fffd}[2J") == 4
}

const csv_header = "distance,place,member,seconds,run,start_meters,start_seconds\n"

test "a name gets an apostrophe or quotes only where it needs them" {
  (name, cell) = each(
    ("=1+1", "'=1+1"),
    ("+A1", "'+A1"),
    ("-A1", "'-A1"),
    ("@A1", "'@A1"),
    ("＝A1", "'＝A1"),
    (`=IF(A1,"x")`, `"'=IF(A1,""x"")"`),
    ("a\nb", "a\u{fffd}b"),
    ("5K - park", "5K - park"),
    ("ann@club", "ann@club"),
    ("'t Hooft", "'t Hooft"),
  )
  expect to_csv([Member { name, runs: [even_run(name)] }], [one_km])
    == "{csv_header}1 km,1,{cell},300.0,{cell},0,0.0\n"
}

test "a start that's taken to be below zero is shown as the watch had it, rounded down" {
  (mm, cell, shown) = each((-1, "24", "0.024"), (-14_500, "10", "0.010"), (-25_000, "0", "0.000"))
  samples = [
    Sample { ms: 0, mm, dropped_mm: 25_000 },
    Sample { ms: 300_000, mm: mm + 1_000_000, dropped_mm: 25_000 },
  ]
  members = [Member { name: "Ann", runs: [Run { name: "Park", samples }] }]
  expect section(members, one_km).ends_with("  {shown} km, 0:00.0 into Park\n")
  expect to_csv(members, [one_km]) == "{csv_header}1 km,1,Ann,300.0,Park,{cell},0.0\n"
}

test "with no times, the CSV is only its header" {
  expect to_csv([Member { name: "Cy", runs: [leap("Track")] }], [one_km]) == csv_header
}
