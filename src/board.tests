import ./helpers { member_of, one_step, recorded, run_of }
import ./intake/recording { Reading }

const one_km = Distance { length: 1_000_000, heading: "1 km" }

const steady: List<Reading> = one_step(1_000_000, 300_000)
const leap: List<Reading> = one_step(1_000_000, 1000)

test "broken runs come by member and then by run, whatever the ranking" {
  members = [
    Member { name: "Cy", runs: [run_of(leap, "Track"), run_of(leap, "Hill")] },
    Member { name: "Ann", runs: [run_of(steady, "Park"), run_of(leap, "Coast")] },
  ]
  fault = "has a jump of 1000 m in 1 s at 0.000 km, and its longest part is 0.000 km."
  expect section(members, one_km).lines()[3..]
    == ["Broken runs:", "  Cy: Track {fault}", "  Cy: Hill {fault}", "  Ann: Coast {fault}"]
}

test "a name can't start a line of the board, or steer the terminal" {
  name = "a\nb\u{1b}[2J"
  text = section([Member { name, runs: [run_of(steady, name), run_of(leap, name)] }], one_km)
  expect text.lines().size == 5 and text.count("a\u{fffd}b\u{fffd}[2J") == 4
}

const csv_header = "distance,place,member,seconds,run,start_meters,start_seconds\n"

test "a name gets an apostrophe or quotes only where it needs them" {
  (name, cell) = each(
    ("=1+1", "'=1+1"),
    ("+A1", "'+A1"),
    ("-A1", "'-A1"),
    ("@A1", "'@A1"),
    ("＝A1", "'＝A1"),
    (`=IF(A1,"x")`, `"'=IF(A1,""x"")"`),
    ("a\nb", "a\u{fffd}b"),
    ("5K - park", "5K - park"),
    ("ann@club", "ann@club"),
    ("'t Hooft", "'t Hooft"),
  )
  expect to_csv([Member { name, runs: [run_of(steady, name)] }], [one_km])
    == "{csv_header}1 km,1,{cell},300.0,{cell},0,0.0\n"
}

test "a start that's taken to be below zero is shown as the watch had it, rounded down" {
  (mm, cell, shown) = each((-1, "24", "0.024"), (-14_500, "10", "0.010"), (-25_000, "0", "0.000"))

  // A hop of 25 m is mended, and then the watch leaps ahead and comes back.
  hop_and_leap = recorded([(0, 0), (0, 25), (0, 100)])
  race = [Reading { ms: 0, mm: mm + 25_000 }, Reading { ms: 300_000, mm: mm + 1_025_000 }]
  members = [member_of("Ann", hop_and_leap + race)]
  expect members[0].runs[0].samples[3].mm == mm
  expect section(members, one_km).ends_with("  {shown} km, 0:00.0 into Park\n")
  expect to_csv(members, [one_km]) == "{csv_header}1 km,1,Ann,300.0,Park,{cell},0.0\n"
}

test "with no times, the CSV is only its header" {
  expect to_csv([Member { name: "Cy", runs: [run_of(leap, "Track")] }], [one_km]) == csv_header
}
