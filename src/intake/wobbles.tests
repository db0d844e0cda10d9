// These go by way of a file, so that they also check the line that's refused.
import ../generators { Moves, Wobble, Wobbles, recording_of, with_wobbles }
import ../helpers { as_samples, recorded, sampled }
import ./runs_file { BadLine, header, parse, problem_in, taken }

test "a wobble is the same as standing still for its time" (moves: Moves, wobbles: Wobbles) {
  run = recording_of(moves)
  readings = with_wobbles(run, wobbles)
  standing = wobbles.map(wobble => Wobble {
    ..wobble,
    mm: 0,
    seconds: if wobble.mm > 0 { 0 } else { wobble.seconds },
  })

  expect taken(readings) == as_samples(with_wobbles(run, standing))
}

test "the step after a wobble is measured from the distance as taken" {
  expect taken(recorded([(0, 500), (0, 510), (1, 514)]))
    == sampled([(0, 500), (0, 500)]) + [Sample { ms: 1000, mm: 500_000, dropped_mm: 14_000 }]
  expect jumps.find(taken(recorded([(0, 500), (0, 510), (1, 526)]))) == [false, true]
  expect taken(recorded([(0, 500), (1, 490), (2, 512)])) == sampled([(0, 500), (1, 500), (2, 512)])
}

test "another outing is over 10 m behind the sample as taken, and over an hour after it" {
  expect problem_in("Ann,Park,3610.001,39.999,") == :another_outing
  expect problem_in(each("Ann,Park,3610,0,", "Ann,Park,3610.001,40,", "Ann,Park,99999,60,")) is none

  // The wobble is taken to be at 50 m, and the hour counts from its time.
  wobbly = "{header}Ann,Park,10,50,\nAnn,Park,20,44,\nBen,Park,0,0,\n"
  expect parse("{wobbly}Ann,Park,3621,38,\n") fails BadLine { line: 5, problem: :another_outing }
  expect parse("{wobbly}Ann,Park,3620,38,\n")[0].runs[0].samples.size == 3
}

test "another outing is refused at its first row, however the two went" (
  first: Moves,
  second: Moves,
  wobbles: Wobbles,
  extra_ms: u32,
) {
  // The first outing ends at least a kilometer ahead of where the second begins.
  earlier = with_wobbles(recording_of(first), wobbles)
    .map(reading => Reading { ..reading, mm: reading.mm + 1_150_000 })
  gap_ms = earlier[earlier.size - 1].ms + 3_600_000 + Int(extra_ms)
  later = recording_of(second).map(reading => Reading { ..reading, ms: reading.ms + gap_ms })
  expect taken(earlier + later) fails BadLine { line, problem: :another_outing }
    and line == earlier.size + 2
}
