part of hops

// `moved` is where the point is once the leg `hop` has been mended.
spec fn is_moved_point(samples: [Sample], hop: Int, point: Point, moved: Point) -> Bool {
  is_passed(samples, point)
    and moved.leg == point.leg
    and point.leg != hop
    and moved.mm == point.mm - (if point.leg > hop { leg_mm(samples, hop) } else { 0 })
}

proof fn moving_back_keeps_the_time(
  samples: [Sample],
  hop: Int,
  taken: [Sample],
  found: Stretch,
  start: Point,
  end: Point,
) {
  require is_moved_back(samples, hop, taken)
  require is_moved_point(samples, hop, found.start, start),
    is_moved_point(samples, hop, found.end, end)
  claim elapsed_ms(taken, start, end) == elapsed_ms(samples, found.start, found.end)

  prove taken[start.leg + 1].mm - taken[start.leg].mm
    == samples[start.leg + 1].mm - samples[start.leg].mm
  prove taken[end.leg + 1].mm - taken[end.leg].mm == samples[end.leg + 1].mm - samples[end.leg].mm
  prove start.mm - taken[start.leg].mm == found.start.mm - samples[start.leg].mm
  prove end.mm - taken[end.leg].mm == found.end.mm - samples[end.leg].mm
}
