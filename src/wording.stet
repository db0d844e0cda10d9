// The phrases that the comparison and the board share.
import ./club { Run }
import ./jumps { Jump }
import ./stretch { Point, Stretch, is_passed, passed_ms, watch_mm }
import ./timing { Seconds, clock, official }
import ./units { Thousandths, decimal_text, whole_meters }

pub const no_time = "Nobody has a time at this distance."

pub fn kilometers(mm: Int) -> Text { "{Thousandths.units(whole_meters(mm))} km" }

fn position_text(mm: Int, time: Seconds, run: Str) -> Text {
  "{kilometers(mm)}, {clock(time)} into {run}"
}

// `text` gives the watch's distance at the point, the time at which it was passed, and the run's
// name.
pub spec fn gives_position(text: Str, run: Run, point: Point) -> Bool {
  any time: Seconds {
    0 <= time.units * 100 - passed_ms(run.samples, point) < 100
      and text == position_text(watch_mm(run.samples, point), time, run.name)
  }
}

// Where in the run a stretch began.
pub fn start_text(run: Run, found: Stretch) -> Text {
  claim if is_passed(run.samples, found.start) { gives_position(result, run, found.start) }

  position_text(found.began_mm(run.samples), official(found.began_ms(run.samples)), run.name)
}

pub fn jump_text(jump: Jump) -> Text {
  Jump { from, to } = jump
  manner = if to.mm < from.mm { "backward" } else { "in {decimal_text(to.ms - from.ms)} s" }
  "a jump of {decimal_text((to.mm - from.mm).abs())} m {manner} at {kilometers(from.watch_mm())}"
}
