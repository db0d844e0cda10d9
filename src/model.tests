// A slow model of the board and of the whole comparison, old laps included. It cuts each run into
// pieces of 50 m and adds them up, so it never interpolates. It mustn't call the code that it's
// compared with.
import ./as_taken { Sample }
import ./intake/recording { Reading, RecordedMember, RecordedRun }

// Every generated piece takes a whole number of these, since 1 to 30 all divide it.
const ticks_per_ms = 23_290_895_628
const piece_mm = 50_000

// `watch_mm` is what the watch showed as the piece began. `jump` describes the step that the piece
// is part of, if nobody could have run it.
data Piece { from_mm: Int, to_mm: Int, watch_mm: Int, ticks: Int, is_paused: Bool, jump: Text? }

data OldBest { run: Text, ticks: Int, paused_ms: Int, jump: Text? }
data NewBest { run: Text, ticks: Int, start: Text, start_cells: Text }
data Row { name: Text, before: OldBest?, after: NewBest? }

fn ms(ticks: Int) -> Int { ticks.ceil_div(ticks_per_ms) }
fn tenths(ticks: Int) -> Int { ticks.ceil_div(100 * ticks_per_ms) }
fn km_text(mm: Int) -> Text { "{mm / 1_000_000}.{(mm / 1000 % 1000).zero_pad(3)} km" }

fn seconds_text(time: Int) -> Text { "{time / 10}.{time % 10}" }

fn time_text(time: Int) -> Text {
  (hours, minutes) = (time / 36_000, time % 36_000 / 600)
  rest = "{(time % 600 / 10).zero_pad(2)}.{time % 10}"
  if hours > 0 { "{hours}:{minutes.zero_pad(2)}:{rest}" } else { "{minutes}:{rest}" }
}

// Puts each wobble at the distance of the sample before it.
fn held(readings: [Reading]) -> List<Sample> {
  var samples = readings.map(read => Sample { ms: read.ms, mm: read.mm, is_paused: read.is_paused })
  for at in 1..samples.size {
    ahead = samples[at].mm - samples[at - 1].mm
    is_behind = -10_000 <= ahead < 0
    is_instant = samples[at].ms == samples[at - 1].ms and 0 < ahead <= 10_000
    if is_behind or is_instant { samples[at].mm = samples[at - 1].mm }
  }

  samples
}

// A hop is mended unless an earlier jump, mended or not, ended less than 60 s before it began.
pub fn as_taken(readings: [Reading]) -> List<Sample> {
  samples = held(readings)
  jumps =
    List.filled_by(max(samples.size - 1, 0), step => step).filter(step => is_jump(samples, step))
  var taken = copy samples
  for step in jumps {
    ahead = samples[step + 1].mm - samples[step].mm
    if ahead <= 0 or ahead > 25_000 or samples[step].is_paused { continue }
    if jumps.any(other => other < step and samples[step].ms - samples[other + 1].ms < 60_000) {
      continue
    }

    for edit later in taken[step + 1..] {
      later.mm -= ahead
      later.dropped_mm += ahead
    }
  }

  taken
}

// The position of the first reading that belongs to another outing.
pub fn second_outing(readings: [Reading]) -> Int? {
  samples = as_taken(readings)
  for at in 1..samples.size {
    (from, to) = (samples[at - 1], samples[at])
    if from.mm - to.mm > 10_000 and to.ms - from.ms > 60 * 60 * 1000 { return at }
  }

  none
}

// How far the step's pause has gone forward by the end of the step.
fn ridden_mm(samples: [Sample], step: Int) -> Int {
  var mm = 0
  for at in reverse 0..step + 1 {
    if not samples[at].is_paused { break }
    if samples[at + 1].mm > samples[at].mm { mm += samples[at + 1].mm - samples[at].mm }
  }

  mm
}

fn is_jump(samples: [Sample], step: Int) -> Bool {
  (from, to) = (samples[step], samples[step + 1])
  (ahead, lasted) = (to.mm - from.mm, to.ms - from.ms)
  is_too_fast = F64(ahead) > 12.5 * F64(lasted) or ahead > 100_000 + 7 * lasted
  is_ridden = ahead > 0 and ridden_mm(samples, step) > 50_000
  ahead < 0 or is_too_fast or is_ridden
}

// Describes the step as the watch showed it, if it's a jump in the samples as taken.
fn jump_text(samples: [Sample], watch: [Sample], step: Int) -> Text? {
  if not is_jump(samples, step) { return none }
  (from, to) = (watch[step], watch[step + 1])
  (meters, seconds) = ((to.mm - from.mm) / 1000, (to.ms - from.ms) / 1000)
  if meters < 0 { return "{-meters} m backward at {km_text(from.mm)}" }
  "{meters} m in {seconds} s at {km_text(from.mm)}"
}

pub fn has_jump(samples: [Sample], from: Sample, to: Sample) -> Bool {
  for step in 0..samples.size - 1 {
    if samples[step..step + 2] == [from, to] and is_jump(samples, step) { return true }
  }

  false
}

// Standing still and slipping back are one piece each.
fn pieces_of(run: RecordedRun) -> List<Piece> {
  (samples, watch) = (as_taken(run.readings), held(run.readings))
  var pieces = List<Piece>()
  for at in 1..samples.size {
    (from, to) = (samples[at - 1], samples[at])
    count = max((to.mm - from.mm) / piece_mm, 1)
    length = (to.mm - from.mm) / count
    for done in 0..count {
      pieces.push(Piece {
        from_mm: from.mm + done * length,
        to_mm: from.mm + (done + 1) * length,
        watch_mm: watch[at - 1].mm + done * length,
        ticks: (to.ms - from.ms) * ticks_per_ms / count,
        is_paused: from.is_paused,
        jump: jump_text(samples, watch, at - 1),
      })
    }
  }

  pieces
}

fn timer_ticks(pieces: [Piece]) -> Int {
  pieces.sum(piece => if piece.is_paused { 0 } else { piece.ticks })
}

// Every way to pick `km` whole laps in a row, earliest first.
fn all_laps(run: RecordedRun, km: Int) -> List<OldBest> {
  pieces = pieces_of(run)
  var marks: List<Int> = [0]
  for at, piece in pieces {
    if piece.to_mm == run.readings[0].mm + marks.size * 1_000_000 { marks.push(at + 1) }
  }

  List.filled_by(max(marks.size - km, 0), first => {
    laps = pieces[marks[first]..marks[first + km]]
    set_off =
      laps.find_where(piece => piece.to_mm > laps[0].from_mm) else panic("laps have a length")
    effort = laps[set_off..]
    OldBest {
      run: run.name,
      ticks: timer_ticks(laps),
      paused_ms: ms(effort.sum(piece => piece.ticks)) - ms(timer_ticks(effort)),
      jump: laps.filter_map(piece => piece.jump).first(),
    }
  })
}

// Every stretch that sets off from a piece, earliest first.
fn all_stretches(run: RecordedRun, mm: Int) -> List<NewBest> {
  pieces = pieces_of(run)
  var stretches = List<NewBest>(), began = 0
  for first, start in pieces {
    var ticks = 0
    for piece in pieces[first..] {
      if start.to_mm == start.from_mm or piece.jump is not none { break }
      ticks += piece.ticks
      if piece.to_mm == start.from_mm + mm {
        position = "{km_text(start.watch_mm)}, {time_text(tenths(began))} into {run.name}"
        start_cells = "{run.name},{start.watch_mm / 1000},{seconds_text(tenths(began))}"
        stretches.push(NewBest { run: run.name, ticks, start: position, start_cells })
        break
      }
    }

    began += start.ticks
  }

  stretches
}

fn new_best(member: RecordedMember, mm: Int) -> NewBest? {
  member.runs.flat_map(run => all_stretches(run, mm)).min_by(found => ms(found.ticks))
}

fn row_of(member: RecordedMember, km: Int) -> Row {
  // The older function compares the laps of one run exactly.
  each_run = member.runs.filter_map(run => all_laps(run, km).min_by(laps => laps.ticks))
  Row {
    name: member.name,
    before: each_run.min_by(laps => ms(laps.ticks)),
    after: new_best(member, km * 1_000_000),
  }
}

fn Row.old_time(self) -> Int? { @before.map(best => tenths(best.ticks)) }
fn Row.new_time(self) -> Int? { @after.map(best => tenths(best.ticks)) }

fn Row.table_line(self) -> Text {
  change = match (@old_time(), @new_time()) {
    (some(was), some(now)) if now < was => "-{time_text(was - now)}"
    (some(was), some(now)) if now > was => "+{time_text(now - was)}"
    (some(_), some(_)) => "0:00.0"
    else => "-"
  }

  was = @old_time().map(time => time_text(time)) else "-"
  now = @new_time().map(time => time_text(time)) else "-"
  "{@name} {was} {now} {change} {@after?.start else "-"}"
}

fn Row.reason(self) -> Text {
  before = @before else return "no run has enough whole laps"
  with_pauses = (ms(before.ticks) + before.paused_ms).ceil_div(100)
  paused = with_pauses - tenths(before.ticks)
  crossed = before.jump.map(jump => "crossed a jump of {jump}")
  left_out = "left out {time_text(paused)} of pauses"
  laps: Text? = match (crossed, paused) {
    (none, 0) => none
    (none, _) => "the laps in {before.run} {left_out}"
    (some(jump), 0) => "the laps in {before.run} {jump}"
    (some(jump), _) => "the laps in {before.run} {jump} and {left_out}"
  }

  if @after is some(after) and tenths(after.ticks) < with_pauses {
    choice = if after.run == before.run { "start" } else { "run" }
    saves = "another {choice} saves {time_text(with_pauses - tenths(after.ticks))}"
    return if laps is some(fault) { "{fault}, but {saves}" } else { saves }
  }

  laps else "no change"
}

fn holders(rows: [Row], time_of: fn(Row) -> Int?) -> List<Text> {
  lowest = rows.filter_map(row => time_of(row)).min() else return []
  rows.filter(row => time_of(row) == lowest).map(row => row.name)
}

fn verdict(rows: [Row], before: [Text], after: [Text]) -> Text {
  old_time = rows.filter_map(row => row.old_time()).min() else 0
  new_time = rows.filter_map(row => row.new_time()).min() else 0
  from = "{before.join(" and ")} ({time_text(old_time)})"
  to = "{after.join(" and ")} ({time_text(new_time)})"
  if before.is_empty() { return "The record is set for the first time, by {to}." }
  if after.is_empty() {
    return "The record is taken from {from}, and nobody holds it."
  }

  if before == after { return "The record stays with {to}." }
  "The record changes hands, from {from} to {to}."
}

// How far the highest reading is past the first.
pub fn reach_mm(readings: [Reading]) -> Int {
  readings.map(reading => reading.mm - readings[0].mm).max() else 0
}

// The lines that end a section of either command, without their padding.
pub fn short_lines(members: [RecordedMember], mm: Int) -> List<Text> {
  var lines = List<Text>()
  for member in members {
    for run in member.runs {
      (read, samples) = (reach_mm(run.readings), as_taken(run.readings))
      steps = List.filled_by(samples.size - 1, step => samples[step + 1].mm - samples[step].mm)
      covered = steps.filter(ahead => ahead > 0).sum()
      if read < mm or covered >= mm { continue }
      lengths = "reads {km_text(read)}, but is {km_text(covered)}"
      lines.push("{member.name}: {run.name} {lengths} without its hops and wobbles.")
    }
  }

  if not lines.is_empty() { lines.insert(0, "Short runs:") }
  lines
}

// The lines that should be printed, without their padding. Names have to be different.
pub fn expected_lines(members: [RecordedMember], km: Int) -> List<Text> {
  rows = members
    .map(member => row_of(member, km))
    .filter(row => row.before is not none or row.after is not none)
  short = short_lines(members, km * 1_000_000)
  if rows.is_empty() {
    return ["{km} km", "Nobody has a time at this distance."] + short
  }

  before = holders(rows, row => row.old_time())
  after = holders(rows, row => row.new_time())
  var lines: List<Text> = ["{km} km", "Member Laps Stretch Change Stretch began"]
  for row in rows { lines.push(row.table_line()) }
  lines.push("")
  lines.push(verdict(rows, before, after))

  var others = List<Text>()
  for row in rows {
    reason = "{row.name}: {row.reason()}."
    if before.has(row.name) or after.has(row.name) {
      lines.push(reason)
    } else if row.old_time() != row.new_time() {
      others.push(reason)
    }

    if after.has(row.name) and row.after is some(best) {
      lines.push("The winning stretch began at {best.start}.")
    }
  }

  if not others.is_empty() { lines.push("Other changes:") }
  lines + others + short
}

data Ranked { place: Int, name: Text, time: Int, best: NewBest }

fn ranked(members: [RecordedMember], mm: Int) -> List<Ranked> {
  times = members.filter_map(member => new_best(member, mm)).map(best => tenths(best.ticks))
  var rows = List<Ranked>()
  for place in 1..=members.size {
    for member in members {
      best = new_best(member, mm) else continue
      time = tenths(best.ticks)
      if place == 1 + times.count(other => other < time) {
        rows.push(Ranked { place, name: member.name, time, best })
      }
    }
  }

  rows
}

fn broken_text(run: RecordedRun, mm: Int) -> Text? {
  (samples, watch) = (as_taken(run.readings), held(run.readings))
  var lengths: List<Int> = [0], jumps = List<Text>(), covered = 0
  for step in 0..samples.size - 1 {
    ahead = samples[step + 1].mm - samples[step].mm
    if ahead > 0 { covered += ahead }
    if jump_text(samples, watch, step) is some(jump) {
      jumps.push(jump)
      lengths.push(0)
    } else {
      lengths[jumps.size] += ahead
    }
  }

  if covered < mm or lengths.any(length => length >= mm) { return none }
  longest = lengths.find_where(length => length == lengths.max()) else panic("there's a part")
  jump = if longest == jumps.size { jumps[longest - 1] } else { jumps[longest] }
  "{run.name} has a jump of {jump}, and its longest part is {km_text(lengths[longest])}."
}

// A section of the board, without its padding.
pub fn expected_board_lines(members: [RecordedMember], meters: Int) -> List<Text> {
  rows = ranked(members, meters * 1000)
  var lines: List<Text> = ["{meters} m"], broken = List<Text>()
  lines.push(
    if rows.is_empty() {
      "Nobody has a time at this distance."
    } else {
      "Place Member Time Per km Stretch began"
    }
  )
  for row in rows {
    pace = time_text((row.time * 1000).ceil_div(meters))
    lines.push("{row.place} {row.name} {time_text(row.time)} {pace} {row.best.start}")
  }

  for member in members {
    for text in member.runs.filter_map(run => broken_text(run, meters * 1000)) {
      broken.push("{member.name}: {text}")
    }
  }

  if not broken.is_empty() { lines.push("Broken runs:") }
  lines + broken + short_lines(members, meters * 1000)
}

// The rows of the board's CSV, after its header. Names have to be plain.
pub fn expected_board_rows(members: [RecordedMember], meters: Int) -> List<Text> {
  ranked(members, meters * 1000)
    .map(row => "{meters} m,{row.place},{row.name},{seconds_text(row.time)},{row.best.start_cells}")
}
