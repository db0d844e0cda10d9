// Writes the comparison at one distance: a table of the members' bests, and then the record and the
// reasons.
import ./bests { Bests, Reason }
import ./club { Member }
import ./jumps
import ./records { Record, Standings }
import ./safe_text
import ./stretch { Stretch, is_passed }
import ./timing { Seconds, clock, signed }
import ./units { mm_per_km }
import ./untimed_runs
import ./wording { gives_position, jump_text, no_time, start_text }

fn time_or_dash(time: Seconds?) -> Text {
  if time is some(known) { clock(known) } else { "-" }
}

// Where the member's fastest stretch began.
fn beginning(member: Member, best: Bests) -> Text {
  claim if best.by_stretch is some(found)
      and is_passed(member.runs[found.run].samples, found.stretch.start) {
    gives_position(result, member.runs[found.run], found.stretch.start)
  }

  found = best.by_stretch else return "-"
  start_text(member.runs[found.run], found.stretch)
}

// Why the member's time is different, or that it isn't.
fn explanation(member: Member, best: Bests) -> Text {
  // A jump or a pause is put down to the run that the old laps were in.
  claim if best.by_laps is some(before)
      and (before.reason.jump is not none or before.reason.paused > 0) {
    result.starts_with("the laps in {member.runs[before.run].name} ")
  }

  before = best.by_laps else return "no run has enough whole laps"
  run = member.runs[before.run].name
  Reason { jump, paused, gained } = before.reason
  var faults = List<Text>(), causes = List<Text>()
  if jump is some(crossed) { faults.push("crossed {jump_text(crossed)}") }
  if paused > 0 { faults.push("left out {clock(paused)} of pauses") }
  if not faults.is_empty() { causes.push("the laps in {run} {faults.join(" and ")}") }
  if gained > 0 {
    choice = if best.by_stretch?.run == before.run { "start" } else { "run" }
    causes.push("another {choice} saves {clock(gained)}")
  }

  if causes.is_empty() { "no change" } else { causes.join(", but ") }
}

fn bests_table(members: [Member], standings: Standings) -> Text {
  var rows: List<List<Text>> = [["Member", "Laps", "Stretch", "Change", "Stretch began"]]
  for at, best in standings.bests {
    (before, after) = (best.by_laps?.time(), best.by_stretch?.time())
    if before is none and after is none { continue }
    change = if (before, after) is (some(was), some(now)) { signed(now - was) } else { "-" }
    rows.push([
      members[at].name,
      time_or_dash(before),
      time_or_dash(after),
      change,
      beginning(members[at], best),
    ])
  }

  safe_text.of_table(rows, [:left, :right, :right, :right])
}

fn holders(members: [Member], record: Record) -> Text {
  "{record.holders.map(at => members[at].name).join(" and ")} ({clock(record.time)})"
}

fn verdict(members: [Member], standings: Standings) -> Text {
  // With no record either way, it says no more than that. How far anyone ran isn't known here.
  claim (result == "Nobody has a time at this distance.")
    == (standings.by_laps is none and standings.by_stretch is none)

  match (standings.by_laps, standings.by_stretch) {
    (none, none) => no_time
    (none, some(after)) => "The record is set for the first time, by {holders(members, after)}."
    (some(before), none) =>
      "The record is taken from {holders(members, before)}, and nobody holds it."
    (some(before), some(after)) if before.holders == after.holders =>
      "The record stays with {holders(members, after)}."
    (some(before), some(after)) =>
      "The record changes hands, from {holders(members, before)} to {holders(members, after)}."
  }
}

fn holds(record: Record?, member: Size) -> Bool {
  record is some(held) and held.holders.has(member)
}

fn reason_line(member: Member, best: Bests) -> Text {
  "  {member.name}: {explanation(member, best)}."
}

fn start_line(member: Member, best: Bests) -> Text {
  "    The winning stretch began at {beginning(member, best)}."
}

spec fn is_holder(record: Record?, member: Int) -> Bool {
  record is some(held) and any holder in held.holders { holder == member }
}

spec fn is_owed_a_reason(standings: Standings, member: Int) -> Bool {
  best = standings.bests.get(member) else return false
  is_holder(standings.by_stretch, member)
    or is_holder(standings.by_laps, member)
    or best.by_laps?.time() != best.by_stretch?.time()
}

// Gives the reasons for those who held the record or hold it now, and then for the others whose
// time changed.
fn story(members: [Member], standings: Standings) -> List<Text> {
  // Every holder of the new record is told where their stretch began.
  claim every at, best in standings.bests {
    if is_holder(standings.by_stretch, at) { result.has(start_line(members[at], best)) }
  }

  // Nobody's time changes, and nobody wins or loses the record, without a reason.
  claim every at, best in standings.bests {
    if is_owed_a_reason(standings, at) { result.has(reason_line(members[at], best)) }
  }

  var lines: List<Text> = [verdict(members, standings)], others = List<Text>()
  for at, best in standings.bests {
    invariant every done in 0..at {
      if is_holder(standings.by_stretch, done) {
        lines.has(start_line(members[done], standings.bests[done]))
      }
    }

    invariant every done in 0..at {
      if is_owed_a_reason(standings, done) {
        line = reason_line(members[done], standings.bests[done])
        lines.has(line) or others.has(line)
      }
    }

    member = members[at]
    reason = reason_line(member, best)
    if holds(standings.by_stretch, at) {
      lines.push(reason)
      lines.push(start_line(member, best))
    } else if holds(standings.by_laps, at) {
      lines.push(reason)
    } else if best.by_laps?.time() != best.by_stretch?.time() {
      others.push(reason)
    }
  }

  if not others.is_empty() { lines.push("Other changes:") }
  lines + others
}

pub fn section(members: [Member], standings: Standings) -> Text {
  var text = "{standings.km} km\n"
  if standings.by_laps is not none or standings.by_stretch is not none {
    text.add("{bests_table(members, standings)}\n")
  }

  short = untimed_runs.lines(members, standings.km * mm_per_km, :short)
  text + safe_text.of_lines(story(members, standings) + short)
}
