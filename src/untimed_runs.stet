// Finds the runs that went a distance but have no time at it, and says why.
import ./club { Member, Run }
import ./parts { Break, covered_mm, find_break, forward_mm, has_stretch, is_broken, is_true_break }
import ./units { Length }
import ./wording { jump_text, kilometers }

pub table Kind | heading: Str {
  broken       | "Broken runs:"
  short        | "Short runs:"
}

// `covered` is how far a short run's steps go forward, in millimeters.
type Cause = broken(Break) | short(covered: Int)

// `member` is a position among the members, and `run` among that member's runs.
data UntimedRun { member: Size, run: Size, cause: Cause }

// Its readings reach the distance, but its forward steps as taken, jumps included, add up to less.
spec fn is_short(run: Run, length: Int) -> Bool {
  run.reach_mm >= length and covered_mm(run.samples, run.samples.size - 1) < length
}

spec fn is_of_kind(run: Run, length: Int, kind: Kind) -> Bool {
  match kind {
    :broken => is_broken(run.samples, length)
    :short => is_short(run, length)
  }
}

spec fn is_true_cause(run: Run, length: Int, kind: Kind, cause: Cause) -> Bool {
  match cause {
    :broken(found) =>
      kind == :broken and is_true_break(run.samples, found) and found.longest.mm < length
    :short(covered) => kind == :short and covered == covered_mm(run.samples, run.samples.size - 1)
  }
}

// Returns none unless the run is of that kind.
fn find_cause(run: Run, length: Length, kind: Kind) -> Cause? {
  claim (result is not none) == is_of_kind(run, length, kind)
  claim if result is some(cause) { is_true_cause(run, length, kind, cause) }

  match kind {
    :broken => Cause.broken(try find_break(run.samples, length))
    :short => {
      if run.reach_mm < length { return none }
      covered = forward_mm(run.samples)
      if covered < length { Cause.short(Int(covered)) } else { none }
    }
  }
}

spec fn is_rightly_listed(members: [Member], length: Int, kind: Kind, listed: UntimedRun) -> Bool {
  member = members.get(listed.member) else return false
  run = member.runs.get(listed.run) else return false
  is_of_kind(run, length, kind) and is_true_cause(run, length, kind, listed.cause)
}

// It looks for one kind at a time, since the comparison has no use for the broken runs.
fn find(members: [Member], length: Length, kind: Kind) -> List<UntimedRun> {
  // Each run that's listed is of that kind, and by the cause that's given.
  claim every listed in result { is_rightly_listed(members, length, kind, listed) }

  // Every run of that kind is listed, even if its member has a time.
  claim every member in 0..members.size {
    every run in 0..members[member].runs.size {
      is_listed_if_of_kind(members, length, kind, member, run, result)
    }
  }

  // Each comes once, by member and then by run.
  claim every at in 1..result.size {
    (result[at - 1].member, result[at - 1].run) < (result[at].member, result[at].run)
  }

  var untimed = List<UntimedRun>()
  for member in 0..members.size {
    for run in 0..members[member].runs.size {
      cause = find_cause(members[member].runs[run], length, kind) else continue
      untimed.push(UntimedRun { member, run, cause })
    }
  }

  untimed
}

spec fn is_listed_if_of_kind(
  members: [Member],
  length: Int,
  kind: Kind,
  member: Int,
  run: Int,
  untimed: [UntimedRun],
) -> Bool {
  if 0 <= member < members.size
      and 0 <= run < members[member].runs.size
      and is_of_kind(members[member].runs[run], length, kind) {
    any listed in untimed { listed.member == member and listed.run == run }
  }
}

fn line(members: [Member], untimed: UntimedRun) -> Text {
  member = members[untimed.member]
  run = member.runs[untimed.run]
  why = match untimed.cause {
    :broken(Break { jump, longest }) =>
      "has {jump_text(jump)}, and its longest part is {kilometers(longest.mm)}"
    :short(covered) =>
      "reads {kilometers(run.reach_mm)}, but is {kilometers(covered)} without its hops and wobbles"
  }

  "  {member.name}: {run.name} {why}."
}

// A heading and a line for each run of that kind, or nothing if there are none.
pub fn lines(members: [Member], length: Length, kind: Kind) -> List<Text> {
  var listed = find(members, length, kind).map(untimed => line(members, untimed))
  if not listed.is_empty() { listed.insert(0, kind.heading) }
  listed
}

// A run whose readings reach the distance has a stretch, is broken or is short, and only one.
pub proof fn no_race_vanishes(run: Run, length: Length) {
  require run.reach_mm >= length
  claim Int(has_stretch(run.samples, length))
      + Int(is_broken(run.samples, length))
      + Int(is_short(run, length))
    == 1

  parts.a_stretch_is_covered(run.samples, length)
}
