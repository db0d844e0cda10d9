// The runs whose watch showed a distance, but which fall short of it without their hops and
// wobbles.
import ./club { Member, Run }
import ./parts { covered_mm, forward_mm, has_stretch, is_broken }
import ./recording { Length }

// `member` is a position among the members, and `run` among that member's runs. `mm` is how far the
// run's steps go forward.
pub data ShortRun { member: Size, run: Size, mm: Int }

// Its readings reach the distance, but its forward steps as taken, jumps included, add up to less.
spec fn is_short(run: Run, length: Int) -> Bool {
  run.reach_mm >= length and covered_mm(run.samples, run.samples.size - 1) < length
}

spec fn is_rightly_listed(members: [Member], length: Int, listed: ShortRun) -> Bool {
  member = members.get(listed.member) else return false
  run = member.runs.get(listed.run) else return false
  is_short(run, length) and listed.mm == covered_mm(run.samples, run.samples.size - 1)
}

spec fn is_listed_if_short(
  members: [Member],
  length: Int,
  member: Int,
  run: Int,
  short: [ShortRun],
) -> Bool {
  if 0 <= member < members.size
      and 0 <= run < members[member].runs.size
      and is_short(members[member].runs[run], length) {
    any listed in short { listed.member == member and listed.run == run }
  }
}

pub fn find(members: [Member], length: Length) -> List<ShortRun> {
  // Each run that's listed is short, and has the length that's given.
  claim every listed in result { is_rightly_listed(members, length, listed) }

  // Every short run is listed, even if its member has a time.
  claim every member in 0..members.size {
    every run in 0..members[member].runs.size {
      is_listed_if_short(members, length, member, run, result)
    }
  }

  // Each comes once, by member and then by run.
  claim every at in 1..result.size {
    (result[at - 1].member, result[at - 1].run) < (result[at].member, result[at].run)
  }

  var short = List<ShortRun>()
  for member in 0..members.size {
    for run in 0..members[member].runs.size {
      if members[member].runs[run].reach_mm < length { continue }
      mm = forward_mm(members[member].runs[run].samples)
      if mm < length { short.push(ShortRun { member, run, mm: Int(mm) }) }
    }
  }

  short
}

// A run whose readings reach the distance has a stretch, is broken or is short, and only one.
pub proof fn no_race_vanishes(run: Run, length: Length) {
  require run.reach_mm >= length
  claim Int(has_stretch(run.samples, length))
      + Int(is_broken(run.samples, length))
      + Int(is_short(run, length))
    == 1

  parts.a_stretch_is_covered(run.samples, length)
}
