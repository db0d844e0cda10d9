// Everyone's place at one distance, by their fastest stretch.
import ./bests { StretchBest, best_stretch, is_personal_best }
import ./club { Member }
import ./recording { Length }

// `member` is a position among the members.
pub data Entrant { member: Size, best: StretchBest }
pub data Placing { place: Int, entrant: Entrant }

fn Entrant.tenths(self) -> Int { @best.time().units }

// The members who have a time, in the file's order.
fn entrants(members: [Member], length: Length) -> List<Entrant> {
  var found = List<Entrant>()
  for at, member in members {
    best = best_stretch(member.runs, length) else continue
    found.push(Entrant { member: at, best })
  }

  found
}

// Members with the same tenth share a place, and come in the file's order.
pub fn rank(members: [Member], length: Length) -> List<Placing> {
  // Each time is that member's best, and only those with no stretch at all are left out.
  claim every placing in result {
    placing.entrant.member < members.size
      and is_personal_best(members[placing.entrant.member].runs, length, placing.entrant.best)
  }

  claim every at, member in members {
    is_personal_best(member.runs, length, none)
      or any placing in result { placing.entrant.member == at }
  }

  // Nobody is ranked twice. The faster come first, and equals come in the file's order.
  claim every later in 0..result.size {
    every earlier in 0..later {
      (a, b) = (result[earlier].entrant, result[later].entrant)
      a.member != b.member
        and (a.best.time() < b.best.time()
          or (a.best.time() == b.best.time() and a.member < b.member))
    }
  }

  // A place is one more than the number who were faster.
  claim every placing in result {
    placing.place
      == 1 + result.count(other => other.entrant.best.time() < placing.entrant.best.time())
  }

  var in_order = entrants(members, length)
  in_order.sort_by(entrant => (entrant.tenths(), entrant.member))

  var placings = List<Placing>(), place = 1
  for at, entrant in in_order {
    if at > 0 and in_order[at - 1].tenths() < entrant.tenths() { place = at + 1 }
    placings.push(Placing { place, entrant })
  }

  placings
}
