// Everyone's place at one distance, by their fastest stretch.
part proofs/ranking

import ./bests { StretchBest, best_stretch, is_personal_best }
import ./club { Member }
import ./timing { Seconds }
import ./units { Length }

// `member` is a position among the members.
pub data Entrant { member: Size, best: StretchBest }
pub data Placing { place: Int, entrant: Entrant }

fn Entrant.tenths(self) -> Int { @best.time().units }

spec fn is_own_best(members: [Member], length: Int, entrant: Entrant) -> Bool {
  entrant.member < members.size
    and is_personal_best(members[entrant.member].runs, length, entrant.best)
}

spec fn has_no_stretch(member: Member, length: Int) -> Bool {
  is_personal_best(member.runs, length, none)
}

// Two different members, of whom the first is faster, or as fast and earlier in the file.
spec fn is_ahead(a: Entrant, b: Entrant) -> Bool {
  a.member != b.member
    and (a.best.time() < b.best.time() or (a.best.time() == b.best.time() and a.member < b.member))
}

spec fn has_true_place(placings: [Placing], placing: Placing) -> Bool {
  time = placing.entrant.best.time()
  placing.place == 1 + placings.count(other => other.entrant.best.time() < time)
}

// The members who have a time, in the file's order.
fn find_entrants(members: [Member], length: Length) -> List<Entrant> {
  claim every entrant in result { is_own_best(members, length, entrant) }
  claim every entrant in result {
    best_stretch(members[entrant.member].runs, length) == entrant.best
  }

  claim every at, member in members {
    has_no_stretch(member, length) or any entrant in result { entrant.member == at }
  }

  claim every later in 0..result.size {
    every earlier in 0..later { result[earlier].member < result[later].member }
  }

  var found = List<Entrant>()
  for at, member in members {
    // Everyone found so far is an earlier member, with their own best.
    invariant every entrant in found {
      entrant.member < at
        and is_own_best(members, length, entrant)
        and best_stretch(members[entrant.member].runs, length) == entrant.best
    }

    best = best_stretch(member.runs, length) else continue
    found.push(Entrant { member: at, best })
  }

  found
}

fn fastest_first(entrants: [Entrant]) -> List<Entrant> {
  proved require every later in 0..entrants.size {
    every earlier in 0..later { entrants[earlier].member < entrants[later].member }
  }

  claim every entrant in result { entrants.has(entrant) }
  claim every entrant in entrants { result.has(entrant) }
  claim every later in 0..result.size {
    every earlier in 0..later { is_ahead(result[earlier], result[later]) }
  }

  entrants.sorted_by(entrant => (entrant.tenths(), entrant.member))
}

fn with_places(in_order: [Entrant]) -> List<Placing> {
  proved require every later in 0..in_order.size {
    every earlier in 0..later { is_ahead(in_order[earlier], in_order[later]) }
  }

  claim result.size == in_order.size
    and every at, placing in result { placing.entrant == in_order[at] }
  claim every placing in result { has_true_place(result, placing) }

  var placings = List<Placing>(), place = 1
  for at, entrant in in_order {
    invariant placings.size == at and every done, placing in placings {
      placing.entrant == in_order[done] and is_first_of_tie(in_order, placing.place - 1, done)
    }

    invariant place == if at == 0 { 1 } else { placings[at - 1].place }

    if at > 0 and in_order[at - 1].tenths() < entrant.tenths() { place = at + 1 }
    placings.push(Placing { place, entrant })
  }

  prove every placing in placings { has_true_place(placings, placing) } by {
    counts_the_faster(placings, placing.entrant.best.time(), placing.place - 1)
  }

  placings
}

// Members with the same tenth share a place, and come in the file's order.
pub fn rank(members: [Member], length: Length) -> List<Placing> {
  // Each time is that member's best, and only those with no stretch at all are left out.
  claim every placing in result { is_own_best(members, length, placing.entrant) }
  claim every at, member in members {
    has_no_stretch(member, length) or any placing in result { placing.entrant.member == at }
  }

  // It's the very stretch that the comparison shows, so it has the same time and start.
  claim every placing in result {
    best_stretch(members[placing.entrant.member].runs, length) == placing.entrant.best
  }

  // Nobody is ranked twice. The faster come first, and equals come in the file's order.
  claim every later in 0..result.size {
    every earlier in 0..later { is_ahead(result[earlier].entrant, result[later].entrant) }
  }

  // A place is one more than the number who were faster.
  claim every placing in result { has_true_place(result, placing) }

  with_places(fastest_first(find_entrants(members, length)))
}
