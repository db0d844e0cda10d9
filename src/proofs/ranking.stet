part of ranking

// Just those before `first` are faster than the one at `at`.
spec fn is_first_of_tie(in_order: [Entrant], first: Int, at: Int) -> Bool {
  0 <= first <= at < in_order.size and every other, entrant in in_order {
    (entrant.best.time() < in_order[at].best.time()) == (other < first)
  }
}

proof fn counts_the_faster(placings: [Placing], time: Seconds, faster: Int) {
  require 0 <= faster <= placings.size
  require every at, placing in placings { (placing.entrant.best.time() < time) == (at < faster) }
  claim placings.count(other => other.entrant.best.time() < time) == faster
  decreases placings.size

  if placings.size > 0 {
    counts_the_faster(placings[..placings.size - 1], time, min(faster, placings.size - 1))
  }
}
