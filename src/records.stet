// The club's record at one distance, by whole laps and by the fastest stretch.
import ./bests { Bests, best_stretch, has_true_reason, is_personal_best }
import ./club { Member }
import ./timing { Seconds }
import ./units { Km }

// Members with equal times share a record. The holders are positions among the members, in order.
pub data Record { time: Seconds, holders: List<Size> }

// `bests` has an item for each member.
pub data Standings { km: Km, bests: List<Bests>, by_laps: Record?, by_stretch: Record? }

// Nobody is faster than the record, and it's held by just those who ran that time, if anyone has
// one. Each is listed once and in order, so two records have the same holders only if the lists are
// equal.
pub spec fn is_record(times: [Seconds?], record: Record?) -> Bool {
  match record {
    none => every time in times { time is none }
    some(held) => held.holders.size > 0
      and (every at in 1..held.holders.size { held.holders[at - 1] < held.holders[at] })
      and (every holder in held.holders { holder < times.size and times[holder] == held.time })
      and every member, time in times {
        if time is some(ran) { ran > held.time or held.holders.has(Size(member)) }
      }
  }
}

fn record_of(times: [Seconds?]) -> Record? {
  claim is_record(times, result)

  var record: Record? = none
  for member, time in times {
    ran = time else continue
    if edit record is some(held) and ran >= held.time {
      if ran == held.time { held.holders.push(member) }
    } else {
      record = Record { time: ran, holders: [member] }
    }
  }

  record
}

pub fn Standings.of(members: [Member], km: Km) -> Standings {
  claim if succeeds {
    result.km == km and result.bests.size == members.size and every at, member in members {
      is_personal_best(member.runs, km * 1_000_000, result.bests[at].by_stretch)
        and has_true_reason(member.runs, km, result.bests[at])
    }
  }

  // Each is the very stretch that the board ranks, so it has the same time and start.
  claim if succeeds {
    every at, member in members {
      result.bests[at].by_stretch == best_stretch(member.runs, km * 1_000_000)
    }
  }

  claim if succeeds {
    is_record(result.bests.map(best => best.by_laps?.time()), result.by_laps)
      and is_record(result.bests.map(best => best.by_stretch?.time()), result.by_stretch)
  }

  var compared = List<Bests>()
  for member in members { compared.push(bests.compare(member.runs, km)) }
  by_laps = record_of(compared.map(best => best.by_laps?.time()))
  by_stretch = record_of(compared.map(best => best.by_stretch?.time()))
  Standings { km, bests: compared, by_laps, by_stretch }
}
