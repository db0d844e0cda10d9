// A made-up club, whose runs show each way in which a best can change. They're the same every time.
import random
import ./club { Member }
import ./intake/recording { Reading, RecordedMember, RecordedRun }
import ./units { Mm, Ms }

type Phase =
  | run(meters: Int, seconds_per_km: Int)
  | stand(seconds: Int)
  | pause(seconds: Int)
  | jump(meters: Int)

const step_ms = 5000

// Adds a step to the end of a recording.
fn extend(edit readings: List<Reading>, ms: Int, mm: Int, is_paused: Bool = false) {
  edit last = readings[readings.size - 1]
  last.is_paused = is_paused
  next = Reading { ms: Ms(last.ms + ms), mm: Mm(last.mm + mm) }
  readings.push(next)
}

// Records a run as a watch would, with a pace that wanders by up to 4% from step to step.
fn record(name: Str, seed: Int, phases: [Phase]) -> RecordedRun {
  var rng = random.new(seed), readings: List<Reading> = [Reading { ms: 0, mm: 0 }]
  for phase in phases {
    match phase {
      :run(meters, seconds_per_km) => {
        for _ in 0..(meters * seconds_per_km).ceil_div(step_ms) {
          extend(edit readings, step_ms, step_ms * rng.between(960, 1040) / seconds_per_km)
        }
      }
      :stand(seconds) => extend(edit readings, seconds * 1000, 0)
      :pause(seconds) => extend(edit readings, seconds * 1000, 0, is_paused: true)
      :jump(meters) => extend(edit readings, step_ms, meters * 1000)
    }
  }

  RecordedRun { name, readings }
}

pub fn recorded() -> List<RecordedMember> {
  // She pauses her watch at two red lights.
  amara: List<RecordedRun> = [
    record("Town loop", 1, [
      :run(1700, 232),
      :pause(45),
      :run(1900, 234),
      :pause(50),
      :run(1700, 231),
    ]),
    record("Sunday long", 2, [:run(12_300, 282)]),
  ]

  // His fast five kilometers begin halfway through a lap.
  ben: List<RecordedRun> = [
    record("River tempo", 3, [:run(1500, 330), :run(5050, 236), :run(4000, 335)]),
  ]

  // Both of her fast kilometers lie across a mark.
  chloe: List<RecordedRun> = [
    record("Track night", 4, [
      :run(1400, 345),
      :run(1020, 204),
      :run(1100, 390),
      :run(1020, 199),
      :run(1200, 360),
    ]),
  ]

  // His watch loses its fix in a tunnel, and comes back far ahead.
  dev: List<RecordedRun> = [
    record("Tunnel route", 5, [:run(2300, 280), :jump(420), :run(7700, 284)]),
    record("Park 5K", 6, [:run(5080, 268)]),
  ]

  // She stops for water with her timer running.
  elif: List<RecordedRun> = [
    record("Harbor 10K", 7, [:run(400, 300), :run(5600, 245), :stand(20), :run(4500, 243)]),
  ]

  [
    RecordedMember { name: "Amara", runs: amara },
    RecordedMember { name: "Ben", runs: ben },
    RecordedMember { name: "Chloe", runs: chloe },
    RecordedMember { name: "Dev", runs: dev },
    RecordedMember { name: "Elif", runs: elif },
  ]
}

pub fn members() -> List<Member> {
  recorded().map(member => Member.of(member)) catch _ { panic("a made-up run never goes back") }
}
