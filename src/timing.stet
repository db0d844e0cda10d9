// Times as the club publishes and compares them.

pub type Seconds = Decimal(1)

// Rounds up to a tenth of a second, as athletics does, so nobody is credited with more than they
// ran.
pub fn official(ms: Int) -> Seconds {
  claim result.units * 100 - 100 < ms <= result.units * 100

  Seconds.units(ms.ceil_div(100))
}

// Writes a time as 4:05.0, or as 1:04:05.0 from an hour on.
pub fn clock(time: Seconds) -> Text {
  require time >= 0

  whole = time.units / 10
  seconds = "{(whole % 60).zero_pad(2)}.{time.units % 10}"
  if whole < 3600 { return "{whole / 60}:{seconds}" }
  "{whole / 3600}:{(whole / 60 % 60).zero_pad(2)}:{seconds}"
}

pub fn signed(change: Seconds) -> Text {
  sign = if change < 0 { "-" } else if change > 0 { "+" } else { "" }
  "{sign}{clock(change.abs())}"
}

expect [0, 1, 100, 101].map(ms => official(ms).units) == [0, 1, 1, 2]
expect clock(245.0) == "4:05.0" and clock(3599.9) == "59:59.9" and clock(3845.1) == "1:04:05.1"
expect signed(-0.1) == "-0:00.1" and signed(61.0) == "+1:01.0" and signed(0) == "0:00.0"
