type Tenths = Int where 0 <= it <= 100_000_000_000

// Reads a time back, and returns none unless each field after the first is two digits below 60.
fn tenths_in(text: Str) -> Int? {
  (whole, some(tenth)) = text.cut('.') else return none
  var seconds = 0
  for at, field in whole.split(':').list() {
    number = try field.parse_digits(10)
    if at > 0 and (field.size != 2 or number >= 60) { return none }
    seconds = seconds * 60 + number
  }

  if tenth.size == 1 { seconds * 10 + try tenth.parse_digits(10) } else { none }
}

fn expect_to_read_back(tenths: Int) {
  text = clock(Seconds.units(tenths))
  expect tenths_in(text) == tenths
  expect text.count(":") == if tenths < 36_000 { 1 } else { 2 }
}

test "every time of up to two hours reads back the same" {
  for tenths in 0..=72_000 { expect_to_read_back(tenths) }
}

test "a longer time reads back too" (tenths: Tenths) { expect_to_read_back(tenths) }
