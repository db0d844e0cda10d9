// The distances that the board is made for, and how they're written on the command line.
import ./units { Length, decimal_text }

pub data Distance { length: Length, heading: Text }

const mm_per_mile = 1_609_344

table Race | length: Length | heading: Str {
  mile     | mm_per_mile    | "Mile"
  half     | 21_097_500     | "Half marathon"
  marathon | 42_195_000     | "Marathon"
}

table Unit | mm: Int     | max_places: Int {
  m        | 1000        | 3
  km       | 1_000_000   | 3
  mi       | mm_per_mile | 0
}

pub const forms: LogLine = "mile, half, marathon, or digits joined to m, km or mi, as in 800m or 10mi. With m or km, a point and one to three more digits may follow, as in 1.5km. The limits are 400 m and 100,000 km"

pub const usual: List<Distance> = ["400m", "1km", "mile", "5km", "10km", "half", "marathon"].map(
  text => parse(text) else panic("the usual distances are written correctly")
)

// Reads digits, and perhaps a point and more digits, as a number of thousandths.
fn parse_number(text: Str, max_places: Int) -> Int? {
  (whole, after_point) = text.cut('.')
  if whole.is_empty() { return none }
  if after_point is some(places) and not (1 <= places.size <= max_places) { return none }
  "{whole}{(after_point else "").pad_end(3, '0')}".parse_digits(10)
}

// Returns none unless the text is one of the `forms`, and within their limits.
pub fn parse(text: Str) -> Distance? {
  if Race.from_name(text) is some(race) {
    return Distance { length: race.length, heading: race.heading }
  }

  number_size = try text.bytes.find_where(byte => byte.is_letter())
  unit = try Unit.from_name(text[number_size..])
  thousandths = try parse_number(text[..number_size], unit.max_places)

  // Nothing is rounded, since a number of miles is whole.
  length = try Length.of(try thousandths.mul_div(unit.mm, 1000, :half_even))
  Distance { length, heading: "{decimal_text(thousandths)} {unit.name}" }
}

// Puts the shortest first. Of equal distances, it keeps the first that was given.
pub fn in_order(given: [Distance]) -> List<Distance> {
  var ordered = given.sorted_by(distance => distance.length)
  ordered.dedup_by(distance => distance.length)
  ordered
}
