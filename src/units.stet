// The units that times and distances are kept in, and their limits.

pub const mm_per_km = 1_000_000

// These leave room for Unix times and for a faulty odometer. They also let a time that's
// interpolated at both ends be worked out exactly in an i128.
pub const max_ms = 10_000_000_000_000
pub const max_km = 100_000

pub type Ms = Int where 0 <= it <= max_ms
pub type Mm = Int where 0 <= it <= max_km * mm_per_km

// The length of a named distance, in millimeters.
pub type Length = Int where 400_000 <= it <= max_km * mm_per_km

// A distance to compare at. It's whole kilometers, since the older function has no time for any
// other.
pub type Km = Int where 1 <= it <= max_km

// Milliseconds and millimeters are read and written as seconds and meters.
pub type Thousandths = Decimal(3)

// Rounds down.
pub fn whole_meters(mm: Int) -> Int { mm.floor_div(1000) }

pub fn decimal_text(thousandths: Int) -> Text {
  "{Thousandths.units(thousandths).text().without_trailing_zeros()}"
}
