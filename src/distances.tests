test "each form gives its exact length and its heading" {
  (text, length, heading) = each(
    ("mile", 1_609_344, "Mile"),
    ("half", 21_097_500, "Half marathon"),
    ("marathon", 42_195_000, "Marathon"),
    ("800m", 800_000, "800 m"),
    ("1000m", 1_000_000, "1000 m"),
    ("1609.344m", 1_609_344, "1609.344 m"),
    ("01.50km", 1_500_000, "1.5 km"),
    ("10.000km", 10_000_000, "10 km"),
    ("1.005km", 1_005_000, "1.005 km"),
    ("1mi", 1_609_344, "1 mi"),
    ("10mi", 16_093_440, "10 mi"),
    ("0000000000000000000000005km", 5_000_000, "5 km"),
  )
  expect parse(text) == Distance { length, heading }
}

test "the limits are 400 m and 100,000 km" {
  (inside, outside) = each(
    ("400m", "399.999m"),
    ("0.4km", "0.399km"),
    ("1mi", "0mi"),
    ("100000000m", "100000000.001m"),
    ("100000km", "100000.001km"),
    ("62137mi", "62138mi"),
  )
  expect parse(inside) is not none and parse(outside) is none
}

test "a number that's too large to hold is refused" {
  expect parse("{"9".repeat(each(10..30))}{each("m", "km", "mi")}") is none
}

test "nothing else is a distance" {
  bad_numbers = ["km", ".5km", "1.km", "1.2345km", "1.5mi", "1.0mi", "1.2.3km", "1,000m", "1e3m"]
  bad_units = ["", "800", "5k", "5KM", "5kmm", "1mile", "Mile", "halfm"]
  strays = ["+5km", "-5km", "1.-5km", "1.+5km", "5 km", " 5km", "5km ", "1_000m", "５km", "5.éékm"]
  for text in bad_numbers[..] + bad_units + strays { expect parse(text) is none }
}

test "any length can be written in meters, and its heading reads back" (length: Length) {
  distance = parse("{length / 1000}.{(length % 1000).zero_pad(3)}m") else panic("it's in range")
  expect distance.length == length
  expect parse(distance.heading.replace(" ", "")) == distance
}

test "distances go shortest first, and equal ones are named by the first" {
  given = ["2mi", "mile", "01.50km", "1mi", "1500m", "1609.344m"].filter_map(text => parse(text))
  expect in_order(given).map(distance => distance.heading) == ["1.5 km", "Mile", "2 mi"]
  expect in_order(given.reversed()).map(distance => distance.heading)
    == ["1500 m", "1609.344 m", "2 mi"]
}
