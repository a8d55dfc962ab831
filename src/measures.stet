// The quantities in a room, and how people write them. All are whole numbers, so sums are exact.

// The owner's limits, which README.md lists.
pub const max_units = 100
pub const max_kilograms = 10_000
pub const max_meters = 1000
pub const max_percent = 100
pub const max_count = 10_000
pub const max_number = 1_000_000  // for any other number

pub type Grams = Int where 0 <= it <= max_kilograms * 1000
pub type Millimeters = Int where 0 <= it <= max_meters * 1000
pub type Percent = Int where 0 <= it <= max_percent
pub type Count = Int where 1 <= it <= max_count
pub type Watts = Int where 0 <= it <= max_number
pub type Number = Int where 1 <= it <= max_number

// A height in rack units, or the number of one unit, counting from 1 at the bottom of the rack.
pub type Units = Int where 1 <= it <= max_units

type Thousandths = Decimal(3)

pub fn parse_height(text: Str) -> Units? { Units.of(try parse_whole(text, "U")) }

pub fn parse_percent(text: Str) -> Percent? { Percent.of(try parse_whole(text, "%")) }

pub fn parse_count(text: Str) -> Count? { Count.of(try parse_whole(text)) }

pub fn parse_watts(text: Str) -> Watts? { Watts.of(try parse_whole(text, "W")) }

pub fn parse_number(text: Str) -> Number? { Number.of(try parse_whole(text)) }

// Sockets are written from 1, and kept from 0. Their groups may add up to more than `max_number`.
pub fn parse_socket(text: Str) -> Size? { Size.of((try parse_whole(text)) - 1) }

pub fn parse_weight(text: Str) -> Grams? { Grams.of(try parse_thousandths(text, "kg")) }

pub fn parse_length(text: Str) -> Millimeters? { Millimeters.of(try parse_thousandths(text, "m")) }

// Reads a whole number that's followed by `suffix`, such as "650W".
fn parse_whole(text: Str, suffix: Str = "") -> Int? {
  digits = try text.strip_suffix(suffix)
  digits.parse_digits(10)
}

fn parse_thousandths(text: Str, suffix: Str) -> Int? {
  number = try Thousandths.read(try text.strip_suffix(suffix))
  number.units
}

pub fn weight_text(grams: Int) -> Text { "{thousandths_text(grams)} kg" }

pub fn length_text(millimeters: Int) -> Text { "{thousandths_text(millimeters)} m" }

// A length as a file gives it.
pub fn length_word(millimeters: Int) -> Text { "{thousandths_text(millimeters)}m" }

fn thousandths_text(count: Int) -> Text { Thousandths.units(count).text().without_trailing_zeros() }

test "a quantity needs its unit, and is read exactly" {
  expect parse_watts("650W") == 650
  expect parse_weight("7.25kg") == 7250
  expect parse_length("1000m") == 1_000_000
  expect parse_length(each("2", "2mm", "m", "-1m", "0.0004m", "1000.001m")) is none
  expect parse_watts(each("650", "-1W", "1.5W", "1000001W", "99999999999999999999W")) is none
}

test "quantities are printed without needless zeros" {
  expect length_text(1500) == "1.5 m" and length_text(10_000) == "10 m"
  expect weight_text(0) == "0 kg"
}
