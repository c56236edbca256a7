// The quantities in the book, and how they're written. Their upper limits are far beyond any stock
// tank, and are only there so that sums and products can't overflow.
import time

// Barrels are exact to the hundredth. A total or a change may be any size, or negative.
pub type Barrels = Decimal(2)

// Barrels as someone entered them.
pub type Volume = Barrels where 0 <= it <= 1_000_000

pub type Dollars = Decimal(2)

pub type DollarsPerBarrel = Decimal(4)
pub type Price = DollarsPerBarrel where 0 <= it <= 1000

// In thousandths of an inch, which holds the eighths on a gauge tape exactly.
pub type Depth = Int where 0 <= it <= 1000 * foot

type Inches = Decimal(3)

const inch = 1000
const foot = 12 * inch

pub const minutes_per_day = 24 * 60

// A length of time, which can span the whole calendar.
pub type Minutes = Int where 0 <= it <= 10_000 * 366 * minutes_per_day

// A time on the family's own clock, in minutes since 1970 began. It has no time zone.
pub data Time { minutes: Int }
  where -719_528 * minutes_per_day <= minutes < 2_932_897 * minutes_per_day

// Reads digits with an optional decimal point, as a count of 10^-places. It never rounds.
pub fn parse_fixed(text: Str, places: Int) -> Int? {
  (whole, fraction) = text.cut('.')
  digits = fraction else ""
  if digits.size > places or (whole.is_empty() and digits.is_empty()) { return none }
  "{whole}{digits.pad_end(places, '0')}".parse_digits(10)
}

pub fn parse_volume(text: Str) -> Volume? { Volume.of(Barrels.units(try parse_fixed(text, 2))) }

pub fn parse_price(text: Str) -> Price? {
  Price.of(DollarsPerBarrel.units(try parse_fixed(text, 4)))
}

// Reads hours such as 12 or 7.5, to the nearest minute.
pub fn parse_hours(text: Str) -> Minutes? {
  hundredths = try u32.of(try parse_fixed(text, 2))
  (Int(hundredths) * 60 + 50) / 100
}

pub fn hours_text(minutes: Int) -> Text { (F64(minutes) / 60).to_fixed(1) }

// Reads 5ft, 3in, 5ft3.25in or 5ft3-1/4in.
pub fn parse_depth(text: Str) -> Depth? {
  (feet_text, some(rest)) = text.cut_text("ft") else return parse_inches(text)
  feet = try u16.of(try feet_text.parse_digits(10))
  inches = if rest.is_empty() { 0 } else { try parse_inches(rest) }
  if inches >= foot { return none }
  Depth.of(Int(feet) * foot + inches)
}

fn parse_inches(text: Str) -> Depth? {
  number = try text.strip_suffix("in")
  if not number.has('/') { return Depth.of(try parse_fixed(number, 3)) }
  (whole, some(fraction)) = number.cut('-') else return parse_fraction(number)
  whole_inches = try u16.of(try whole.parse_digits(10))
  Depth.of(Int(whole_inches) * inch + try parse_fraction(fraction))
}

fn parse_fraction(text: Str) -> Depth? {
  (top, some(bottom)) = text.cut('/') else return none
  numerator = try top.parse_digits(10)
  denominator = try bottom.parse_digits(10)
  if denominator is not 2 | 4 | 8 or numerator >= denominator { return none }
  numerator * inch / denominator
}

pub fn depth_text(depth: Depth) -> Text {
  inches = Inches.units(depth % foot)
  "{depth / foot}ft{inches.text().without_trailing_zeros()}in"
}

pub fn Time.of(date: time.Date, clock: time.TimeOfDay) -> Time {
  Time { minutes: date.day_number() * minutes_per_day + clock.hour * 60 + clock.minute }
}

// Reads 2027-01-05T07:30.
pub fn Time.parse(text: Str) -> Time? {
  (date, some(clock)) = text.cut('T') else return none
  if clock.size != "07:30".size { return none }
  Time.of(try time.Date.parse(date), try time.TimeOfDay.parse(clock))
}

pub fn Time.date(self) -> time.Date {
  time.Date.from_day_number(@minutes.floor_div(minutes_per_day))
}

pub fn Time.month(self) -> time.YearMonth { @date().year_month() }

Time is Ordered

Time is Shown {
  fn text(self) -> Text {
    minute = @minutes.floor_mod(minutes_per_day)
    "{@date()}T{(minute / 60).zero_pad(2)}:{(minute % 60).zero_pad(2)}"
  }
}
