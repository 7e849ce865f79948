// A year's length in days, which is kept exact from the world file's digits on. A float would add
// up 45 years of 360.4 days to just under 16,218, and start the next a day early.
import json

pub type Days = Decimal(14)
pub type YearLength = Days where 1 <= it <= 20_000

// It's read from the number as it's written, since a float can't hold all of its digits.
pub YearLength is StandIn {
  rejection = "must be from 1 to 20000"

  fn stand_in(self) -> Written { json.encode_raw<Days>(self) }

  fn from_stand_in(take number: Written) -> YearLength? {
    YearLength.of(try rounded_days(number.text()))
  }
}

// Returns how many whole days there are in a number of years.
pub fn YearLength.whole_days_in(self, years: Int) -> Int {
  @units.mul_div(years, Days(1).units, :floor) else panic("a count of days fits")
}

// A json.Number would do, but that only says "isn't valid" of anything else.
type Written = json.RawJson
  where it.text() != "null", "is null", json.Number.of(it.text()) is not none, "must be a number"

// Reads a JSON number that isn't negative. Unlike `Decimal.read`, this rounds any further places,
// with a half going to the even digit.
fn rounded_days(number: Str) -> Days? {
  lower = number.lower_ascii()
  (mantissa, exponent) = lower.cut('e')
  (whole, fraction) = mantissa.cut('.')
  digits = whole + (fraction else "")

  power = try (exponent else "0").to_int()
  cut = try Size.of(try power.checked_add(whole.size + Days.places))

  // A count of units has at most 19 digits, so more zeros than that can't fit.
  if cut > digits.size + 19 { return none }
  padded = digits.pad_end(cut, '0')
  units = try padded[..cut].parse_digits(10)
  rest = padded[cut..]
  half = "5".pad_end(rest.size, '0')
  is_up = rest > half or (rest == half and units % 2 == 1)
  Days.units(try units.checked_add(if is_up { 1 } else { 0 }))
}
