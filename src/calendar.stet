// The planet's calendar. A time is a count of seconds from midnight at longitude 0 on the first day
// of year 1.
import ./world { Degrees, Planet }
import ./year_length { YearLength }

pub type Year = Int where 1 <= it <= 100_000, "must be from 1 to 100000"

// The seconds from `first` to `last`, including both.
pub data Span { first: Int, last: Int } where first <= last

pub fn Span.seconds(self) -> Int { @last - @first + 1 }

pub fn Span.has(self, at: Int) -> Bool { @first <= at <= @last }

pub type Calendar { pub readonly day_seconds: Int, year_days: YearLength } where day_seconds > 0

pub data Date { year: Int, day: Int }

pub fn Calendar.new(planet: Planet) -> Calendar {
  day_seconds = (planet.day_hours * 3600.0).round().to_int() else panic("a day's length is finite")
  Calendar { day_seconds, year_days: planet.year_days }
}

pub fn Calendar.year_seconds(self) -> F64 { F64(@year_days) * F64(@day_seconds) }

// Every year starts at midnight, so a fraction of a day adds up to a leap day now and then.
fn Calendar.days_before(self, year: Int) -> Int { @year_days.whole_days_in(year - 1) }

pub fn Calendar.years(self, from: Year, to: Year) -> Span {
  require from <= to

  Span { first: @days_before(from) * @day_seconds, last: @days_before(to + 1) * @day_seconds - 1 }
}

pub fn Calendar.days_in(self, year: Year) -> Int { @years(year, year).seconds() / @day_seconds }

pub fn Calendar.date(self, at: Int) -> Date {
  days = at.floor_div(@day_seconds)

  // This starts at or before the right year, however the division rounds.
  var year = (F64(days) / F64(@year_days)).floor().to_int() else panic("a year's length isn't zero")
  while @days_before(year + 1) <= days { year += 1 }

  Date { year, day: days - @days_before(year) + 1 }
}

pub fn Calendar.date_text(self, at: Int) -> Text {
  date = @date(at)
  "year {date.year}, day {date.day}"
}

// Returns the time of day at longitude 0.
pub fn Calendar.clock(self, at: Int) -> Text {
  second = at.floor_mod(@day_seconds)
  "{(second / 3600).zero_pad(2)}:{(second / 60 % 60).zero_pad(2)}:{(second % 60).zero_pad(2)}"
}

// Like `clock`, but says how many days `at` falls after the day that `start` is in.
pub fn Calendar.clock_since(self, start: Int, at: Int) -> Text {
  days = at.floor_div(@day_seconds) - start.floor_div(@day_seconds)
  if days == 0 { @clock(at) } else { "{@clock(at)}+{days}d" }
}

// Returns the mean time at a longitude, in hours and minutes.
pub fn Calendar.local_clock(self, at: Int, longitude: F64) -> Text {
  minute_text((at + @seconds_ahead(longitude)).floor_mod(@day_seconds) / 60)
}

fn Calendar.seconds_ahead(self, longitude: F64) -> Int {
  (longitude / 360.0 * F64(@day_seconds)).round().to_int() else panic("it's an angle")
}

// Returns the second at which a date begins at a longitude.
pub fn Calendar.local_midnight(self, date: Date, longitude: Degrees) -> Int {
  // Dates change at longitude 180, which counts as east.
  days_off = if longitude > 180.0 { 1 } else if longitude <= -180.0 { -1 } else { 0 }
  (@days_before(date.year) + date.day - 1 + days_off) * @day_seconds - @seconds_ahead(longitude)
}

// The minutes of a day from `first` to `last`, including both. Midnight is 0.
pub data Times { first: Int, last: Int } where 0 <= first <= last

// The day may end partway through its last minute.
pub fn Calendar.whole_day(self) -> Times { Times { first: 0, last: (@day_seconds - 1) / 60 } }

pub Times is Shown {
  fn text(self) -> Text { "{minute_text(@first)}-{minute_text(@last)}" }
}

pub Times is FromText {
  misfit = "must be a time such as 08:15, or a range such as 19:10-22:00 that runs forward"

  fn read(text: Str) -> Times? {
    (from, to) = text.cut('-')
    first = try parse_minute(from)
    last = try parse_minute(to else from)
    if first <= last { Times { first, last } } else { none }
  }
}

fn parse_minute(text: Str) -> Int? {
  (hours, some(minutes)) = text.cut(':') else return none
  minute = try minutes.parse_digits(10)
  if minutes.size != 2 or minute >= 60 { return none }
  hour = try Size.of(try hours.parse_digits(10))
  hour * 60 + minute
}

pub fn minute_text(minute: Int) -> Text {
  "{(minute / 60).zero_pad(2)}:{(minute % 60).zero_pad(2)}"
}

pub fn duration_text(seconds: Int) -> Text {
  if seconds < 60 { return "{seconds}s" }
  if seconds < 3600 { return "{seconds / 60}m{(seconds % 60).zero_pad(2)}s" }
  "{seconds / 3600}h{(seconds / 60 % 60).zero_pad(2)}m"
}
