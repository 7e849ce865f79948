import random
import ./samples { ardra, ardra_json }
import ./world

const day = 26 * 3600

fn ardran() -> Calendar { Calendar(ardra().planet) }

fn with_year_days(written: Str) -> Calendar {
  Calendar(world.parse(ardra_json.replace("341.25", written)).planet)
}

test "a year of 341.25 days has a leap day every fourth year" {
  lengths = [1, 2, 3, 4, 5].map(year => ardran().years(year, year).seconds() / day)
  expect lengths == [341, 341, 341, 342, 341]
}

test "a year of 360.4 days has its leap days in the same years of every five" {
  calendar = with_year_days("360.4")
  first = each(1, 41)
  lengths = List.filled_by(5, later => calendar.years(first + later, first + later).seconds() / day)
  expect lengths == [360, 360, 361, 360, 361]
  expect calendar.date_text(16_218 * day) == "year 46, day 1"  // 45 times 360.4 is 16,218.
}

test "dates and clocks follow the planet's own day" {
  expect ardran().date_text(0) == "year 1, day 1"
  expect ardran().date_text(341 * day - 1) == "year 1, day 341"
  expect ardran().date_text(341 * day) == "year 2, day 1"
  expect ardran().clock(day - 1) == "25:59:59"
  expect ardran().clock_since(day - 1, day - 1) == "25:59:59"
  expect ardran().clock_since(day - 1, day + 61) == "00:01:01+1d"
}

test "local time is later to the east" {
  expect ardran().local_clock(0, 90.0) == "06:30"
  expect ardran().local_clock(0, -90.0) == "19:30"
}

test "a date begins first at longitude 180, and last just east of it" {
  date = Date { year: 2, day: 3 }
  longitudes: List<Degrees> = [
    0.0, 360.0, -360.0, 90.0, -270.0, -90.0, 270.0, 180.0, -180.0, -179.0, 181.0,
  ]
  expect longitudes.map(longitude => ardran().local_midnight(date, longitude) - 343 * day)
    == [0, 0, 0, -23_400, -23_400, 23_400, 23_400, -46_800, -46_800, 46_540, 46_540]
}

test "a local date begins as the town's clock turns to 00:00, within half a day of longitude 0's" (
  planet: Planet,
  year: Year,
  longitude: Degrees,
) {
  calendar = Calendar(planet)
  at = calendar.local_midnight(Date { year, day: calendar.days_in(year) }, longitude)
  expect calendar.local_clock(at, longitude) == "00:00"
  expect calendar.local_clock(at - 1, longitude) == minute_text(calendar.whole_day().last)

  last_day = calendar.years(year, year).last + 1 - calendar.day_seconds
  expect (at - last_day).abs() <= calendar.day_seconds.ceil_div(2)
}

test "a minute that the day's end cuts short is still on the clock" {
  expect "{ardran().whole_day()}" == "00:00-25:59"
  expect "{Calendar(Planet { ..ardra().planet, day_hours: 26.001 }).whole_day()}" == "00:00-26:00"
}

test "a time or a range is read, if it runs forward" {
  expect Times.read(each("08:15", "8:15", "08:15-08:15")) == Times { first: 495, last: 495 }
  expect Times.read("19:10-999:59") == Times { first: 1150, last: 59_999 }
  expect Times.read(each("", "8", ":15", "08:5", "08:60", "08:15:00", "+8:15", "08:+5")) is none
  expect Times.read(each("08:15-", "-08:15", "08:15-08:14", "01:00-02:00-03:00")) is none
  expect Times.read("{Int.max_value()}:00") is none
}

test "durations" {
  expect [59, 60, 3599, 3600, 90_060].map(seconds => duration_text(seconds))
    == ["59s", "1m00s", "59m59s", "1h00m", "25h01m"]
}

test "the years follow each other with no gap" (planet: Planet, year: Year) {
  calendar = Calendar(planet)
  span = calendar.years(year, year)
  expect calendar.date(span.first) == Date { year, day: 1 }
  expect calendar.date(span.last) == Date { year, day: span.seconds() / calendar.day_seconds }
  expect calendar.date(span.last + 1) == Date { year: year + 1, day: 1 }
}

// `written` is in units of the last of its `places`.
fn expect_adds_up(calendar: Calendar, written: Int, places: Int) {
  // After every `cycle` years the fractions come to whole days, where any rounding would show.
  scale = 10.pow(places)
  cycle = scale / written.gcd(scale)
  for count in 0..100 {
    for past in [count, count * cycle % 100_000, 99_999 - count] {
      start = Int(i128(past) * written / scale) * day
      expect calendar.years(past + 1, past + 1).first == start
      expect calendar.date(start) == Date { year: past + 1, day: 1 }
    }
  }
}

fn decimal_text(written: Int, places: Int) -> Text {
  scale = 10.pow(places)
  if places == 0 { "{written}" } else { "{written / scale}.{(written % scale).zero_pad(places)}" }
}

test "a year starts when the days, as she wrote them, have added up" {
  places = each(0..=14)
  scale = 10.pow(places)
  var rng = random.new(each(0..40))
  written = scale + rng.below(19_999 * scale + 1)
  expect_adds_up(with_year_days(decimal_text(written, places)), written, places)
}

test "the last digit decides a leap day, when a fraction such as a third is cut short" {
  places = each(1..=14)
  scale = 10.pow(places)
  var rng = random.new(each(0..20))
  years = 2 + rng.below(30)
  below = (1 + rng.below(19_999)) * scale + rng.below(years) * scale / years
  for written in [below, below + 1] {
    for text in [decimal_text(written, places), "{written}e-{places}"] {
      expect_adds_up(with_year_days(text), written, places)
    }
  }
}
