import ./samples { ardra_json }
import ./world { complaint }

pub fn year_of(days: F64) -> YearLength {
  Days.from_float(days, :half_even) else panic("a year's length fits")
}

test "a year's length is rounded to 14 places, however it's written" {
  for (written, days) in [
    ("3.4125E+2", "341.25"),
    ("2e4", "20000"),
    ("0.{"0".repeat(5000)}34125e5003", "341.25"),
    ("341.25{"0".repeat(5000)}1", "341.25"),
    ("341.6666666666666666", "341.66666666666667"),
    ("341.333333333333334999", "341.33333333333333"),
    ("341.3333333333333350", "341.33333333333334"),
    ("341.3333333333333450", "341.33333333333334"),
    ("341.3333333333333451", "341.33333333333335"),
    ("0.999999999999999999", "1"),
  ] {
    expect world.parse(ardra_json.replace("341.25", written)).planet.year_days == Days.read(days)
  }
}

test "a year's length that's out of range, or isn't a number, is refused" {
  huge = "{Int.max_value()}"
  for written in [
    "0",
    "0.5",
    "-341",
    "20000.00000000000001",
    "1e6",
    "1e-99",
    "1e{huge}",
    "1e{huge}0",
    "{huge}0",
  ] {
    expect complaint("341.25", written) == `line 7: "planet.year_days": must be from 1 to 20000`
  }

  expect complaint("341.25", each(`"341.25"`, "true", "[1]"))
    == `line 7: "planet.year_days": must be a number`
  expect complaint("341.25", "null") == `line 7: "planet.year_days": is null`
}
