// The eclipses, dates and times that a search lists.
import json
import server/scenarios { CommandResult, read_file, run_command }
import ../calendar { Span, duration_text }
import ../main { entry_on, list_for, pinned, with_tool }
import ../model
import ../samples { ardra, ardra_json, quick_day, quick_world }
import ../sighting { view_at }
import ../sky { Sky, zenith_of }
import ../view { cover_text }
import ../world { Moon, Planet, Sun, Town, Wish, World }

fn quick_clock(eclipse: Span, at: Int) -> Text {
  days = at / quick_day - eclipse.first / quick_day
  "00:{(at / 60 % 60).zero_pad(2)}:{(at % 60).zero_pad(2)}" + if days > 0 { "+{days}d" } else { "" }
}

// Returns the second that a line gives as the greatest, which the model doesn't look for.
fn greatest_in(line: Str, eclipse: Span) -> Int {
  for at in eclipse.first..=eclipse.last {
    if "{line},".contains("greatest {quick_clock(eclipse, at)},") { return at }
  }

  panic("the greatest moment is within the eclipse")
}

// Checks a town's two lines in the list, and returns its verdict's first word.
fn expect_town(setting: World, town: Town, eclipse: Span, summary: Str, times: Str) -> Text {
  contacts = model.contacts(setting, town, eclipse)
  expect times.trim().split_text(", ").filter(part => not part.starts_with("greatest")).join(", ")
    == contacts.map(c => "{c.event.name.replace("_", " ")} {quick_clock(eclipse, c.at)}").join(", ")

  greatest = greatest_in(times, eclipse)
  phase = model.phase(setting, town, greatest)
  var first = greatest, last = greatest
  while model.phase(setting, town, first - 1) == phase { first -= 1 }
  while model.phase(setting, town, last + 1) == phase { last += 1 }
  length = if phase == :partial { "" } else { " for {duration_text(last - first + 1)}" }

  // The model has no measure of cover, which view.tests checks by counting points.
  seen = view_at(Sky(setting), zenith_of(town), greatest)
  cover = if phase == :total { "" } else { ", {cover_text(seen.cover())} covered" }
  expect summary.starts_with("  {town.name}: {phase.name}{length}{cover}, at ")

  local = greatest + ((town.longitude * 10.0).round().to_int() else panic("it's an angle"))
  height = model.sun_degrees(setting, town, greatest).to_fixed(0)
  expect summary.ends_with(", at 00:{(local / 60 % 60).zero_pad(2)} local time, sun {height}° up")
  phase.name
}

// Returns the cover in a town's first line, in thousandths.
fn listed_cover(summary: Str) -> Int {
  if summary.contains(": total for ") { return 1000 }
  if summary.contains("under 0.1%") { return 0 }
  summary.cut('%').0.cut_last(' ').1?.replace(".", "").to_int() else panic("it gives a cover")
}

test "a year's eclipses are listed with what each town sees" with scenarios {
  with_tool(() => {
    expect run_command("ardra.json --to 1") == CommandResult { stdout: pinned("year-1") }
  })
}

test "in odd worlds, the printed list has the model's eclipses, towns, times and warnings"
    with scenarios {
  with_tool(() => {
    var verdicts = Set<Text>(), warnings = Set<Text>()
    for seed in 0..32 {
      setting = quick_world(seed)
      year = [2, 77, 100_000][seed % 3]
      scenarios.write_file("odd.json", json.encode(setting))
      outcome = run_command("odd.json --from {year} --to {year} --still")
      entries = outcome.stdout.split_text("\n\n").filter(part => part.starts_with("Year "))
      seconds = model.quick_year(setting, year)
      eclipses = model.eclipses(setting, seconds)
      expect outcome.exit_code == 0 and entries.size == eclipses.size

      var merits = List<(Bool, Int, Int)>()
      for index, eclipse in eclipses {
        lines = entries[index].lines()
        day = (eclipse.first - seconds.first) / quick_day + 1
        expect lines[0].starts_with("Year {year}, day {day}: ")
        expect lines[1].starts_with("  shadow arrives {quick_clock(eclipse, eclipse.first)}, ")
        expect lines[1].ends_with(", shadow leaves {quick_clock(eclipse, eclipse.last)}")
        expect eclipse.has(greatest_in(lines[1], eclipse))

        var next = 2, covers = List<Int>()
        for town in setting.towns {
          if not model.contacts(setting, town, eclipse).is_empty() {
            verdicts.add(expect_town(setting, town, eclipse, lines[next], lines[next + 1]))
            covers.push(listed_cover(lines[next]))
            next += 2
          }

          phase = model.warning(setting, town, eclipse) else continue
          word = ["bitten", "ringed", "black"][phase.depth - 1]
          expect lines.get(next) == "  {town.name}: sun {word} on the horizon, not counted"
          warnings.add(word)
          next += 1
        }

        // The ranks below take no notice of the warnings.
        expect lines.size == next
        merits.push((not covers.is_empty(), covers.max() else 0, -index))
      }

      for index, merit in merits {
        rank = 1 + merits.count(other => other > merit)
        day = (eclipses[index].first - seconds.first) / quick_day + 1
        expect entries[index].lines()[0].ends_with(", rank {rank}")
        expect rank > 1 or outcome.stdout.contains("Drew rank 1 (year {year}, day {day})")
      }
    }

    expect verdicts.size == 3 and warnings.size == 3
  })
}

test "the last year is listed and animated, with a backward spin and a backward moon"
    with scenarios {
  var setting = ardra()
  setting.planet.tilt_degrees = 150.0
  setting.moon.tilt_degrees = 176.0

  with_tool(() => {
    scenarios.write_file("world.json", json.encode(setting))
    outcome = run_command("world.json --from 100000 --to 100000 -o last.svg")
    expect outcome.stdout.starts_with("Ardra has 4 eclipses in year 100000.")
    expect outcome == CommandResult { stdout: pinned("last-year") }
    expect (read_file("last.svg") else "").count(`class="clock`) == 200
  })
}

test "of two deep bites in one visit, the deeper is the greatest" with scenarios {
  setting = World {
    sun: Sun { radius_km: 979_633.0 },
    planet: Planet {
      name: "P",
      radius_km: 7826.0,
      orbit_radius_km: 159_627_222.0,
      year_days: 448.61,
      day_hours: 24.0,
      tilt_degrees: 33.9943,
      start_degrees: 183.0388,
    },
    moon: Moon {
      radius_km: 1208.6,
      orbit_radius_km: 289_376.0,
      orbit_days: 39.47608,
      tilt_degrees: 1.7602,
      node_degrees: 213.560775,
      start_degrees: 334.137122,
    },
    towns: [Town { name: "T4", latitude: -24.387, longitude: 163.487 }],
    wishes: [Wish { town: "T4", sees: :partial, min_sun_degrees: 25.0 }],
  }

  with_tool(() => {
    list = list_for(setting, "--from 11 --to 11")
    entry = entry_on(list, "Year 11, day 318")
    expect entry.contains("T4: partial, 46.7% covered") and entry.contains("greatest 23:58:50")
    expect list == pinned("two-deep-bites")
  })
}

test "three years of 341.33333333333334 days have a leap day" with scenarios {
  with_tool(() => {
    scenarios.write_file("third.json", ardra_json.replace("341.25", "341.33333333333334"))
    staged = run_command("third.json --stage Velmar --year 3 --day 342 --still").stdout
    expect staged.contains("Year 3, day 342: total eclipse")
    expect staged == pinned("staged-on-leap-day")

    // Without that day, this eclipse would be on day 133.
    list = run_command("third.json --from 4 --to 4 --still").stdout
    expect list.contains("Year 4, day 132: total eclipse")
    expect list == pinned("after-leap-day")
  })
}

test "a year's length is rounded at 14 places, here up to a leap day, in a world with no towns"
    with scenarios {
  source = json.encode(World { ..ardra(), towns: [], wishes: [] })
  written = json.encode(ardra().planet.year_days)

  with_tool(() => {
    scenarios.write_file("third.json", source.replace(written, "3.41333333333333335e2"))
    outcome = run_command("third.json --from 4 --to 4 --still")
    expect outcome.stdout.contains("Year 4, day 132: total eclipse, rank 1\n")
    expect outcome == CommandResult { stdout: pinned("no-towns") }
  })
}
