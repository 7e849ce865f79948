// Helpers for the tests in command/, which run the real main on a simulated machine.
import json
import server/scenarios { CommandResult, read_file, run_command }
import ./calendar { Span, duration_text }
import ./model
import ./samples { ardra, ardra_json, quick_day, quick_world }
import ./sighting { view_at }
import ./sky { Sky, zenith_at }
import ./view { cover_text }
import ./world { Moon, Planet, Sun, Town, Wish, YearLength }

pub fn with_tool(scene: fn()) {
  files = [("ardra.json", ardra_json), ("empty.json", "\{}")]
  scenarios.run(main, autostart: false, files: files.map(x => (x.0, x.1.bytes)), scene)
}

pub fn refusal(message: Str) -> CommandResult {
  CommandResult { exit_code: 2, stderr: "eclipse: {message}\n" }
}

// Returns what's printed for a world. The picture is a still, which is quick to draw.
pub fn list_for(setting: World, options: Str) -> Text {
  scenarios.write_file("world.json", json.encode(setting))
  outcome = run_command("world.json {options} --still")
  expect outcome.exit_code == 0
  outcome.stdout
}

// Returns the entry for a date, such as "Year 1, day 306".
pub fn entry_on(list: Str, date: Str) -> Text {
  list.split_text("\n\n").first_where(part => part.starts_with("{date}: "))
    else panic("the list has no entry for {date}")
}

const pinned_lists = embed "../test/lists/"

// Returns a whole list from test/lists/. A test first checks the lines that it's about, and then
// compares the list with this, so that no other line can change unnoticed.
pub fn pinned(name: Str) -> Text {
  (_, bytes) = pinned_lists.first_where(file => file.0 == "{name}.txt")
    else panic("test/lists has no {name}.txt")
  bytes.utf8() else panic("a list is text")
}

test "a year's eclipses are listed with what each town sees" with scenarios {
  with_tool(() => {
    expect run_command("ardra.json --to 1") == CommandResult { stdout: pinned("year-1") }
  })
}

fn quick_clock(eclipse: Span, at: Int) -> Text {
  days = at / quick_day - eclipse.first / quick_day
  "00:{(at / 60 % 60).zero_pad(2)}:{(at % 60).zero_pad(2)}" + if days > 0 { "+{days}d" } else { "" }
}

// Returns the second that a line gives as the greatest, which the model doesn't look for.
fn greatest_in(line: Str, eclipse: Span) -> Int {
  for at in eclipse.first..=eclipse.last {
    if "{line},".contains("greatest {quick_clock(eclipse, at)},") { return at }
  }

  panic("the greatest moment is within the eclipse")
}

// Checks a town's two lines in the list, and returns its verdict's first word.
fn expect_town(setting: World, town: Town, eclipse: Span, summary: Str, times: Str) -> Text {
  contacts = model.contacts(setting, town, eclipse)
  expect times.trim().split_text(", ").filter(part => not part.starts_with("greatest")).join(", ")
    == contacts.map(c => "{c.event.name.replace("_", " ")} {quick_clock(eclipse, c.at)}").join(", ")

  greatest = greatest_in(times, eclipse)
  phase = model.phase(setting, town, greatest)
  var first = greatest, last = greatest
  while model.phase(setting, town, first - 1) == phase { first -= 1 }
  while model.phase(setting, town, last + 1) == phase { last += 1 }
  length = if phase == :partial { "" } else { " for {duration_text(last - first + 1)}" }

  // The model has no measure of cover, which view.tests checks by counting points.
  seen = view_at(Sky(setting), zenith_at(town.latitude, town.longitude), greatest)
  cover = if phase == :total { "" } else { ", {cover_text(seen.cover())} covered" }
  expect summary.starts_with("  {town.name}: {phase.name}{length}{cover}, at ")

  local = greatest + ((town.longitude * 10.0).round().to_int() else panic("it's an angle"))
  height = model.sun_degrees(setting, town, greatest).to_fixed(0)
  expect summary.ends_with(", at 00:{(local / 60 % 60).zero_pad(2)} local time, sun {height}° up")
  phase.name
}

// Returns the cover in a town's first line, in thousandths.
fn listed_cover(summary: Str) -> Int {
  if summary.contains(": total for ") { return 1000 }
  if summary.contains("under 0.1%") { return 0 }
  summary.cut('%').0.cut_last(' ').1?.replace(".", "").to_int() else panic("it gives a cover")
}

test "in odd worlds, the printed list has the model's eclipses, towns, times and warnings"
    with scenarios {
  with_tool(() => {
    var verdicts = Set<Text>(), warnings = Set<Text>()
    for seed in 0..32 {
      setting = quick_world(seed)
      year = [2, 77, 100_000][seed % 3]
      scenarios.write_file("odd.json", json.encode(setting))
      outcome = run_command("odd.json --from {year} --to {year} --still")
      entries = outcome.stdout.split_text("\n\n").filter(part => part.starts_with("Year "))
      seconds = model.quick_year(setting, year)
      eclipses = model.eclipses(setting, seconds)
      expect outcome.exit_code == 0 and entries.size == eclipses.size

      var merits = List<(Bool, Int, Int)>()
      for index, eclipse in eclipses {
        lines = entries[index].lines()
        day = (eclipse.first - seconds.first) / quick_day + 1
        expect lines[0].starts_with("Year {year}, day {day}: ")
        expect lines[1].starts_with("  shadow arrives {quick_clock(eclipse, eclipse.first)}, ")
        expect lines[1].ends_with(", shadow leaves {quick_clock(eclipse, eclipse.last)}")
        expect eclipse.has(greatest_in(lines[1], eclipse))

        var next = 2, covers = List<Int>()
        for town in setting.towns {
          if not model.contacts(setting, town, eclipse).is_empty() {
            verdicts.add(expect_town(setting, town, eclipse, lines[next], lines[next + 1]))
            covers.push(listed_cover(lines[next]))
            next += 2
          }

          phase = model.uncounted(setting, town, eclipse) else continue
          word = ["bitten", "ringed", "black"][phase.depth - 1]
          expect lines.get(next) == "  {town.name}: sun {word} on the horizon, not counted"
          warnings.add(word)
          next += 1
        }

        // The ranks below take no notice of the warnings.
        expect lines.size == next
        merits.push((not covers.is_empty(), covers.max() else 0, -index))
      }

      for index, merit in merits {
        rank = 1 + merits.count(other => other > merit)
        day = (eclipses[index].first - seconds.first) / quick_day + 1
        expect entries[index].lines()[0].ends_with(", rank {rank}")
        expect rank > 1 or outcome.stdout.contains("Drew rank 1 (year {year}, day {day})")
      }
    }

    expect verdicts.size == 3 and warnings.size == 3
  })
}

test "of two deep bites in one visit, the deeper is the greatest" with scenarios {
  setting = World {
    sun: Sun { radius_km: 979_633.0 },
    planet: Planet {
      name: "P",
      radius_km: 7826.0,
      orbit_radius_km: 159_627_222.0,
      year_days: YearLength { days: 448.61 },
      day_hours: 24.0,
      tilt_degrees: 33.9943,
      start_degrees: 183.0388,
    },
    moon: Moon {
      radius_km: 1208.6,
      orbit_radius_km: 289_376.0,
      orbit_days: 39.47608,
      tilt_degrees: 1.7602,
      node_degrees: 213.560775,
      start_degrees: 334.137122,
    },
    towns: [Town { name: "T4", latitude: -24.387, longitude: 163.487 }],
    wishes: [Wish { town: "T4", sees: :partial, min_sun_degrees: 25.0 }],
  }

  with_tool(() => {
    expect list_for(setting, "--from 11 --to 11") == """
      P has 11 eclipses in year 11. Times are at longitude 0, on a 24-hour clock.

      Year 11, day 15: annular eclipse, rank 3 (0 of 1 wish points)
        shadow arrives 20:00:14, greatest 01:57:32+1d, shadow leaves 07:54:49+1d

      Year 11, day 59: annular eclipse, rank 4 (0 of 1 wish points)
        shadow arrives 02:44:33, greatest 08:44:45, shadow leaves 14:44:58

      Year 11, day 102: annular eclipse, rank 5 (0 of 1 wish points)
        shadow arrives 10:49:20, greatest 15:33:56, shadow leaves 20:18:32

      Year 11, day 145: partial eclipse, rank 6 (0 of 1 wish points)
        shadow arrives 18:55:17, greatest 22:26:39, shadow leaves 01:58:02+1d

      Year 11, day 189: annular eclipse, rank 7 (0 of 1 wish points)
        shadow arrives 00:59:09, greatest 05:19:55, shadow leaves 09:40:42

      Year 11, day 232: annular eclipse, rank 8 (0 of 1 wish points)
        shadow arrives 06:22:40, greatest 12:10:01, shadow leaves 17:57:22

      Year 11, day 275: annular eclipse, rank 9 (0 of 1 wish points)
        shadow arrives 12:50:57, greatest 18:57:21, shadow leaves 01:03:45+1d

      Year 11, day 318: annular eclipse, rank 1 (1 of 1 wish points)
        shadow arrives 20:43:58, greatest 01:45:55+1d, shadow leaves 06:47:52+1d
        T4: partial, 46.7% covered, at 10:52 local time, sun 31° up
          first touch 20:54:54, greatest 23:58:50, sunset 05:45:48+1d

      Year 11, day 362: partial eclipse, rank 10 (0 of 1 wish points)
        shadow arrives 05:00:36, greatest 08:38:06, shadow leaves 12:15:37

      Year 11, day 405: annular eclipse, rank 11 (0 of 1 wish points)
        shadow arrives 11:27:20, greatest 15:31:37, shadow leaves 19:35:53

      Year 11, day 448: annular eclipse, rank 2 (0 of 1 wish points)
        shadow arrives 16:47:29, greatest 22:22:24, shadow leaves 03:57:20+1d
        T4: partial, 20.7% covered, at 07:17 local time, sun 18° up
          sunrise 19:03:42, greatest 20:23:25, last touch 23:49:44

      Drew rank 1 (year 11, day 318) in eclipse.svg.

      """
  })
}

test "three years of 341.33333333333334 days have a leap day" with scenarios {
  with_tool(() => {
    scenarios.write_file("third.json", ardra_json.replace("341.25", "341.33333333333334"))
    expect run_command("third.json --from 4 --to 4 --still").stdout == """
      Ardra has 3 eclipses in year 4. Times are at longitude 0, on a 26-hour clock.

      Year 4, day 132: total eclipse, rank 3 (0 of 6 wish points)
        shadow arrives 25:01:20, greatest 01:43:28+1d, shadow leaves 04:25:36+1d
        Far Anselm: partial, 49.4% covered, at 11:48 local time, sun 37° up
          first touch 25:37:47, greatest 00:54:07+1d, last touch 02:15:25+1d

      Year 4, day 158: partial eclipse, rank 1 (1 of 6 wish points)
        shadow arrives 01:13:38, greatest 02:04:11, shadow leaves 02:54:43

      Year 4, day 308: total eclipse, rank 2 (0 of 6 wish points)
        shadow arrives 02:16:15, greatest 05:04:23, shadow leaves 07:52:31
        Tamarind Bay: partial, 24.7% covered, at 06:40 local time, sun 0° up
          sunrise 03:56:07, greatest 03:56:07, last touch 04:17:34
        Far Anselm: partial, 47.4% covered, at 17:24 local time, sun 33° up
          first touch 05:22:26, greatest 06:29:56, last touch 07:31:37

      Drew rank 1 (year 4, day 158) in eclipse.svg.

      """

    expect run_command("third.json --stage Velmar --year 3 --day 342 --still").stdout == """
      Staged over Velmar in year 3, day 342, at 13:00 local time.
      Set the moon's node_degrees to 268.343781 and its start_degrees to 44.729696.
      This moves every other eclipse too. Times are at longitude 0, on a 26-hour clock.

      Year 3, day 342: total eclipse, rank 1 (6 of 6 wish points)
        shadow arrives 09:32:52, greatest 11:56:42, shadow leaves 14:20:31
        Velmar: total for 14m15s, at 13:00 local time, sun 35° up
          first touch 10:35:02, totality begins 12:00:53, greatest 12:08:00, totality ends 12:15:07, last touch 13:39:50
        Oskerry: partial, 81.6% covered, at 10:57 local time, sun 16° up
          first touch 10:19:02, greatest 11:36:16, last touch 12:57:34
        Tamarind Bay: partial, 12.1% covered, at 15:40 local time, sun 42° up
          first touch 12:01:25, greatest 12:55:58, last touch 13:46:33
        Highfold: partial, 86.6% covered, at 16:30 local time, sun 14° up
          first touch 11:48:41, greatest 13:06:22, last touch 14:17:25
        Saltgate: partial, 66.3% covered, at 08:44 local time, sun 18° up
          first touch 09:33:42, greatest 10:41:54, last touch 11:58:42

      Drew rank 1 (year 3, day 342) in eclipse.svg.

      """
  })
}
