// The notice of an eclipse that's already under way as the years begin.
import server/scenarios { run_command }
import ../main { list_for, pinned, with_tool }
import ../model
import ../samples { aligned_at_start, quick_world, under_wide_sun, unwished }
import ../world { Moon, Town, World }

fn notice(year: Int) -> Text {
  "An eclipse is already under way as year {year} begins, and isn't listed."
}

// Checks that a year's list has the notice just if some second of shadow is in none of its entries,
// and says whether it has.
fn expect_no_shadow_unmentioned(setting: World, year: Int) -> Bool {
  seconds = model.quick_year(setting, year)
  listed = model.eclipses(setting, seconds)
  var is_left_out = false
  for at in seconds.first..=seconds.last {
    if model.is_planet_shadowed(setting, at) and not listed.any(span => span.has(at)) {
      is_left_out = true
    }
  }

  lines = list_for(setting, "--from {year} --to {year}").lines()
  expect lines.count(line => line.starts_with("Year ")) == listed.size
  expect (lines[1] == notice(year)) == is_left_out
  is_left_out
}

test "an eclipse that's under way as year 1 begins is mentioned" with scenarios {
  with_tool(() => {
    list = list_for(aligned_at_start(), "--to 1")
    expect list.lines()[1] == notice(1)
    expect list == pinned("under-way-in-year-1")
  })
}

test "an eclipse that's under way as a later year begins is mentioned" with scenarios {
  var setting = unwished()
  setting.moon.radius_km = 1400.0
  setting.moon.tilt_degrees = 2.5
  setting.moon.node_degrees = 284.832905
  setting.moon.start_degrees = 111.646393
  setting.towns = [Town { name: "Duskwell", latitude: 54.0, longitude: 110.0 }]

  with_tool(() => {
    list = list_for(setting, "--from 13 --to 13")
    expect list.lines()[1] == notice(13)
    expect list == pinned("under-way-in-year-13")
  })
}

test "an eclipse under way is mentioned with --top, here under a very wide sun" with scenarios {
  with_tool(() => {
    list = list_for(under_wide_sun(), "--to 1 --top 1 --draw 9")
    expect list.lines()[1] == notice(1)
    expect list == pinned("under-way-with-top")
  })
}

test "an eclipse under way is mentioned when nothing is listed, but not by staging" with scenarios {
  var slow = aligned_at_start()
  slow.moon.orbit_days = 200.0

  with_tool(() => {
    expect list_for(slow, "--to 1") == """
      Ardra has 0 eclipses in year 1. Times are at longitude 0, on a 26-hour clock.
      {notice(1)}
      There's nothing to draw.

      """

    // This stages an eclipse for the first noon of year 2, so it's under way as that year begins.
    staged = list_for(aligned_at_start(), "--stage Noonmark --year 2 --day 1 --at 13:00 --save new")
    expect not staged.contains("under way")
    expect run_command("new --from 2 --to 2 --still").stdout.contains("under way as year 2 begins")
  })
}

test "in odd worlds, no second of shadow goes unmentioned" with scenarios {
  with_tool(() => {
    var notices = 0
    for seed in 0..40 {
      if expect_no_shadow_unmentioned(quick_world(seed), [1, 77, 100_000][seed % 3]) {
        notices += 1
      }
    }

    expect 0 < notices < 40
  })
}

test "no shadow goes unmentioned, though it comes or goes right at the start" with scenarios {
  var setting = aligned_at_start()
  setting.planet.day_hours = 1.0
  setting.planet.year_days = 10
  setting.moon.orbit_days = 2.0
  setting.moon.tilt_degrees = 0.0
  var half_length = 0
  while model.is_planet_shadowed(setting, half_length + 1) { half_length += 1 }

  with_tool(() => {
    // The moon gains 0.04 degrees on the sun each second.
    notices = [-half_length - 1, -half_length, -half_length + 1, half_length, half_length + 1].map(
      ahead => {
        moon = Moon { ..setting.moon, start_degrees: F64(ahead) * 0.04 }
        expect_no_shadow_unmentioned(World { ..setting, moon }, 1)
      }
    )

    expect notices == [false, false, true, true, false]
  })
}
