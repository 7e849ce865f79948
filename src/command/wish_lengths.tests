// What a wish's `min_minutes` measures. Each weight is a power of two, so an eclipse's points say
// just which wishes it grants.
import server/scenarios
import ../main { entry_on, list_for, pinned, with_tool }
import ../samples { velmar_alone }
import ../world { Wish }

test "a totality grants a wish for half an hour of something" with scenarios {
  setting = velmar_alone([Wish { town: "Velmar", sees: :something, min_minutes: 30.0 }])

  with_tool(() => {
    list = list_for(setting, "--from 120 --to 130 --top 2")
    entry = entry_on(list, "Year 125, day 298")
    expect entry.contains("Velmar: total for 7m30s") and entry.contains("(1 of 1 wish points)")
    expect list == pinned("half-an-hour-of-something")
  })
}

test "a wish for something counts both touches, and one for totality only its phase"
    with scenarios {
  setting = velmar_alone([
    Wish { town: "Velmar", sees: :something, min_minutes: 167.75, weight: 1 },
    Wish { town: "Velmar", sees: :something, min_minutes: 167.76, weight: 2 },
    Wish { town: "Velmar", sees: :total, min_minutes: 7.5, weight: 4 },
    Wish { town: "Velmar", sees: :total, min_minutes: 8.0, weight: 8 },
  ])

  with_tool(() => {
    list = list_for(setting, "--from 125 --to 125 --top 1")
    expect list.contains("first touch 13:28:09") and list.contains("last touch 16:15:53")
    expect list.contains("total for 7m30s") and list.contains("({1 + 4} of 15 wish points)")
    expect list == pinned("both-touches")
  })
}

test "a visit ends at sunset" with scenarios {
  setting = velmar_alone([
    Wish { town: "Velmar", sees: :something, min_minutes: 77.5, weight: 1 },
    Wish { town: "Velmar", sees: :something, min_minutes: 77.6, weight: 2 },
  ])

  with_tool(() => {
    list = list_for(setting, "--from 180 --to 180 --top 1")
    expect list.contains("first touch 18:15:35") and list.contains("sunset 19:33:05")
    expect list.contains("(1 of 3 wish points)")
    expect list == pinned("visit-ends-at-sunset")
  })
}

test "a wish for a ring measures the ring, and one for something the visit" with scenarios {
  var setting = velmar_alone([
    Wish { town: "Velmar", sees: :something, min_minutes: 60.0, weight: 1 },
    Wish { town: "Velmar", sees: :annular, min_minutes: 60.0, weight: 2 },
    Wish { town: "Velmar", sees: :annular, min_minutes: 7.0, weight: 4 },
  ])

  setting.moon.radius_km = 1400.0

  with_tool(() => {
    list = list_for(setting, "--from 52 --to 52 --top 1")
    expect list.contains("annular for 7m33s") and list.contains("({1 + 4} of 7 wish points)")
    expect list == pinned("ring-and-visit")
  })
}

test "of two visits, only the one with the greatest moment is measured" with scenarios {
  var setting = velmar_alone([
    Wish { town: "Velmar", sees: :something, min_minutes: 55.0, weight: 1 },
    Wish { town: "Velmar", sees: :something, min_minutes: 55.01, weight: 2 },
    Wish { town: "Velmar", sees: :something, min_minutes: 80.0, weight: 4 },
    Wish { town: "Velmar", sees: :total, weight: 8 },
  ])

  setting.planet.year_days = 2957.5
  setting.planet.day_hours = 3.0
  setting.moon.radius_km = 3000.0
  setting.moon.orbit_days = 202.0

  with_tool(() => {
    // The first visit lasts 32 minutes, and the second, which has the totality, just 55.
    list = list_for(setting, "--from 19 --to 19 --top 1")
    expect list.contains("first touch 00:37:45+1d, last touch 01:09:52+1d")
    expect list.contains("first touch 01:20:16+2d") and list.contains("sunset 02:15:15+2d")
    expect list.contains("({1 + 8} of 15 wish points)")
    expect list == pinned("two-visits")
  })
}
