// What --stage chooses, prints and saves.
import json
import server/scenarios { read_file, run_command }
import ../main { entry_on, list_for, pinned, with_tool }
import ../samples { ardra, quick_world, velmar_alone }
import ../world { Town, Wish, World }

test "an eclipse is staged at its best minute, and a search of the saved world finds it"
    with scenarios {
  with_tool(() => {
    scenarios.write_file("staged.json", "an earlier file")
    staged = list_for(ardra(), "--stage velmar --year 12 --day 100 --save staged.json")
    expect staged.starts_with("Staged over Velmar in year 12, day 100, at 09:54 local time.")
    expect staged.contains("(6 of 6 wish points)")
    expect staged == pinned("staged")

    found = run_command("staged.json --from 12 --to 12 --draw 1 --still").stdout
    expect entry_on(found, "Year 12, day 100") == entry_on(staged, "Year 12, day 100")
    expect found == pinned("staged-then-searched")
  })
}

test "in odd worlds, a search of the saved world has the same entry and picture" with scenarios {
  with_tool(() => {
    var ranks = Set<Text>()
    for seed in 0..24 {
      setting = World { ..quick_world(seed), wishes: [Wish { town: "Town 1", sees: :partial }] }
      scenarios.write_file("odd.json", json.encode(setting))
      still = if seed % 8 == 0 { "" } else { "--still" }
      date = "--year {[2, 77, 100_000][seed % 3]} --day {1 + seed % 2}"
      staged = run_command("odd.json --stage 'Town 0' {date} --save staged.json {still}")
      if staged.stderr.contains("tilt can't reach") { continue }
      expect staged.exit_code == 0

      parts = staged.stdout.split_text("\n\n").list()
      year = parts[1].cut(',').0.trim_prefix("Year ")
      rank = parts[2].cut_text("Drew rank ").1?.cut(' ').0 else panic("it's drawn")
      found =
        run_command("staged.json --from {year} --to {year} --draw {rank} -o found.svg {still}")
      expect found.stdout.split_text("\n\n").has(parts[1])
      expect read_file("found.svg") == read_file("eclipse.svg")
      ranks.add(rank)
    }

    expect ranks.size > 2
  })
}

test "a staged date is the town's own, and its entry is dated at longitude 0" with scenarios {
  town = Town { name: "Far Anselm", latitude: -33.0, longitude: each(-209.0, 151.0) }
  setting = World { ..ardra(), towns: [town], wishes: [] }

  with_tool(() => {
    list = list_for(setting, "--stage 'Far Anselm' --year 13 --day 1 --at 08:15")
    expect list.starts_with("Staged over Far Anselm in year 13, day 1, at 08:15 local time.")
    expect entry_on(list, "Year 12, day 342").contains("at 08:15 local time")
    expect list == pinned("staged-across-date-line")
  })
}

test "a moon that's too small for totality stages a ring, here on a leap day" with scenarios {
  var setting = ardra()
  setting.moon.radius_km = 1400.0
  setting.towns.truncate(2)
  setting.wishes.truncate(2)

  with_tool(() => {
    list = list_for(setting, "--stage Velmar --year 4 --day 342")
    expect entry_on(list, "Year 4, day 342").contains("Velmar: annular for 10m19s")
    expect list.contains("Not granted: wish 1 (Velmar), which fails on sees.")
    expect list == pinned("staged-ring")
  })
}

test "a staged eclipse keeps to a range of times, though a wish then fails" with scenarios {
  with_tool(() => {
    list = list_for(ardra(), "--stage Velmar --year 12 --day 130 --at 19:10-22:00")
    expect list.starts_with("Staged over Velmar in year 12, day 130, at 19:10 local time.")
    expect list.contains("Not granted: wish 1 (Velmar), which fails on min_sun_degrees.")
    expect list == pinned("staged-in-range")
  })
}

test "wishes that aren't granted are numbered, with their towns' own spelling" with scenarios {
  setting = velmar_alone([
    Wish { town: "VELMAR", sees: :nothing },
    Wish { town: "Velmar", sees: :total },
    Wish { town: "velmar", sees: :total, min_minutes: 60.0, min_sun_degrees: 90.0 },
  ])

  with_tool(() => {
    expect list_for(setting, "--stage Velmar --year 12 --day 100").lines().last_items(4) == [
      "",
      "Not granted: wish 1 (Velmar), which fails on sees.",
      "Not granted: wish 3 (Velmar), which fails on min_minutes.",
      "Drew rank 1 (year 12, day 100) in eclipse.svg.",
    ]
  })
}

test "a wish that isn't granted can fail on its length or on its cover" with scenarios {
  wishes = [
    Wish { town: "velmar", sees: :total, min_minutes: 30.0 },
    Wish { town: "OSKERRY", sees: :partial, min_cover_percent: 95.0, weight: 2 },
    Wish { town: "Saltgate", sees: :something, weight: 4 },
  ]

  with_tool(() => {
    options = "--stage Velmar --year 12 --day 100 --at 9:54-10:00"
    list = list_for(World { ..ardra(), wishes }, options)
    expect list.contains("Not granted: wish 1 (Velmar), which fails on min_minutes.")
    expect list.contains("Not granted: wish 2 (Oskerry), which fails on min_cover_percent.")
    expect list == pinned("staged-two-unmet")
  })
}
