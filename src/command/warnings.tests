// The warning of an eclipse that goes deeper while the horizon cuts the sun.
import server/scenarios { read_file }
import ../main { entry_on, list_for, pinned, with_tool }
import ../samples { ardra, velmar_alone }
import ../world { Town, Wish, World }

fn wishing_for_nothing_in(town: Town) -> World {
  World { ..ardra(), towns: [town], wishes: [Wish { town: town.name, sees: :nothing }] }
}

test "a sun that's bitten only while the horizon cuts it counts as nothing" with scenarios {
  setting = wishing_for_nothing_in(Town { name: "Northwatch", latitude: 70.0, longitude: 0.0 })

  with_tool(() => {
    list = list_for(setting, "--from 158 --to 158")
    entry = entry_on(list, "Year 158, day 145")
    expect entry.ends_with("Northwatch: sun bitten on the horizon, not counted")
    expect entry.contains("(1 of 1 wish points)")
    expect list == pinned("bitten-on-horizon")
  })
}

test "a town is warned of when its sun goes black on the horizon, and still sees nothing"
    with scenarios {
  setting = wishing_for_nothing_in(Town { name: "Nordhavn", latitude: 73.5, longitude: 180.0 })

  with_tool(() => {
    list = list_for(setting, "--from 11 --to 11 --draw 2")
    entry = entry_on(list, "Year 11, day 296")
    expect entry.ends_with("Nordhavn: sun black on the horizon, not counted")
    expect entry.contains("(1 of 1 wish points)")
    expect list == pinned("black-on-horizon")

    picture = read_file("eclipse.svg") else ""
    expect picture.contains(">sun black on the horizon<") and not picture.contains("no eclipse")
  })
}

test "a warning comes after the town's own lines" with scenarios {
  with_tool(() => {
    list = list_for(ardra(), "--from 124 --to 124")
    expect entry_on(list, "Year 124, day 315")
      .ends_with("sunset 09:27:17\n  Far Anselm: sun black on the horizon, not counted")
    expect list == pinned("warning-after-sighting")
  })
}

test "a staged entry has its warnings, and they don't spoil a wish for nothing" with scenarios {
  var setting = velmar_alone([Wish { town: "Dawnside", sees: :nothing }])
  setting.towns.insert(0, Town { name: "Dawnside", latitude: 25.0, longitude: -46.0 })

  with_tool(() => {
    lines = list_for(setting, "--stage Velmar --year 12 --day 100 --at 09:54").lines()
    expect lines[4] == "Year 12, day 100: total eclipse, rank 1 (1 of 1 wish points)"
    expect lines[6] == "  Dawnside: sun bitten on the horizon, not counted"
    expect lines[7].starts_with("  Velmar: total for 11m58s")
    expect (read_file("eclipse.svg") else "").contains(">sun bitten on the horizon<")
  })
}
