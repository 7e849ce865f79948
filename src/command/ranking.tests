// How eclipses are ranked, and which are listed with --top.
import server/scenarios { read_file, run_command }
import ../main { entry_on, list_for, pinned, with_tool }
import ../samples { ardra, unwished }
import ../world { Wish, World }

// Returns the entry that has a rank.
fn ranked(list: Str, rank: Int) -> Text {
  list.split_text("\n\n").first_where(part => {
    part.contains(", rank {rank}\n") or part.contains(", rank {rank} (")
  }) else panic("the list has no rank {rank}")
}

test "--top lists the best, in date order" with scenarios {
  with_tool(() => {
    lines = run_command("ardra.json --to 200 --top 3").stdout.lines()
    expect lines.filter(line => line.starts_with("Year ")) == [
      "Year 91, day 142: total eclipse, rank 2 (6 of 6 wish points)",
      "Year 125, day 298: total eclipse, rank 1 (6 of 6 wish points)",
      "Year 175, day 299: total eclipse, rank 3 (4 of 6 wish points)",
    ]
  })
}

test "the eclipse that a town sees is drawn, and not the earliest" with scenarios {
  with_tool(() => {
    list = list_for(unwished(), "--to 1")
    expect ranked(list, 1).contains("Saltgate: total")
      and not ranked(list, 2).contains("local time")
    expect list.ends_with("Drew rank 1 (year 1, day 306) in eclipse.svg.\n")
    expect list == pinned("seen-before-earliest")
  })
}

test "the slightest bite counts as being seen" with scenarios {
  setting = World { ..unwished(), towns: [ardra().towns[5]] }

  with_tool(() => {
    list = list_for(setting, "--from 155 --to 155")
    expect ranked(list, 1).contains("Far Anselm: partial, under 0.1% covered")
    expect list == pinned("slightest-bite")
  })
}

test "a town without a wish counts, but the wished town's darkness still breaks a tie"
    with scenarios {
  wish = Wish { town: "Oskerry", sees: :partial, min_cover_percent: 50.0 }

  with_tool(() => {
    // Only rank 1 grants the wish, and nobody sees rank 4.
    list = list_for(World { ..ardra(), wishes: [wish] }, "--from 20 --to 20")
    expect ranked(list, 2).contains("Oskerry: partial, 21.6% covered")
    expect ranked(list, 3).contains("Far Anselm: total")
    expect list == pinned("wished-town-darker")
  })
}

test "a tie goes to the eclipse with more cover in its darkest town" with scenarios {
  setting = World { ..ardra(), wishes: [Wish { town: "Velmar", sees: :total }] }

  with_tool(() => {
    // Velmar sees none of these three.
    list = list_for(setting, "--from 14 --to 15 --draw 5")
    expect ranked(list, 2).contains("Far Anselm: partial, 84.5% covered")
    expect ranked(list, 3).contains("Far Anselm: partial, 28.3% covered")
    expect ranked(list, 4).contains("Far Anselm: partial, 1.2% covered")
    expect list == pinned("darkest-town")
  })
}

test "a staged eclipse's rank follows the darkest town too" with scenarios {
  var setting = unwished()
  setting.towns.truncate(2)

  with_tool(() => {
    list = list_for(setting, "--stage Velmar --year 12 --day 300 --at 13:00")
    expect ranked(list, 1).contains("Velmar: total for 14m21s")
    expect list == pinned("staged-rank")
  })
}

test "totality is as dark in one town as in several, so the earlier wins" with scenarios {
  with_tool(() => {
    list = list_for(unwished(), "--from 2 --to 20 --top 2")
    expect ranked(list, 1).starts_with("Year 9,") and ranked(list, 1).contains("Saltgate: total")
    expect ranked(list, 2).starts_with("Year 20,") and ranked(list, 2).contains("Far Anselm: total")
    expect list == pinned("equal-totalities")
  })
}

test "if nobody sees any eclipse, they rank by date and one is still drawn" with scenarios {
  with_tool(() => {
    list = list_for(unwished(), "--from 11 --to 11 --draw 2")
    for index, day in [121, 146, 296, 321] {
      expect ranked(list, index + 1) == entry_on(list, "Year 11, day {day}")
    }

    expect list == pinned("nobody-sees")

    expect list_for(unwished(), "--from 11 --to 11")
      .ends_with("Drew rank 1 (year 11, day 121) in eclipse.svg.\n")
    expect (read_file("eclipse.svg") else "").contains("year 11, day 121")
  })
}
