// The list of eclipses, in words.
import ./almanac { Entry }
import ./calendar { Calendar, Year, duration_text, minute_text }
import ./sighting { Sighting }
import ./staging { Request, Staged }
import ./view { Phase, cover_text, is_wholly_covered, is_wholly_risen }
import ./wishes { Outcome }
import ./world { World }

// `is_under_way` says whether an earlier eclipse is still on the planet as the years begin.
pub fn heading(setting: World, count: Int, from: Year, to: Year, is_under_way: Bool) -> Text {
  years = if from == to { "year {from}" } else { "years {from} to {to}" }
  var text = "{setting.planet.name} has {count.with_noun("eclipse", "eclipses")} in {years}. "
    + clock_note(setting)

  if is_under_way {
    text.add("An eclipse is already under way as year {from} begins, and isn't listed.\n")
  }

  text
}

fn clock_note(setting: World) -> Text {
  "Times are at longitude 0, on a {setting.planet.day_hours}-hour clock.\n"
}

pub fn staged_heading(request: Request, staged: Staged) -> Text {
  "Staged over {request.town.name} in year {request.date.year}, day {request.date.day}, "
    + "at {minute_text(staged.minute)} local time.\n"
    + "Set the moon's node_degrees to {staged.placement.node_degrees} "
    + "and its start_degrees to {staged.placement.start_degrees}.\n"
    + "This moves every other eclipse too. {clock_note(staged.setting)}"
}

// Returns a line for each wish that the eclipse doesn't grant.
pub fn unmet_wishes(setting: World, entry: Entry) -> Text {
  var text = ""
  for index, wish in setting.wishes {
    town = setting.wished_town(wish)
    demand = wishes.first_unmet(wish, Outcome(entry.sightings[town])) else continue
    text.add("Not granted: wish {index + 1} ({setting.towns[town].name}), ")
    text.add("which fails on {demand.name}.\n")
  }

  text
}

pub fn drawn(setting: World, entry: Entry, file: Str) -> Text {
  date = Calendar(setting.planet).date_text(entry.eclipse.span.first)
  "Drew rank {entry.rank} ({date}) in {file}.\n"
}

// Like the entry's sightings, `warnings` has one item for each town.
pub fn entry_text(setting: World, entry: Entry, warnings: [Phase?]) -> Text {
  dates = Calendar(setting.planet)
  eclipse = entry.eclipse
  start = eclipse.span.first
  date = dates.date(start)

  var text = "\nYear {date.year}, day {date.day}: {eclipse.kind.name} eclipse, rank {entry.rank}"
  if not setting.wishes.is_empty() {
    text.add(" ({entry.score.granted} of {setting.wishes.sum(wish => wish.weight)} wish points)")
  }

  text.add("\n  shadow arrives {dates.clock(start)}, ")
  text.add("greatest {dates.clock_since(start, eclipse.greatest)}, ")
  text.add("shadow leaves {dates.clock_since(start, eclipse.span.last)}\n")

  for index, town in setting.towns {
    if entry.sightings[index] is some(seen) {
      local_time = dates.local_clock(seen.greatest, town.longitude)
      height = seen.view.altitude.to_degrees().to_fixed(0)
      contacts = seen.contacts.map(c => "{c.event.label} {dates.clock_since(start, c.at)}")
      text.add("  {town.name}: {verdict(seen)}, at {local_time} local time, sun {height}° up\n")
      text.add("    {contacts.join(", ")}\n")
    }

    if warnings[index] is some(warning) {
      text.add("  {town.name}: {warning_text(warning)}, not counted\n")
    }
  }

  text
}

pub fn warning_text(warning: Phase) -> Text {
  word = match warning {
    :total => "black"
    :annular => "ringed"
    :partial => "bitten"
    :clear | :sun_down => panic("only an eclipse is deeper than another phase")
  }

  "sun {word} on the horizon"
}

pub fn verdict(seen: Sighting) -> Text {
  claim result.starts_with("total") == (is_wholly_covered(seen.view) and is_wholly_risen(seen.view))

  duration = duration_text(seen.climax.seconds())
  cover = cover_text(seen.view.cover())
  match seen.kind() {
    :total => "total for {duration}"
    :annular => "annular for {duration}, {cover} covered"
    :partial => "partial, {cover} covered"
    :clear | :sun_down => panic("a sighting's greatest moment is in an eclipse")
  }
}
