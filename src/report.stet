// The list of eclipses, in words.
import ./almanac { Entry }
import ./calendar { Calendar, duration_text }
import ./sighting { Sighting }
import ./view { cover_text, is_wholly_covered, is_wholly_risen }
import ./world { World }

pub fn heading(setting: World, count: Int, from: Int, to: Int) -> Text {
  years = if from == to { "year {from}" } else { "years {from} to {to}" }
  "{setting.planet.name} has {count.with_noun("eclipse", "eclipses")} in {years}. "
    + "Times are at longitude 0, on a {setting.planet.day_hours}-hour clock.\n"
}

pub fn entry_text(setting: World, entry: Entry) -> Text {
  dates = Calendar(setting.planet)
  eclipse = entry.eclipse
  start = eclipse.span.first
  date = dates.date(start)

  var text = "\nYear {date.year}, day {date.day}: {eclipse.kind.name} eclipse, rank {entry.rank}"
  if not setting.wishes.is_empty() {
    text.add(" ({entry.score.granted} of {setting.wishes.sum(wish => wish.weight)} wish points)")
  }

  text.add("\n  shadow arrives {dates.clock(start)}, ")
  text.add("greatest {dates.clock_since(start, eclipse.greatest)}, ")
  text.add("shadow leaves {dates.clock_since(start, eclipse.span.last)}\n")

  for index, town in setting.towns {
    seen = entry.sightings[index] else continue
    local_time = dates.local_clock(seen.greatest, town.longitude)
    height = seen.view.altitude.to_degrees().to_fixed(0)
    contacts = seen.contacts.map(c => "{c.event.label} {dates.clock_since(start, c.at)}")
    text.add("  {town.name}: {verdict(seen)}, at {local_time} local time, sun {height}° up\n")
    text.add("    {contacts.join(", ")}\n")
  }

  text
}

pub fn verdict(seen: Sighting) -> Text {
  claim result.starts_with("total") == (is_wholly_covered(seen.view) and is_wholly_risen(seen.view))

  duration = duration_text(seen.climax.seconds())
  cover = cover_text(seen.view.cover())
  match seen.kind() {
    :total => "total for {duration}"
    :annular => "annular for {duration}, {cover} covered"
    :partial => "partial, {cover} covered"
    :clear | :sun_down => panic("a sighting's greatest moment is in an eclipse")
  }
}
