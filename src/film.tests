import ./almanac
import ./calendar { Calendar }
import ./samples { ardra, quick_world }
import ./world { Town }

test "the film runs from first touch to last, and shows every town's greatest moment" {
  setting = each(ardra(), quick_world(1), quick_world(2), quick_world(3))
  for entry in almanac.compile(setting, Calendar(setting.planet).years(1, 10)) {
    span = entry.eclipse.span
    times = instants(span, entry.sightings, entry.eclipse.greatest)
    expect times[0] == span.first and times[frame_count - 1] == span.last
    for index in 1..frame_count {
      expect times[index] - times[index - 1] <= span.seconds() / 99 + 1
    }

    for seen in entry.sightings.filter_map(sighting => sighting) { expect times.has(seen.greatest) }
  }
}

test "the film lingers on totality, and has room for any number of towns" {
  entry = almanac.compile(ardra(), Calendar(ardra().planet).years(1, 1))[2]
  saltgate = entry.sightings[4] else panic("it's total in Saltgate")
  towns = List<Sighting?>.filled(each(1, 3, 39, 500), saltgate)
  times = instants(entry.eclipse.span, towns, saltgate.greatest)

  expect times.size == frame_count
  expect times.count(at => saltgate.climax.has(at)) >= 15
}

test "of more towns than it has room for, the film shows the 39 darkest at their greatest" {
  var setting = ardra()
  setting.wishes = []
  setting.towns =
    List.filled_by(90, n => Town { name: "Town {n}", latitude: 22.0, longitude: 20.0 - F64(n) })

  entry = almanac.compile(setting, Calendar(setting.planet).years(1, 1))[2]
  seen = entry.sightings.filter_map(sighting => sighting)
  times = instants(entry.eclipse.span, entry.sightings, entry.eclipse.greatest)
  expect seen.size > 60
  for town in seen {
    as_dark = seen.count(other => other.view.cover() >= town.view.cover())
    expect as_dark > 39 or times.has(town.greatest)
  }
}
