import ./almanac
import ./calendar { Calendar }
import ./model
import ./samples { ardra, quick_world }

// From 1,576 km the moon covers the example's sun at noon, and from 1,604 km at sunrise too.
test "a band is of a ring, of both or of totality, as the moon grows" {
  (radius, expected) = each(
    (1400.0, Set.of([Phase.annular])),
    (1570.0, Set.of([Phase.annular])),
    (1585.0, Set.of([Phase.annular, Phase.total])),
    (1602.0, Set.of([Phase.annular, Phase.total])),
    (1606.0, Set.of([Phase.total])),
    (30_000.0, Set.of([Phase.total])),
  )

  var setting = ardra()
  setting.moon.radius_km = radius
  setting.moon.tilt_degrees = 0.0
  system = Sky(setting)
  eclipse = search.eclipses(system, system.calendar.years(1, 1))[0]
  expect Track(system, eclipse.span, []).phases == expected
}

test "in odd worlds, a band has the phases that the model's towns see, and the list's heading" {
  setting = quick_world(each(0..40))
  for entry in almanac.compile(setting, Calendar(setting.planet).years(1, 1)).first_items(3) {
    swept = Track(Sky(setting), entry.eclipse.span, entry.sightings)
    expect swept.phases.is_empty() == swept.footprints.is_empty()
    expect entry.eclipse.kind == :partial or swept.phases.has(entry.eclipse.kind)
    for contact in setting.towns.flat_map(
      town => model.contacts(setting, town, entry.eclipse.span)
    ) {
      if contact.event == :totality_begins { expect swept.phases.has(:total) }
      if contact.event == :ring_begins { expect swept.phases.has(:annular) }
    }
  }
}
