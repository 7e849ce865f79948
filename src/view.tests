import vectors { vec3 }
import ./sky { Body }

// The sun's radius is 1 in these.
fn disks(moon_radius: F64, separation: F64, altitude: F64 = 5.0) -> View {
  View { sun_radius: 1.0, moon_radius, separation, altitude }
}

test "each phase, at its edges" {
  expect disks(1.5, 2.5).phase() == :clear
  expect disks(1.5, 2.49).phase() == :partial
  expect disks(1.5, 0.51).phase() == :partial
  expect disks(1.5, 0.5).phase() == :total
  expect disks(1.0, 0.0).phase() == :total
  expect disks(0.5, 0.51).phase() == :partial
  expect disks(0.5, 0.5).phase() == :annular
}

test "a covered sun that the horizon cuts isn't a totality" {
  expect disks(1.5, 0.0, altitude: 1.0).phase() == :total
  expect disks(1.5, 0.0, altitude: each(0.99, 0.0, -5.0)).phase() == :sun_down
}

test "a sliver of sun never reads as 100%" {
  expect cover_text(disks(1.5, 0.500001).cover()) == "99.9%"
  expect cover_text(disks(0.999999, 0.0).cover()) == "99.9%"
  expect cover_text(disks(1.5, 2.499999).cover()) == "under 0.1%"
}

test "the cover agrees with counting points on the sun" {
  moon_radius = each(0.3, 1.0, 1.1, 8.0)
  separation = moon_radius + each(-0.25, 0.0, 0.4, 0.9, 1.2)
  var on_sun = 0, hidden = 0
  for row in -200..=200 {
    for column in -200..=200 {
      (x, y) = (F64(column) / 200.0, F64(row) / 200.0)
      if x.hypot(y) > 1.0 { continue }
      on_sun += 1
      if (x - separation).hypot(y) <= moon_radius { hidden += 1 }
    }
  }

  expect (disks(moon_radius, separation).cover() - hidden * 1000 / on_sun).abs() <= 2
}

test "the view depends on where you stand" {
  now = Snapshot {
    at: 0,
    sun: Body { center: vec3(1.5e8, 0.0, 0.0), radius: 7e5 },
    moon: Body { center: vec3(3.6e5, 0.0, 0.0), radius: 1740.0 },
    planet_radius: 6400.0,
  }

  phases = [0.0, 15.0, 60.0, 180.0].map(east => View(now, sky.zenith_at(0.0, east)).phase())
  expect phases == [:total, :partial, :clear, :sun_down]
}
