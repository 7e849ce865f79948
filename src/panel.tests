import ./samples { aligned_at_start }
import ./sky { Sky, zenith_at }

// With no tilts, the sun and the moon both pass along the equator.
fn aligned(at: Int) -> Snapshot {
  var setting = aligned_at_start()
  setting.planet.tilt_degrees = 0.0
  setting.moon.tilt_degrees = 0.0
  Sky(setting).snapshot(at)
}

fn disks_at(at: Int, latitude: F64, longitude: F64) -> Disks {
  zenith = zenith_at(latitude, longitude)
  Disks(aligned(at), zenith, View(aligned(at), zenith))
}

fn drawn(at: Int, longitude: F64) -> Text {
  sky(aligned(at), zenith_at(0.0, longitude), 0, "12:00").xml()
}

test "from the north, the moon passes below the noon sun, from right to left" {
  (before, after) = (disks_at(-1800, 20.0, 180.0), disks_at(1800, 20.0, 180.0))
  expect before.moon.x > before.sun.x and after.moon.x < after.sun.x
  expect disks_at(0, 20.0, 180.0).moon.y > high_sun.y
}

test "the moon is drawn on the side of the sun where it was worked out to be" {
  at = each(-1800, 1800)
  moon = disks_at(at, 20.0, 180.0).moon
  picture = sky(aligned(at), zenith_at(20.0, 180.0), 0, "12:00").xml()
  expect picture.contains("class='moon' cx='{px(moon.x)}' cy='{px(moon.y)}'")
}

test "the drawn disks overlap as the real ones do, and the sun touches the horizon when it should" {
  at = each(-6000, -3000, -100, 0, 2000)
  longitude = each(180.0, 150.0, 94.0, 90.0, 0.0)
  seen = View(aligned(at), zenith_at(1.0, longitude))
  disks = disks_at(at, 1.0, longitude)
  apart = (disks.moon - disks.sun).length()

  expect (apart + sun_radius <= disks.moon_radius) == (seen.overlap() == :total)
  expect (apart >= sun_radius + disks.moon_radius) == (seen.overlap() == :clear)
  expect (disks.sun.y + sun_radius > horizon) == (seen.phase() == :sun_down)
}

test "the sky darkens steadily as the moon comes on" {
  lights =
    [-9000, -3000, -2000, -1000, 0].map(at => brightness(View(aligned(at), zenith_at(0.0, 180.0))))
  expect lights[0] == 1.0 and lights[4] == 0.0
  for index in 1..lights.size { expect lights[index] < lights[index - 1] }
}

test "the corona and the word are kept for totality" {
  expect drawn(0, 180.0).contains("#corona") and drawn(0, 180.0).contains(">totality<")
  for picture in [drawn(-1000, 180.0), drawn(0, 0.0)] {
    expect not picture.contains("#corona") and not picture.contains("totality")
  }
}
