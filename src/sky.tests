import ./samples { ardra }

const day = 26 * 3600

fn latitude_of(v: Vector) -> F64 { 90.0 - angle_between(v, vec3(0.0, 0.0, 1.0)).to_degrees() }

fn longitude_of(v: Vector) -> F64 { v.y.atan2(v.x).to_degrees() }

test "at the northern midsummer the sun stands over the tropic" {
  var setting = ardra()
  setting.planet.start_degrees = 90.0
  expect latitude_of(Sky(setting).snapshot(0).sun.center).is_near(21.0, 1e-9)
}

test "the sun crosses longitude 0 at noon and moves west, even on an upside-down planet" {
  var setting = ardra()
  setting.planet.tilt_degrees = each(0.0, 180.0)
  noon = each(0, 100, 30_000_000) * day + day / 2
  expect longitude_of(Sky(setting).snapshot(noon).sun.center).is_near(0.0, 1e-6)
  expect longitude_of(Sky(setting).snapshot(noon + day / 4).sun.center).is_near(-90.0, 1e-6)
}

test "a quarter of an orbit past its node, the moon is as far north as its tilt" {
  var setting = ardra()
  setting.planet.tilt_degrees = 0.0
  setting.moon.start_degrees = 0.0
  setting.moon.orbit_days = 24.0
  expect latitude_of(Sky(setting).snapshot(0).moon.center).is_near(0.0, 1e-9)
  expect latitude_of(Sky(setting).snapshot(6 * day).moon.center).is_near(4.2, 1e-9)
}

test "a zenith points to its latitude and longitude" {
  zenith = zenith_at(-33.0, 151.0)
  expect latitude_of(zenith).is_near(-33.0, 1e-9) and longitude_of(zenith).is_near(151.0, 1e-9)
}
