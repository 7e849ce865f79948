import ./model
import ./samples { ardra, quick_world, wide_world }

const day = 26 * 3600

fn latitude_of(v: Vector) -> F64 { 90.0 - angle_between(v, vec3(0.0, 0.0, 1.0)).to_degrees() }

fn longitude_of(v: Vector) -> F64 { v.y.atan2(v.x).to_degrees() }

test "at the northern midsummer the sun stands over the tropic" {
  var setting = ardra()
  setting.planet.start_degrees = 90.0
  expect latitude_of(Sky(setting).snapshot(0).sun.center).is_near(21.0, 1e-9)
}

test "the sun crosses longitude 0 at noon and moves west, even on an upside-down planet" {
  var setting = ardra()
  setting.planet.tilt_degrees = each(0.0, 180.0)
  noon = each(0, 100, 30_000_000) * day + day / 2
  expect longitude_of(Sky(setting).snapshot(noon).sun.center).is_near(0.0, 1e-6)
  expect longitude_of(Sky(setting).snapshot(noon + day / 4).sun.center).is_near(-90.0, 1e-6)
}

test "a quarter of an orbit past its node, the moon is as far north as its tilt" {
  var setting = ardra()
  setting.planet.tilt_degrees = 0.0
  setting.moon.start_degrees = 0.0
  setting.moon.orbit_days = 24.0
  expect latitude_of(Sky(setting).snapshot(0).moon.center).is_near(0.0, 1e-9)
  expect latitude_of(Sky(setting).snapshot(6 * day).moon.center).is_near(4.2, 1e-9)
}

test "a zenith points to its latitude and longitude" {
  zenith = zenith_at(-33.0, 151.0)
  expect latitude_of(zenith).is_near(-33.0, 1e-9) and longitude_of(zenith).is_near(151.0, 1e-9)
}

test "in odd worlds, an aimed moon puts the town on the shadow's axis, wherever its tilt reaches" {
  var reached = 0, missed = 0
  for seed in 0..400 {
    setting = if seed < 200 { quick_world(seed) } else { wide_world(seed) }
    at = Calendar(setting.planet).years(1, [1, 77, 100_000][seed % 3]).last - 97 * seed
    for town in setting.towns {
      for way in Way.all {
        aimed = aim(setting, zenith_of(town), at, way)
        expect (aimed is not none) == model.can_reach(setting, town, at)
        placement = aimed else {
          missed += 1
          continue
        }

        // Each of the two numbers may be off by half a millionth of a degree, and a sun that's
        // close behind the moon widens that on the ground.
        staged = setting.staged(placement)
        expect model.off_axis(staged, town, at) < (1.5e-6).to_radians()
        expect model.is_climbing(staged, at) == (way == :climbing)
        reached += 1
      }
    }
  }

  expect reached > 500 and missed > 500
}

test "a tilt of 0 or 180 never reaches, even a town that's in the plane of the orbits" {
  var setting = ardra()
  setting.planet.tilt_degrees = 0.0
  expect aim(setting, zenith_at(0.0, 0.0), day / 2, :climbing) is not none

  setting.moon.tilt_degrees = each(0.0, 180.0)
  expect aim(setting, zenith_at(0.0, 0.0), day / 2, each(Way.all)) is none
}

test "an angle is rounded to the nearest millionth of a degree, and never to 360" {
  angles = [12.0000004, 12.0000006, -0.0000006, -0.0000004, 359.9999996, -372.5]
  expect angles.map(degrees => "{rounded_degrees(degrees.to_radians())}")
    == ["12.000000", "12.000001", "359.999999", "0.000000", "0.000000", "347.500000"]
}
