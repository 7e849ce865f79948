// Worlds and places that several modules' tests share.
import random
import vectors { vec3 }
import ./sky { Vector, unit }
import ./world { Moon, Planet, Sun, Town, Wish, World }
import ./year_length { year_of }

pub const ardra_json: Str = embed "../examples/ardra.json"

pub fn ardra() -> World { world.parse(ardra_json) }

pub fn unwished() -> World { World { ..ardra(), wishes: [] } }

pub fn velmar_alone(take wishes: List<Wish>) -> World {
  World { ..ardra(), towns: [Town { name: "Velmar", latitude: 34.5, longitude: 12.0 }], wishes }
}

// The sun is 61 degrees wide.
pub fn under_wide_sun() -> World {
  var setting = ardra()
  setting.sun.radius_km = 8e7
  setting.moon.radius_km = 23_000.0
  setting.moon.orbit_radius_km = 30_000.0
  setting.moon.tilt_degrees = 90.0
  setting
}

// The sun and the moon line up at the calendar's first second, when it's noon at longitude 180.
pub fn aligned_at_start() -> World {
  var setting = ardra()
  setting.planet.start_degrees = 0.0
  setting.moon.node_degrees = 0.0
  setting.moon.start_degrees = 0.0
  setting.towns = [Town { name: "Noonmark", latitude: 0.0, longitude: 180.0 }]
  setting.wishes = [Wish { town: "Noonmark", sees: :total }]
  setting
}

fn between(edit rng: random.Rng, low: F64, high: F64) -> F64 { low + (high - low) * rng.float() }

// A day is an hour long in the quick worlds, so their clocks are simple.
pub const quick_day = 3600

// Returns a world whose year is short enough to look at every second of it. They include huge suns,
// close moons, moons that outrun the day, backward orbits and planets that lie on their sides.
pub fn quick_world(seed: Int) -> World {
  var rng = random.new(seed)
  moon_distance = 6000.0 * between(edit rng, 1.3, 5.0).powi(2)
  sun_distance = moon_distance * between(edit rng, 2.0, 20.0).powi(2)
  sun_size = between(edit rng, 0.07, 0.4).powi(2)
  moon_tilt = between(edit rng, 0.0, 3.0).powi(4)

  var towns = List<Town>()
  for index, latitude in [0.0, 25.0, -50.0, 90.0] {
    towns.push(Town { name: "Town {index}", latitude, longitude: between(edit rng, -180.0, 180.0) })
  }

  World {
    sun: Sun { radius_km: sun_distance * sun_size },
    planet: Planet {
      name: "World {seed}",
      radius_km: 6000.0,
      orbit_radius_km: sun_distance,
      year_days: year_of(between(edit rng, 10.0, 20.0)),
      day_hours: 1.0,
      tilt_degrees: between(edit rng, 0.0, 180.0),
      start_degrees: between(edit rng, 0.0, 360.0),
    },
    moon: Moon {
      radius_km: moon_distance * sun_size * between(edit rng, 0.4, 1.8),
      orbit_radius_km: moon_distance,
      orbit_days: between(edit rng, 0.5, 2.2).powi(2),
      tilt_degrees: if seed % 4 == 3 { 180.0 - moon_tilt } else { moon_tilt },
      node_degrees: between(edit rng, 0.0, 360.0),
      start_degrees: between(edit rng, 0.0, 360.0),
    },
    towns,
  }
}

fn scaled(edit rng: random.Rng, low: F64, high: F64) -> F64 {
  between(edit rng, low.ln(), high.ln()).exp()
}

// Returns a world whose sizes and periods range too widely to look at every second of it. They
// include suns that are smaller than the planet, and moons that are slower than the year.
pub fn wide_world(seed: Int) -> World {
  var rng = random.new(seed), setting = quick_world(seed)
  radius = scaled(edit rng, 10.0, 1e5)
  moon_distance = radius * scaled(edit rng, 1.05, 300.0)
  sun_distance = moon_distance * scaled(edit rng, 5.0, 1000.0)
  sun_size = scaled(edit rng, 0.001, 0.5)
  year_days = scaled(edit rng, 1.0, 5000.0)

  setting.sun.radius_km = sun_distance * sun_size
  setting.planet.radius_km = radius
  setting.planet.orbit_radius_km = sun_distance
  setting.planet.year_days = year_of(year_days)
  setting.planet.day_hours = scaled(edit rng, 1.0, 1000.0).round()
  setting.moon.radius_km =
    min(moon_distance * sun_size * scaled(edit rng, 0.3, 3.0), (moon_distance - radius) * 0.9)
  setting.moon.orbit_radius_km = moon_distance
  setting.moon.orbit_days = year_days * scaled(edit rng, 0.02, 3.0)
  setting
}

// Returns a quick world whose sun is 5 to 160 degrees wide, and whose moon may fill half the sky.
// An eclipse there can go on while the moon is more than a right angle from the sun.
pub fn looming_world(seed: Int) -> World {
  var rng = random.new(seed + 1_000_000), setting = quick_world(seed)
  moon_radius = 6000.0 * scaled(edit rng, 0.1, 30.0)
  moon_distance = (6000.0 + moon_radius) * (1.0 + scaled(edit rng, 0.02, 3.0))
  sun_size = between(edit rng, 2.5, 80.0).to_radians().sin()
  sun_distance = (moon_distance + moon_radius) / (1.0 - sun_size) * scaled(edit rng, 1.1, 100.0)

  setting.sun.radius_km = sun_distance * sun_size
  setting.planet.orbit_radius_km = sun_distance
  setting.moon.radius_km = moon_radius
  setting.moon.orbit_radius_km = moon_distance
  setting.moon.tilt_degrees = between(edit rng, 0.0, 180.0)
  setting
}

// Returns a quick world whose ground about keeps up with the shadow, so that the moon can cross a
// town's sun, back off and cross it again.
pub fn lingering_world(seed: Int) -> World {
  var rng = random.new(seed + 2_000_000), setting = quick_world(seed)
  setting.sun.radius_km = 1.5e8 * between(edit rng, 0.004, 0.012)
  setting.planet.orbit_radius_km = 1.5e8
  setting.planet.year_days = 400
  setting.planet.tilt_degrees = between(edit rng, 0.0, 35.0)
  setting.moon.radius_km = between(edit rng, 1000.0, 3000.0)
  setting.moon.orbit_radius_km = 240_000.0
  setting.moon.orbit_days = between(edit rng, 40.0, 70.0)
  setting.moon.tilt_degrees = between(edit rng, 0.0, 2.0)
  setting.towns = List.filled_by(40, index => Town {
    name: "Town {index}",
    latitude: between(edit rng, -40.0, 40.0),
    longitude: between(edit rng, -180.0, 180.0),
  })

  setting
}

// Our own sun, planet and moon, on circular orbits.
pub fn earth() -> World {
  World {
    sun: Sun { radius_km: 696_000.0 },
    planet: Planet {
      name: "Earth",
      radius_km: 6371.0,
      orbit_radius_km: 149_600_000.0,
      year_days: 365.25,
      day_hours: 24.0,
      tilt_degrees: 23.44,
    },
    moon: Moon {
      radius_km: 1737.4,
      orbit_radius_km: 384_400.0,
      orbit_days: 27.3217,
      tilt_degrees: 5.145,
    },
    towns: [],
  }
}

// Returns a step of about a planet's radius or two, in any direction.
pub fn random_step(edit rng: random.Rng) -> Vector {
  vec3(rng.normal(), rng.normal(), rng.normal())
}

// Returns the zenith of any place on the planet.
pub fn anywhere(edit rng: random.Rng) -> Vector { unit(random_step(edit rng)) }
