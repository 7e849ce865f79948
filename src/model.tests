// A slow, plain model that shares no code with the program. The program measures angles in the sky
// of a planet that stands still. This puts the sun at the center, and measures distances from the
// cones of the moon's shadow.
import math { tau }
import vectors { vec3 }
import ./calendar { Span }
import ./contacts { Contact, Event }
import ./samples { quick_day }
import ./view { Phase }
import ./world { Town, World }

type Point = vectors.Vec3<F64>

fn around(x: Point, y: Point, angle: F64) -> Point { x * angle.cos() + y * angle.sin() }

const equinox: Point = vec3(1.0, 0.0, 0.0)
const solstice: Point = vec3(0.0, 1.0, 0.0)
const orbit_pole: Point = vec3(0.0, 0.0, 1.0)

fn days(setting: World, at: Int) -> F64 { F64(at) / (setting.planet.day_hours * 3600.0) }

fn season(setting: World, at: Int) -> F64 {
  setting.planet.start_degrees.to_radians()
    + tau * days(setting, at) / F64(setting.planet.year_days)
}

fn planet_center(setting: World, at: Int) -> Point {
  around(equinox, solstice, season(setting, at)) * -setting.planet.orbit_radius_km
}

fn moon_center(setting: World, at: Int) -> Point {
  moon = setting.moon
  node = around(equinox, solstice, moon.node_degrees.to_radians())
  summit = around(orbit_pole.cross(node), orbit_pole, moon.tilt_degrees.to_radians())
  angle = moon.start_degrees.to_radians() + tau * days(setting, at) / moon.orbit_days
  planet_center(setting, at) + around(node, summit, angle) * moon.orbit_radius_km
}

// A point's distances behind the moon and from the shadow's axis, and the moon's from the sun.
data InShadow { behind: F64, aside: F64, sun_to_moon: F64 }

fn locate(setting: World, at: Int, point: Point) -> InShadow {
  moon = moon_center(setting, at)
  axis = moon / moon.length()
  InShadow {
    behind: (point - moon).dot(axis),
    aside: (point - moon).cross(axis).length(),
    sun_to_moon: moon.length(),
  }
}

fn is_near_penumbra(setting: World, place: InShadow, reach: F64) -> Bool {
  slope = ((setting.sun.radius_km + setting.moon.radius_km) / place.sun_to_moon).asin()
  place.behind * slope.cos() + place.aside * slope.sin() > 0.0
    and place.aside * slope.cos() - place.behind * slope.sin() < setting.moon.radius_km + reach
}

pub fn is_planet_shadowed(setting: World, at: Int) -> Bool {
  center = locate(setting, at, planet_center(setting, at))
  is_near_penumbra(setting, center, setting.planet.radius_km)
}

// Returns the seconds of a year in a quick world.
pub fn quick_year(setting: World, year: Int) -> Span {
  Span { first: quick_start(setting, year), last: quick_start(setting, year + 1) - 1 }
}

fn quick_start(setting: World, year: Int) -> Int {
  whole_days = (F64(year - 1) * F64(setting.planet.year_days)).floor()
  (whole_days.to_int() else panic("it's finite")) * quick_day
}

// Returns the eclipses that begin in `years`, by looking at every second.
pub fn eclipses(setting: World, years: Span) -> List<Span> {
  var found = List<Span>()
  for first in years.first..=years.last {
    if not is_planet_shadowed(setting, first) { continue }
    if is_planet_shadowed(setting, first - 1) { continue }
    var last = first
    while is_planet_shadowed(setting, last + 1) { last += 1 }
    found.push(Span { first, last })
  }

  found
}

fn town_zenith(setting: World, town: Town, at: Int) -> Point {
  tilt = setting.planet.tilt_degrees
  north = around(orbit_pole, solstice, tilt.to_radians())
  mean_sun = if tilt > 90.0 { -season(setting, at) } else { season(setting, at) }

  // After hundreds of millions of days, a float of them all is too coarse to aim a moon by.
  day_seconds = setting.planet.day_hours * 3600.0
  time_of_day = F64(at).floor_mod(day_seconds) / day_seconds
  meridian = mean_sun + tau * (time_of_day - 0.5) + town.longitude.to_radians()
  around(around(equinox, north.cross(equinox), meridian), north, town.latitude.to_radians())
}

pub fn sun_degrees(setting: World, town: Town, at: Int) -> F64 {
  zenith = town_zenith(setting, town, at)
  point = planet_center(setting, at) + zenith * setting.planet.radius_km
  (-point.dot(zenith) / point.length()).asin().to_degrees()
}

// Returns how far a town is from the shadow's axis, in sizes of the moon's orbit.
pub fn off_axis(setting: World, town: Town, at: Int) -> F64 {
  point = planet_center(setting, at) + town_zenith(setting, town, at) * setting.planet.radius_km
  locate(setting, at, point).aside / setting.moon.orbit_radius_km
}

pub fn is_climbing(setting: World, at: Int) -> Bool {
  moon_center(setting, at + 1).z > moon_center(setting, at - 1).z
}

// Says whether the moon can rise as far from the planet's orbit as a town's line to the sun is, by
// halving that line until it meets the moon's distance.
pub fn can_reach(setting: World, town: Town, at: Int) -> Bool {
  center = planet_center(setting, at)
  var near = center + town_zenith(setting, town, at) * setting.planet.radius_km, far = Point.zero()
  for _ in 0..80 {
    middle = near.mix(far, 0.5)
    if (middle - center).length() < setting.moon.orbit_radius_km {
      near = middle
    } else {
      far = middle
    }
  }

  near.z.abs() <= setting.moon.orbit_radius_km * setting.moon.tilt_degrees.to_radians().sin()
}

pub fn phase(setting: World, town: Town, at: Int) -> Phase {
  zenith = town_zenith(setting, town, at)
  point = planet_center(setting, at) + zenith * setting.planet.radius_km
  if -point.dot(zenith) < setting.sun.radius_km { :sun_down } else { cone_at(setting, at, point) }
}

// Returns which of the shadow's cones a point is in, as if the planet were made of glass.
fn cone_at(setting: World, at: Int, point: Point) -> Phase {
  place = locate(setting, at, point)
  if not is_near_penumbra(setting, place, 0.0) { return :clear }

  slope = ((setting.sun.radius_km - setting.moon.radius_km) / place.sun_to_moon).asin()
  umbra_radius = (setting.moon.radius_km - place.behind * slope.sin()) / slope.cos()
  if place.aside > umbra_radius.abs() { return :partial }
  if umbra_radius > 0.0 { :total } else { :annular }
}

// Returns the deepest phase while the plane of a town's horizon passes through the sun, if that's
// deeper than any that it has while the whole sun is up.
pub fn warning(setting: World, town: Town, span: Span) -> Phase? {
  var counted = Phase.clear, cut = Phase.clear
  for at in span.first..=span.last {
    zenith = town_zenith(setting, town, at)
    point = planet_center(setting, at) + zenith * setting.planet.radius_km
    (height, cone) = (-point.dot(zenith), cone_at(setting, at, point))
    if height >= setting.sun.radius_km and cone.depth > counted.depth { counted = cone }
    if height.abs() < setting.sun.radius_km and cone.depth > cut.depth { cut = cone }
  }

  if cut.depth > counted.depth { cut } else { none }
}

// Returns a town's contacts, second by second, apart from the greatest.
pub fn contacts(setting: World, town: Town, span: Span) -> List<Contact> {
  var found = List<Contact>(), before = phase(setting, town, span.first - 1)
  for at in span.first..=span.last + 1 {
    now = phase(setting, town, at)
    if now == before { continue }

    var ending = List<Event>(), beginning = List<Event>()
    if before == :total { ending.push(:totality_ends) }
    if before == :annular { ending.push(:ring_ends) }
    if before != :clear and now == :sun_down { ending.push(:sunset) }
    if before != :sun_down and now == :clear { ending.push(:last_touch) }
    if before == :clear and now != :sun_down { beginning.push(:first_touch) }
    if before == :sun_down and now != :clear { beginning.push(:sunrise) }
    if now == :total { beginning.push(:totality_begins) }
    if now == :annular { beginning.push(:ring_begins) }

    found.append(ending.map(event => Contact { event, at: at - 1 }))
    found.append(beginning.map(event => Contact { event, at }))
    before = now
  }

  found
}

// Returns the seconds around `at` for which a town's phase stays one that `counts`.
pub fn run_around(setting: World, town: Town, at: Int, counts: fn(Phase) -> Bool) -> Span {
  var first = at, last = at
  while counts(phase(setting, town, first - 1)) { first -= 1 }
  while counts(phase(setting, town, last + 1)) { last += 1 }
  Span { first, last }
}
