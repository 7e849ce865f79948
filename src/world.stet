// The author's world, as her JSON file gives it. Every number's type checks its range.
import json { Json }
import scan
import unicode
import ./year_length { YearLength }

pub type Kilometers = F64 where 0.001 <= it <= 1e13, "must be from 0.001 to 1e13"
pub type Tilt = F64 where 0.0 <= it <= 180.0, "must be from 0 to 180"
pub type Degrees = F64 where -360.0 <= it <= 360.0, "must be from -360 to 360"
pub type Latitude = F64 where -90.0 <= it <= 90.0, "must be from -90 to 90"
pub type Altitude = F64 where 0.0 <= it <= 90.0, "must be from 0 to 90"
pub type Percent = F64 where 0.0 <= it <= 100.0, "must be from 0 to 100"
pub type Minutes = F64 where 0.0 <= it, "can't be negative"
pub type Weight = Int where 1 <= it <= 1_000_000, "must be from 1 to 1000000"

// With calendar.Year and YearLength, these keep every time below 2^53 seconds, where a float holds
// it exactly.
pub type DayHours = F64 where 1.0 <= it <= 1000.0, "must be from 1 to 1000"
pub type MonthDays = F64 where 0.01 <= it <= 20_000.0, "must be from 0.01 to 20000"

pub type Name = Text where is_name(it), "must be one line that isn't blank"

fn is_name(text: Str) -> Bool {
  not unicode.trim(text).is_empty() and not text.chars.any(char => char.is_unsafe_to_print())
}

pub data Sun { radius_km: Kilometers }

// Every angle along an orbit is counted from the sun's direction at the northern spring equinox.
pub data Planet {
  name: Name,
  radius_km: Kilometers,
  orbit_radius_km: Kilometers,
  year_days: YearLength,
  day_hours: DayHours,  // This runs from noon to noon, and so sets the planet's spin.
  tilt_degrees: Tilt = 0.0,
  start_degrees: Degrees = 0.0,  // The sun is here when the calendar begins.
}

pub data Moon {
  radius_km: Kilometers,
  orbit_radius_km: Kilometers,
  orbit_days: MonthDays,         // This is one turn against the stars.
  tilt_degrees: Tilt = 0.0,      // This is measured from the plane of the planet's orbit.
  node_degrees: Degrees = 0.0,   // The moon climbs through that plane here.
  start_degrees: Degrees = 0.0,  // The moon is this far past its node when the calendar begins.
}

// An angle that the program chooses. It's exact, so what's judged is what's printed and saved.
pub type Angle = Decimal(6)

pub data Placement { node_degrees: Angle, start_degrees: Angle }

pub fn Moon.placed(self, placement: Placement) -> Moon {
  Moon {
    ..self,
    node_degrees: F64(placement.node_degrees),
    start_degrees: F64(placement.start_degrees),
  }
}

pub data Town { name: Name, latitude: Latitude, longitude: Degrees }

// `partial` means no more than partial, and `something` is an eclipse of any kind.
pub type Sight = total | annular | partial | something | nothing

pub data Wish {
  town: Name,
  sees: Sight,
  min_cover_percent: Percent = 0.0,
  min_minutes: Minutes = 0.0,
  min_sun_degrees: Altitude = 0.0,
  weight: Weight = 1,
}
  where sees != :nothing or min_cover_percent + min_minutes + min_sun_degrees == 0.0,
    "a wish to see nothing can't have a minimum"

pub data World { sun: Sun, planet: Planet, moon: Moon, towns: List<Town>, wishes: List<Wish> = [] }

pub World is Json

pub fn World.staged(self, placement: Placement) -> World {
  World { ..self, moon: @moon.placed(placement) }
}

// Why a file isn't a usable world, in words for its author.
pub data Invalid { message: Text }

pub fn parse(source: Str) -> World {
  world = json.decode_strict<World>(source, accepts_non_finite: false) catch e {
    fail Invalid { message: explain(e, source) }
  }

  world.check_orbits()
  world.check_towns()
  world
}

// Returns a world file with the moon's node and start replaced or added. This changes the file's
// own JSON, since a World has lost how its numbers were written, and which fields were left out.
pub fn staged_source(source: Str, placement: Placement) -> Text {
  var tree = json.parse(source).tree() catch _ { panic("the file has been read as a world") }
  for (field, angle) in [
    ("node_degrees", placement.node_degrees),
    ("start_degrees", placement.start_degrees),
  ] {
    number = json.Number.of("{angle}") else panic("an angle prints as a number")
    if not tree.put_at(["moon", field], :number(number)) { panic("a world has a moon") }
  }

  json.pretty(tree.json()) + "\n"
}

fn explain(error: json.Error, source: Str) -> Text {
  at = error.offset else return "{error}"
  line = "line {scan.position(source, at).line}: "

  // Some of the library's messages name the line themselves.
  line + "{error}".replace(line, "")
}

// The geometry relies on this: the bodies never touch, so the moon is always in front of the sun.
fn World.check_orbits(self) {
  if @moon.orbit_radius_km <= @planet.radius_km + @moon.radius_km {
    fail Invalid { message: "the moon's orbit is so small that it would hit the planet" }
  }

  if @planet.orbit_radius_km <= @sun.radius_km + @moon.orbit_radius_km + @moon.radius_km {
    fail Invalid { message: "the planet's orbit is so small that the moon could hit the sun" }
  }
}

fn World.check_towns(self) {
  var seen = Set<Text>()
  for town in @towns {
    key = unicode.name_key(town.name)
    if seen.has(key) { fail Invalid { message: "two towns are named {town.name}" } }
    seen.add(key)
  }

  for wish in @wishes {
    if @find_town(wish.town) is none {
      fail Invalid { message: "a wish names {wish.town}, which isn't one of the towns" }
    }
  }
}

pub fn World.find_town(self, name: Str) -> Size? {
  key = unicode.name_key(name)
  @towns.find_where(town => unicode.name_key(town.name) == key)
}

// This looks through all the towns, so keep its answer.
pub fn World.wished_town(self, wish: Wish) -> Size {
  claim @find_town(wish.town) == result

  @find_town(wish.town) else panic("a wish's town is checked as the world is read")
}
