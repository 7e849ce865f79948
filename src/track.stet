// Follows the shadow's core over the ground, through a whole eclipse.
import ./calendar { Span }
import ./curve { tolerance }
import ./search
import ./shadow { Outline }
import ./sighting { Sighting }
import ./sky { Sky, Snapshot, Vector }
import ./timeline { part_way }
import ./view { Phase, View }

// The ground that totality or the ring sweeps over, and the lines along its middle. `phases` says
// which of the two are seen there.
pub data Track { footprints: List<Outline>, center_lines: List<List<Vector>>, phases: Set<Phase> }

pub fn Track.new(system: Sky, eclipse: Span, sightings: [Sighting?]) -> Track {
  // The band has the core's footprint from the very second at which a town is credited with it.
  claim every sighting in sightings {
    if sighting is some(seen) and seen.kind() != :partial {
      core = shadow.core(system.snapshot(seen.greatest))
      core.is_empty() or any footprint in result.footprints { identical(footprint, core) }
    }
  }

  times = instants(system, eclipse, sightings)
  footprints = times.map(at => shadow.core(system.snapshot(at)))
  var phases = Set<Phase>()
  for index, at in times {
    phases.extend(phases_in(system.snapshot(at), footprints[index]))
  }

  Track {
    footprints: footprints.filter(footprint => not footprint.is_empty()),
    center_lines: center_lines(system, times),
    phases,
  }
}

// The moon looks larger from some parts of the core than from others, so the outline and the middle
// each have their say.
fn phases_in(now: Snapshot, core: Outline) -> List<Phase> {
  if core.is_empty() { return [] }

  var phases = core.map(place => {
    seen = View(now, place)
    if seen.moon_radius >= seen.sun_radius { Phase.total } else { Phase.annular }
  })

  middle = View(now, search.under_shadow(now)).phase()
  if middle is :total | :annular { phases.push(middle) }
  phases
}

// Like the band, a line stops where the horizon starts to cut the sun.
fn center_lines(system: Sky, times: [Int]) -> List<List<Vector>> {
  var lines = List<List<Vector>>(), line = List<Vector>()
  for at in times {
    now = system.snapshot(at)
    middle = search.under_shadow(now)
    if now.is_hit(now.moon.center, now.shadow_axis()) and View(now, middle).phase().is_eclipse() {
      line.push(middle)
    } else if not line.is_empty() {
      lines.push(replace(edit line, []))
    }
  }

  if not line.is_empty() { lines.push(line) }
  lines
}

const even_steps = 400

// This keeps the band under about 8 MB when a track winds around the planet again and again.
const enough_steps = 4000

// Returns the times of the track's footprints, in order. Even steps alone would draw a narrow or
// fast core as a string of beads, so a step is halved until it leaves no gap.
fn instants(system: Sky, eclipse: Span, sightings: [Sighting?]) -> List<Int> {
  claim result.is_sorted() and result.has(eclipse.first) and result.has(eclipse.last)
  claim every sighting in sightings {
    if sighting is some(seen) and seen.kind() != :partial { result.has(seen.greatest) }
  }

  var times = List.filled_by(even_steps + 1, step => part_way(eclipse, step, even_steps))
  while times.size < enough_steps {
    middles = middles_of_gaps(system, times)
    if middles.is_empty() { break }
    times = (times + middles).sorted()
  }

  for sighting in sightings {
    if sighting is some(seen) and seen.kind() != :partial { times.push(seen.greatest) }
  }

  times.sorted()
}

fn middles_of_gaps(system: Sky, times: [Int]) -> List<Int> {
  cores = times.map(at => Core(system.snapshot(at)))
  var middles = List<Int>()
  for index in 1..times.size {
    (before, after) = (cores[index - 1], cores[index])
    is_gap = (after.middle - before.middle).length() > min(before.stride(), after.stride())
    seconds = times[index] - times[index - 1]
    if is_gap and seconds > 1 { middles.push(times[index - 1] + seconds / 2) }
  }

  middles
}

// The core where it meets the ground, or else where it passes closest, in planet radii.
data Core { middle: Vector, radius: F64 }

fn Core.new(now: Snapshot) -> Core {
  axis = now.shadow_axis()
  distance = max(now.moon.center.cross(axis).length(), now.planet_radius)
  middle = search.under_shadow(now) * distance
  taper = (now.sun.radius - now.moon.radius) / (now.moon.center - now.sun.center).length()
  radius = (now.moon.radius - (middle - now.moon.center).dot(axis) * taper).abs()
  Core { middle: middle / now.planet_radius, radius: radius / now.planet_radius }
}

// Returns how far the core can move before the notch between two footprints would show.
fn Core.stride(self) -> F64 {
  clearance = max(@middle.length() - 1.0 - @radius, 0.0)
  clearance + 2.0 * (tolerance * (2.0 * @radius + tolerance)).sqrt()
}
