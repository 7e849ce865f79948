// Finds the warning for a town whose eclipse goes deeper while the horizon cuts the sun. It's only
// worked out for what's printed or drawn, so it can have no say in points, ranks or staging.
import ./almanac { Entry }
import ./calendar { Span }
import ./sighting { view_at }
import ./sky { Sky, Vector, zenith_of }
import ./speed_limits { SpeedLimits }
import ./timeline { Reading }
import ./view { Phase, View }
import ./world { Town }

// Returns each town's warning in an eclipse, in the towns' order.
pub fn warnings(system: Sky, towns: [Town], entry: Entry) -> List<Phase?> {
  List.filled_by(towns.size, index => {
    credited = entry.sightings[index]?.kind() else :clear
    warning(system, zenith_of(towns[index]), entry.eclipse.span, credited)
  })
}

// The warning never changes sooner than a reading promised. See speed_limits.stet.
pub spec fn keeps_promises(system: Sky, zenith: Vector, eclipse: Span, credited: Phase) -> Bool {
  timeline.keeps_promises(eclipse, at => {
    read_warning(SpeedLimits(system, zenith), view_at(system, zenith, at), credited)
  })
}

// Returns the deepest phase that the disks reach while the horizon cuts the sun, even under the
// ground, or none if that's no deeper than what the town is credited with.
pub fn warning(system: Sky, zenith: Vector, eclipse: Span, credited: Phase) -> Phase? {
  // No warning is made up.
  claim if result is some(phase) {
    phase.depth > credited.depth and any at in eclipse.first..=eclipse.last {
      view_at(system, zenith, at).is_cut() and view_at(system, zenith, at).overlap() == phase
    }
  }

  // The sun on the horizon is never darker than the town is told.
  claim if keeps_promises(system, zenith, eclipse, credited) {
    every at in eclipse.first..=eclipse.last {
      if view_at(system, zenith, at).is_cut() {
        view_at(system, zenith, at).overlap().depth <= (result else credited).depth
      }
    }
  }

  limits = SpeedLimits(system, zenith)
  stretches = timeline.stretches(eclipse, at => {
    read_warning(limits, view_at(system, zenith, at), credited)
  })

  phases = stretches.filter_map(stretch => stretch.state)
  prove every stretch in stretches {
    if stretch.state is some(phase) { phases.has(phase) }
  }

  prove if keeps_promises(system, zenith, eclipse, credited) {
    every at in eclipse.first..=eclipse.last {
      if read_warning(limits, view_at(system, zenith, at), credited).state is some(phase) {
        phases.has(phase)
      }
    }
  }

  phases.max_by(phase => phase.depth)
}

// The state is the disks' phase, if the horizon cuts the sun and that's deeper than `credited`.
fn read_warning(limits: SpeedLimits, seen: View, credited: Phase) -> Reading<Phase?> {
  claim result.state
    == if seen.is_cut() and seen.overlap().depth > credited.depth {
      some(seen.overlap())
    } else {
      none
    }

  to_horizon = (seen.altitude.abs() - seen.sun_radius).abs() / limits.horizon
  to_contact = limits.seconds_to_contact(seen)
  match (seen.is_cut(), seen.overlap().depth > credited.depth) {
    (true, true) => Reading { state: seen.overlap(), steady_seconds: min(to_horizon, to_contact) }
    (true, false) => Reading { state: none, steady_seconds: to_contact }
    (false, true) => Reading { state: none, steady_seconds: to_horizon }
    (false, false) => Reading { state: none, steady_seconds: max(to_horizon, to_contact) }
  }
}
