import ./model
import ./samples { ardra, quick_world }

test "a reading of the horizon promises no more than the time to a change" {
  seen = View {
    sun_radius: 1.0,
    moon_radius: each(0.4, 1.0, 1.7),
    separation: F64(each(0..30)) / 10.0 + 0.03,
    altitude: each(-3.0, -1.1, -0.9, 0.0, 0.9, 1.2, 9.0),
  }

  limits = speed_limits.round_limits()
  for credited in Phase.all {
    reading = read_warning(limits, seen, credited)
    expect reading.sure_seconds() > 0
    for step in 1..=20 {
      seconds = F64(reading.sure_seconds() * step / 20)
      for (apart, higher) in [(1.0, 1.0), (1.0, -1.0), (-1.0, 1.0), (-1.0, -1.0)] {
        later = View {
          ..seen,
          separation: max(seen.separation + apart * limits.disks * seconds, 0.0),
          altitude: seen.altitude + higher * limits.horizon * seconds,
        }

        expect read_warning(limits, later, credited).state == reading.state
      }
    }
  }
}

test "in odd worlds and the example, every warning is the model's" {
  var pairs = Set<(Phase, Phase)>()
  for setting in List.filled_by(100, seed => quick_world(seed)) + [ardra()] {
    sighting.each_visit(setting, 3, (town, span, seen) => {
      credited = seen?.kind() else :clear
      found = warning(Sky(setting), sky.zenith_of(town), span, credited)
      expect found == model.warning(setting, town, span)
      if found is some(phase) { pairs.add((credited, phase)) }
    })
  }

  expect pairs.has_all(Set.of([
    (Phase.clear, Phase.partial),
    (Phase.partial, Phase.annular),
    (Phase.partial, Phase.total),
    (Phase.clear, Phase.total),
  ]))
}
