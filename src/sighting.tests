import ./contacts { Event }
import ./model
import ./samples {
  aligned_at_start, ardra, lingering_world, looming_world, quick_world, wide_world,
}
import ./search
import ./world { Town, World }

// Calls `check` for every town in every eclipse of the first years.
pub fn each_visit(setting: World, years: Int, check: fn(Town, Span, Sighting?)) {
  system = Sky(setting)
  for eclipse in search.eclipses(system, system.calendar.years(1, years)) {
    for town in setting.towns {
      zenith = sky.zenith_of(town)
      check(town, eclipse.span, follow(system, zenith, eclipse.span))
    }
  }
}

fn expect_as_modeled(setting: World, town: Town, span: Span, sighting: Sighting?) {
  expected = model.contacts(setting, town, span)
  seen = sighting else {
    expect expected.is_empty()
    return
  }

  expect seen.contacts.filter(contact => contact.event != :greatest) == expected
  expect seen.contacts.filter(contact => contact.event == :greatest)
    == [Contact { event: :greatest, at: seen.greatest }]
  expect (seen.kind() == :total) == expected.any(contact => contact.event == :totality_begins)
  expect (seen.kind() == :partial)
    == not expected.any(contact => contact.event is :totality_begins | :ring_begins)

  for at in seen.climax.first..=seen.climax.last {
    expect model.phase(setting, town, at) == seen.kind()
  }
}

test "in odd worlds, every contact is the model's, to the second" {
  var events = Set<Event>(), return_visits = 0
  for seed in 0..60 {
    setting = quick_world(seed)
    each_visit(setting, 2, (town, span, sighting) => {
      expect_as_modeled(setting, town, span, sighting)
      seen = sighting else return
      events.extend(seen.contacts.map(contact => contact.event))
      if seen.contacts.count(contact => contact.event is :first_touch | :sunrise) > 1 {
        return_visits += 1
      }
    })
  }

  // These worlds would test little if they didn't reach the rarer cases.
  expect events.size == Event.all.size and return_visits > 0
}

test "in the example, every contact is the model's, to the second" {
  setting = ardra()
  each_visit(setting, 12, (town, span, seen) => expect_as_modeled(setting, town, span, seen))
}

test "a reading promises no more than the time to the nearest edge" {
  seen = View {
    sun_radius: 1.0,
    moon_radius: each(0.4, 1.0, 1.7),
    separation: F64(each(0..30)) / 10.0 + 0.03,
    altitude: each(-3.0, 0.9, 1.2, 9.0),
  }

  limits = speed_limits.round_limits()
  reading = read_phase(limits, seen)
  seconds = F64(reading.sure_seconds())
  expect reading.state == seen.phase() and seconds > 0.0
  for (apart, higher) in [(1.0, 1.0), (1.0, -1.0), (-1.0, 1.0), (-1.0, -1.0)] {
    later = View {
      ..seen,
      separation: max(seen.separation + apart * limits.disks * seconds, 0.0),
      altitude: seen.altitude + higher * limits.horizon * seconds,
    }

    expect later.phase() == reading.state
  }
}

test "no second of the climax is deeper than the greatest" {
  setting = quick_world(each(0..20))
  system = Sky(setting)
  each_visit(setting, 2, (town, _, sighting) => {
    seen = sighting else return
    zenith = sky.zenith_of(town)
    for at in seen.climax.first..=seen.climax.last {
      expect view_at(system, zenith, at).magnitude() <= seen.view.magnitude()
    }
  })
}

test "however many times the moon comes on and backs off, it's farthest across at the greatest" {
  var with_humps = 0
  for setting in List.filled_by(20, seed => lingering_world(seed))
      + List.filled_by(40, seed => looming_world(seed)) {
    system = Sky(setting)
    each_visit(setting, 1, (town, _, sighting) => {
      seen = sighting else return
      zenith = sky.zenith_of(town)
      heights = List.filled_by(seen.climax.seconds(), second => {
        view_at(system, zenith, seen.climax.first + second).magnitude()
      })

      expect heights.max() == seen.view.magnitude()
      var dips = 0
      for at in 1..heights.size - 1 {
        if heights[at] < min(heights[at - 1], heights[at + 1]) { dips += 1 }
      }

      if dips > 0 { with_humps += 1 }
    }) catch search.Endless(_) {}
  }

  expect with_humps > 300
}

test "in a polar day that lasts for weeks, the greatest is on the darkest of its days" {
  // In each of these, a town's eclipse swells and fades once a day, for up to a month on end.
  setting = wide_world(each(791, 828, 1248, 1343, 1347))
  system = Sky(setting)
  var longest = 0
  each_visit(setting, 1, (town, _, sighting) => {
    seen = sighting else return
    longest = max(longest, seen.climax.seconds())
    zenith = sky.zenith_of(town)
    for step in 0..=2000 {
      at = timeline.part_way(seen.climax, step, 2000)
      expect view_at(system, zenith, at).magnitude() <= seen.view.magnitude()
    }
  })

  expect longest > 5 * system.calendar.day_seconds
}

test "a town that the shadow visits more than once is judged by its deepest visit" {
  var later_visits_chosen = 0
  for seed in 0..60 {
    setting = quick_world(seed)
    system = Sky(setting)
    each_visit(setting, 2, (town, span, sighting) => {
      seen = sighting else return
      zenith = sky.zenith_of(town)
      views = List.filled_by(span.seconds(), second => view_at(system, zenith, span.first + second))
      var covers = List<Int>()
      for run in views.chunks_by(sight => sight.phase()) {
        greatest = run.max_by(sight => sight.magnitude()) else panic("a run isn't empty")
        if greatest.phase() == seen.kind() { covers.push(greatest.cover()) }
      }

      expect covers.max() == seen.view.cover()
      if covers[0] < seen.view.cover() { later_visits_chosen += 1 }
    })
  }

  expect later_visits_chosen > 0
}

test "a town on the night side gets nothing, though the moon covers the sun beneath its feet" {
  var setting = aligned_at_start()
  setting.planet.tilt_degrees = 0.0
  system = Sky(setting)
  span = Span { first: -20_000, last: 20_000 }

  expect view_at(system, sky.zenith_at(0.0, 0.0), 0).overlap() == :total
  expect follow(system, sky.zenith_at(0.0, 0.0), span) is none

  seen = follow(system, sky.zenith_at(0.0, 180.0), span) else panic("it's noon there")
  expect seen.kind() == :total and seen.greatest == 0
  expect seen.contacts.map(contact => contact.event)
    == [:first_touch, :totality_begins, :greatest, :totality_ends, :last_touch]
}
